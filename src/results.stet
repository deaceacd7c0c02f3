// Works out one round's result: who had earned a place in it, and how its entrants stand.
import json { Json }
import ./competition { Entry, Round, TieAtCut }
import ./money { Aed }
import ./ranking { Contender, Placing, Score, rank }

pub data RoundResult is Json {
  round: Text,
  qualified: Set<Text>,  // Who earned a place from earlier rounds, whether or not they took part.
  standings: List<Standing>,  // There's one for each entry, best first.
  unawarded: Aed,  // The prizes for places that nobody fills.
}

pub data Standing { poet: Text, score: Score, outcome: Outcome }

pub type Outcome = placed(Place)

pub Outcome is Json { tag = :member("type") }

// `tied` counts the poets who have this place, so it's 1 for a poet who stands alone.
pub data Place { place: Int, tied: Int, prize: Aed }

pub fn Standing.prize(self) -> Aed {
  if @outcome is :placed(placed) { placed.prize } else { 0 }
}

pub fn judge(round: Round, earlier: [RoundResult]) -> RoundResult {
  // Only those who entered have a standing, and it has the score that they were given.
  claim result.standings.size == round.entries.size
  claim every standing in result.standings {
    any entry in round.entries {
      entry.poet == standing.poet and entry.score == standing.score
    }
  }

  // Every dirham in the prize table is either awarded or listed as unawarded.
  claim result.standings.sum(standing => standing.prize().units) + result.unawarded.units
    == round.prizes.sum(prize => prize.units)

  contenders = round.entries.map(entry => contender(round, entry))
  unfilled = round.prizes[min(contenders.size, round.prizes.size)..]
  RoundResult {
    round: round.name,
    qualified: qualifiers(round, earlier),
    standings: rank(contenders, round.prizes).map(placed_standing),
    unawarded: Aed.units(unfilled.sum(prize => prize.units)),
  }
}

fn contender(round: Round, entry: Entry) -> Contender {
  tie_breaks = round.tie_breaks.map(mark => entry.marks.get(mark) else panic("marks were checked"))
  Contender { poet: entry.poet, score: entry.score, tie_breaks }
}

fn placed_standing(placing: Placing) -> Standing {
  Standing {
    poet: placing.contender.poet,
    score: placing.contender.score,
    outcome: :placed(Place { place: placing.place, tied: placing.tied, prize: placing.prize }),
  }
}

fn qualifiers(round: Round, earlier: [RoundResult]) -> Set<Text> {
  var poets = Set<Text>()
  qualifying = round.qualifying else return poets
  for source in qualifying.from {
    feeder = earlier.first_where(judged => judged.round == source.round)
      else panic("a source was checked to be an earlier round")
    for standing in feeder.standings {
      if standing.outcome is :placed(placed)
          and advances(placed, source.places, qualifying.tie_at_cut) {
        poets.add(standing.poet)
      }
    }
  }

  poets
}

fn advances(placed: Place, places: Size, tie_at_cut: TieAtCut) -> Bool {
  match tie_at_cut {
    :all_advance => placed.place <= places
    :none_advance => placed.place + placed.tied - 1 <= places
  }
}

// Whether an entrant has a right to be in the round.
pub fn is_admitted(round: Round, entry: Entry, qualified: Set<Text>) -> Bool {
  round.qualifying is none or entry.wild_card or qualified.has(entry.poet)
}
