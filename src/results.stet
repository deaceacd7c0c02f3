// Works out one round's result: who had earned a place in it, and how its entrants stand.
part lemmas/results

import json { Json }
import ./competition { Entry, Round, TieAtCut }
import ./judging_rules {
  Merit, counts, fils_for_place, pays_whole_pools, goes_through, is_judged_rightly,
  is_qualified_rightly, makes_cut, is_right_place, merit, stands_rightly,
}
import ./money { Aed }
import ./policy { Policy }
import ./ranking {
  Contender, Placing, Score, fils_at, has_equal_share, has_right_place, has_whole_pool, rank,
}
import ./rulings { Findings }

pub data RoundResult is Json {
  round: Text,
  qualified: Set<Text>,  // Who earned a place from earlier rounds, whether or not they took part.
  standings: List<Standing>,  // There's one for each entry: best first, then those struck out.
  unawarded: Aed,  // The prizes for places that nobody fills.
}

pub data Standing { poet: Text, score: Score, outcome: Outcome }

pub type Outcome = placed(Place) | disqualified | ineligible | not_qualified

pub Outcome is Json { tag = :member("type") }

// `tied` counts the poets who have this place, so it's 1 for a poet who stands alone.
pub data Place { place: Int, tied: Int, prize: Aed }

pub fn Standing.prize(self) -> Aed {
  claim match @outcome {
    :placed(placed) => result == placed.prize
    :disqualified | :ineligible | :not_qualified => result == 0
  }

  if @outcome is :placed(placed) { placed.prize } else { 0 }
}

pub fn RoundResult.by_poet(self) -> Map<Text, Standing> {
  Map.of(@standings, standing => (standing.poet, standing))
}

// `earlier` has the results of the rounds before this one, under the same findings. `last` has this
// round's own standings from before those findings, if it has been judged before.
pub fn judge(
  round: Round,
  earlier: [RoundResult],
  findings: Findings,
  policy: Policy,
  last: Map<Text, Standing> = Map(),
) -> RoundResult {
  proved require round.has_no_repeats() and findings.scores_round_by_ruling(round)
  proved require earlier.all_distinct(judged => judged.round)
  claim is_qualified_rightly(result.qualified, round, earlier)
  claim is_true_to(result, round, findings)
  claim has_each_entrant_once(result, round)
  claim is_judged_rightly(result, round, findings, policy)
  claim pays_whole_pools(result.standings, round)

  qualified = qualifiers(round, earlier)
  var contenders = List<Contender>(), struck = List<Standing>()
  for at, original in round.entries {
    invariant contenders.size + struck.size == at
    invariant is_permutation(
      contenders.map(one => one.poet) + struck.map(one => one.poet),
      round.entries[..at].map(one => Text(one.poet)),
    )
    invariant every one in contenders { was_entered(one.poet, one.score, round, findings) }
    invariant every one in struck { was_entered(one.poet, one.score, round, findings) }
    invariant every one in struck { one.outcome is not :placed(_) }
    invariant struck.sum(standing => standing.prize().units) == 0
    invariant contenders.map(one => one.poet)
      == round.entries[..at]
        .filter(one => counts(one, round, qualified, findings, policy))
        .map(one => Text(one.poet))
    invariant contenders.map(one => merit_of(one))
      == round.entries[..at]
        .filter(one => counts(one, round, qualified, findings, policy))
        .map(one => merit(one, round, findings))
    invariant every one in struck { stands_rightly(one, round, qualified, findings, policy) }

    entry = findings.current(round.name, original)
    if exclusion(round, entry, qualified, findings, policy) is some(outcome) {
      struck.push(Standing { poet: entry.poet, score: entry.score, outcome })
    } else {
      contenders.push(contender(round, entry, at, last))
    }
  }

  placings = rank(contenders, round.prizes)
  proof nobody_is_lost(placings, contenders, struck, round.entries)
  proof pools_are_paid(placings, struck, round)
  proof placed_rightly(placings, contenders, round, qualified, findings, policy)

  unfilled = round.prizes[min(contenders.size, round.prizes.size)..]
  RoundResult {
    round: round.name,
    qualified,
    standings: placings.map(placed_standing) + struck,
    unawarded: Aed.units(unfilled.sum(prize => prize.units)),
  }
}

// Whether only those who entered have a standing, with the score that they were given, and every
// dirham in the prize table is either awarded or listed as unawarded.
pub spec fn is_true_to(judged: RoundResult, round: Round, findings: Findings) -> Bool {
  awarded = judged.standings.sum(standing => standing.prize().units)
  judged.standings.size == round.entries.size
    and every standing in judged.standings {
      was_entered(standing.poet, standing.score, round, findings)
    }
    and awarded + judged.unawarded.units == round.prizes.sum(prize => prize.units)
}

pub spec fn has_each_entrant_once(judged: RoundResult, round: Round) -> Bool {
  judged.round == round.name
    and judged.standings.all_distinct(standing => standing.poet)
    and every entry in round.entries {
      any standing in judged.standings { standing.poet == entry.poet }
    }
}

spec fn was_entered(poet: Text, score: Score, round: Round, findings: Findings) -> Bool {
  any entry in round.entries {
    entry.poet == poet and findings.current(round.name, entry).score == score
  }
}

// Returns the reason why an entry is struck out, if there is one.
fn exclusion(
  round: Round,
  entry: Entry,
  qualified: Set<Text>,
  findings: Findings,
  policy: Policy,
) -> Outcome? {
  if findings.disqualified.has(entry.poet) { return :disqualified }
  if findings.is_ineligible(round.name, entry.poet) { return :ineligible }
  if is_admitted(round, entry, qualified) { return none }

  is_spared = policy.later_results is :stand and not findings.at_fault.has(entry.poet)
  if is_spared { none } else { :not_qualified }
}

fn contender(
  round: Round,
  entry: Entry,
  entry_number: Int,
  last: Map<Text, Standing>,
) -> Contender {
  claim result.poet == entry.poet and result.score == entry.score
  claim result.tie_breaks == round.tie_breaks.map(mark => entry.marks.get(mark) else 0)

  tie_breaks = round.tie_breaks.map(mark => entry.marks.get(mark) else panic("marks were checked"))
  last_prize: Aed = if last.get(entry.poet) is some(standing) { standing.prize() } else { 0 }
  Contender { poet: entry.poet, score: entry.score, tie_breaks, last_prize, entry_number }
}

fn placed_standing(placing: Placing) -> Standing {
  Standing {
    poet: placing.contender.poet,
    score: placing.contender.score,
    outcome: :placed(Place { place: placing.place, tied: placing.tied, prize: placing.prize }),
  }
}

fn qualifiers(round: Round, earlier: [RoundResult]) -> Set<Text> {
  proved require earlier.all_distinct(judged => judged.round)
  claim is_qualified_rightly(result, round, earlier)

  var poets = Set<Text>()
  qualifying = round.qualifying else return poets
  for at, source in qualifying.from {
    invariant every poet: Text {
      poets.has(poet) == any done in qualifying.from[..at] {
        goes_through(poet, done, qualifying.tie_at_cut, earlier)
      }
    }

    feeder = earlier.first_where(judged => judged.round == source.round)
      else panic("a source was checked to be an earlier round")
    spec already = poets
    for number, standing in feeder.standings {
      invariant every poet: Text {
        poets.has(poet)
          == (already.has(poet) or any done in feeder.standings[..number] {
            done.poet == poet and makes_cut(done, source.places, qualifying.tie_at_cut)
          })
      }

      if standing.outcome is :placed(placed)
          and advances(placed, source.places, qualifying.tie_at_cut) {
        poets.add(standing.poet)
      }
    }
  }

  poets
}

fn advances(placed: Place, places: Size, tie_at_cut: TieAtCut) -> Bool {
  match tie_at_cut {
    :all_advance => placed.place <= places
    :none_advance => placed.place + placed.tied - 1 <= places
  }
}

// Whether an entrant has a right to be in the round.
pub fn is_admitted(round: Round, entry: Entry, qualified: Set<Text>) -> Bool {
  round.qualifying is none or entry.wild_card or qualified.has(entry.poet)
}
