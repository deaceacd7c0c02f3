// What it means for a round to be judged rightly. Only claims use this, and it's worded from the
// secretary's records and the rulings, so that it shares no decision with the code that it checks.
import ./competition { Entry, Round, Source, TieAtCut }
import ./policy { Policy }
import ./pooling { fils_for_top, is_equal_share }
import ./ranking { Score }
import ./results { Place, RoundResult, Standing }
import ./rulings { Findings, mark_after, score_after }

// Whether every entry is placed, or else struck out, as the rulings and the policy say.
pub spec fn is_judged_rightly(
  judged: RoundResult,
  round: Round,
  findings: Findings,
  policy: Policy,
) -> Bool {
  every standing in judged.standings {
    stands_rightly(standing, round, judged.qualified, findings, policy)
  }
}

pub spec fn stands_rightly(
  standing: Standing,
  round: Round,
  qualified: Set<Text>,
  findings: Findings,
  policy: Policy,
) -> Bool {
  opaque

  ranked = round.entries.filter(entry => counts(entry, round, qualified, findings, policy))
  merits = ranked.map(entry => merit(entry, round, findings))
  any entry in round.entries {
    entry.poet == standing.poet
      and standing.score == score_after(findings.heard, round.name, entry)
      and (standing.outcome is :placed(_)) == counts(entry, round, qualified, findings, policy)
      and if standing.outcome is :placed(placed) {
        is_right_place(placed, merit(entry, round, findings), merits)
          and is_right_share(placed, round)
      } else {
        is_right_reason(standing, round, findings)
      }
  }
}

// Whether an entry is one of those that are ranked.
pub spec fn counts(
  entry: Entry,
  round: Round,
  qualified: Set<Text>,
  findings: Findings,
  policy: Policy,
) -> Bool {
  is_struck =
    findings.disqualified.has(entry.poet) or findings.is_ineligible(round.name, entry.poet)
  has_seat = round.qualifying is none or entry.wild_card or qualified.has(entry.poet)
  is_spared = policy.later_results is :stand and not findings.at_fault.has(entry.poet)
  not is_struck and (has_seat or is_spared)
}

spec fn is_right_reason(standing: Standing, round: Round, findings: Findings) -> Bool {
  if findings.disqualified.has(standing.poet) { return standing.outcome is :disqualified }
  if findings.is_ineligible(round.name, standing.poet) { return standing.outcome is :ineligible }
  standing.outcome is :not_qualified
}

// An entry's score and its marks, most important first, after every correction.
pub spec data Merit { score: Score, marks: List<Score> }

pub spec fn merit(entry: Entry, round: Round, findings: Findings) -> Merit {
  Merit {
    score: score_after(findings.heard, round.name, entry),
    marks: round.tie_breaks.map(mark => mark_after(findings.heard, round.name, entry, mark) else 0),
  }
}

pub spec fn is_better(a: Merit, b: Merit) -> Bool {
  if a.score == b.score { a.marks > b.marks } else { a.score > b.score }
}

// A place is one more than the number who did better, and is shared by all who did just as well.
pub spec fn is_right_place(placed: Place, own: Merit, merits: [Merit]) -> Bool {
  placed.place == 1 + merits.count(other => is_better(other, own))
    and placed.tied == merits.count(other => other == own)
}

// A prize is an equal share of those for the places that the tie occupies.
pub spec fn is_right_share(placed: Place, round: Round) -> Bool {
  is_equal_share(placed.prize, pool(placed, round), placed.tied)
}

// Whether each tie gets exactly those prizes between them, odd fils and all.
pub spec fn pays_whole_pools(standings: [Standing], round: Round) -> Bool {
  opaque

  every standing in standings {
    if standing.outcome is :placed(placed) {
      fils_for_place(standings, placed.place) == pool(placed, round)
    }
  }
}

pub spec fn fils_for_place(standings: [Standing], place: Int) -> Int {
  standings.sum(standing => if standing.outcome is :placed(placed) and placed.place == place {
    placed.prize.units
  } else {
    0
  })
}

spec fn pool(placed: Place, round: Round) -> Int {
  above = placed.place - 1
  fils_for_top(round.prizes, above + placed.tied) - fils_for_top(round.prizes, above)
}

// Whether those who qualify for a round are exactly those who make the cut in one that feeds it.
pub spec fn is_qualified_rightly(
  qualified: Set<Text>,
  round: Round,
  earlier: [RoundResult],
) -> Bool {
  every poet: Text {
    qualified.has(poet)
      == (round.qualifying is some(qualifying) and any source in qualifying.from {
        goes_through(poet, source, qualifying.tie_at_cut, earlier)
      })
  }
}

pub spec fn goes_through(
  poet: Text,
  source: Source,
  tie_at_cut: TieAtCut,
  earlier: [RoundResult],
) -> Bool {
  any feeder in earlier {
    feeder.round == source.round and any standing in feeder.standings {
      standing.poet == poet and makes_cut(standing, source.places, tie_at_cut)
    }
  }
}

pub spec fn makes_cut(standing: Standing, places: Int, tie_at_cut: TieAtCut) -> Bool {
  :placed(placed) = standing.outcome else return false
  seats_left = places - (placed.place - 1)
  seats_left >= if tie_at_cut is :all_advance { 1 } else { placed.tied }
}
