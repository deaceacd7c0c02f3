// The wrongs that must never be done to a poet. These are worded without the rules' own formulas,
// so that a mistake in one of those would show up here.
part of awards

// No appeal takes protected money, or leaves a poet short, or pays them more than they're owed.
spec fn is_harmless(before: Awards, after: Awards, at: Int, poet: Text) -> Bool {
  held = before.held(at, poet)
  holds = after.held(at, poet)
  due = after.due(at, poet)
  is_innocent = not after.findings.at_fault.has(poet)
  keeps_protected = match after.policy.overpayments {
    :keep => holds >= held
    :keep_up_to(limit) => holds >= held or holds - due >= limit.units
    :repay => true
  }

  holds >= due and (holds <= held or holds == due) and (keeps_protected or not is_innocent)
}

// A poet who never entered a round wins nothing in it.
pub proof fn absent_poets_win_nothing(awards: Awards, at: Size, poet: Text) {
  require at < awards.results.size
  require every entry in awards.competition.rounds[at].entries { entry.poet != poet }
  claim every standing in awards.results[at].standings { standing.poet != poet }
  claim awards.has_missed(at, poet) or awards.due(at, poet) == 0
}

// A higher score always has a better place, and poets with the same place are within a fils.
pub proof fn nobody_is_passed_over(awards: Awards, at: Size, a: Standing, b: Standing) {
  require at < awards.results.size
  require awards.results[at].standings.has(a) and awards.results[at].standings.has(b)
  claim if a.outcome is :placed(first) and b.outcome is :placed(second) {
    a.score <= b.score or first.place < second.place
  }

  claim if a.outcome is :placed(first) and b.outcome is :placed(second) {
    first.place != second.place or first.prize.units - second.prize.units <= 1
  }

  spec round = awards.competition.rounds[at]
  spec qualified = awards.results[at].qualified
  prove stands_rightly(a, round, qualified, awards.findings, awards.policy)
  prove stands_rightly(b, round, qualified, awards.findings, awards.policy)
  if a.outcome is :placed(first) and b.outcome is :placed(second) {
    places_follow_scores(a, b, first, second, round, qualified, awards.findings, awards.policy)
  }
}

proof fn places_follow_scores(
  a: Standing,
  b: Standing,
  first: Place,
  second: Place,
  round: Round,
  qualified: Set<Text>,
  findings: Findings,
  policy: Policy,
) {
  require a.outcome == :placed(first) and b.outcome == :placed(second)
  require stands_rightly(a, round, qualified, findings, policy)
    and stands_rightly(b, round, qualified, findings, policy)
  claim a.score <= b.score or first.place < second.place
  claim first.place != second.place or first.tied == second.tied

  spec ranked = round.entries.filter(entry => counts(entry, round, qualified, findings, policy))
  spec merits = ranked.map(entry => merit(entry, round, findings))
  prove every x in ranked { merits.has(merit(x, round, findings)) }
  prove any x in merits { x.score == a.score and is_right_place(first, x, merits) }
  prove any y in merits { y.score == b.score and is_right_place(second, y, merits) }
  prove every x in merits {
    every y in merits {
      if is_right_place(first, x, merits) and is_right_place(second, y, merits) {
        (x.score <= y.score or first.place < second.place)
          and (first.place != second.place or first.tied == second.tied)
      }
    }
  } by {
    better_merit_is_ahead(merits, x, y)
    better_merit_is_ahead(merits, y, x)
  }
}

proof fn better_merit_is_ahead(merits: [Merit], a: Merit, b: Merit) {
  claim if is_better(a, b) {
    merits.count(other => is_better(other, a)) + merits.count(other => other == a)
      <= merits.count(other => is_better(other, b))
  }
}
