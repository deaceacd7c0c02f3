// Why counting the poets who did better puts the places in order.
part of awards

proof fn places_follow_scores(
  a: Standing,
  b: Standing,
  first: Place,
  second: Place,
  round: Round,
  qualified: Set<Text>,
  findings: Findings,
  policy: Policy,
) {
  require a.outcome == :placed(first) and b.outcome == :placed(second)
  require stands_rightly(a, round, qualified, findings, policy)
    and stands_rightly(b, round, qualified, findings, policy)
  claim a.score <= b.score or first.place < second.place
  claim first.place != second.place or first.tied == second.tied

  spec ranked = round.entries.filter(entry => counts(entry, round, qualified, findings, policy))
  spec merits = ranked.map(entry => merit(entry, round, findings))
  prove any x in merits { x.score == a.score and is_right_place(first, x, merits) }
  prove any y in merits { y.score == b.score and is_right_place(second, y, merits) }
  prove every x in merits {
    every y in merits {
      if is_right_place(first, x, merits) and is_right_place(second, y, merits) {
        (x.score <= y.score or first.place < second.place)
          and (first.place != second.place or first.tied == second.tied)
      }
    }
  } by {
    better_merit_is_ahead(merits, x, y)
    better_merit_is_ahead(merits, y, x)
  }
}

proof fn better_merit_is_ahead(merits: [Merit], a: Merit, b: Merit) {
  claim if is_better(a, b) {
    merits.count(other => is_better(other, a)) + merits.count(other => other == a)
      <= merits.count(other => is_better(other, b))
  }
}
