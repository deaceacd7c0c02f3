// Why counting the poets who did better puts the places in order, and their prizes too.
part of awards

proof fn places_follow_scores(
  a: Standing,
  b: Standing,
  first: Place,
  second: Place,
  round: Round,
  qualified: Set<Text>,
  findings: Findings,
  policy: Policy,
) {
  require a.outcome == :placed(first) and b.outcome == :placed(second)
  require stands_rightly(a, round, qualified, findings, policy)
    and stands_rightly(b, round, qualified, findings, policy)
  claim a.score <= b.score or first.place < second.place
  claim first.place != second.place or first.tied == second.tied
  claim first.place >= second.place or first.place + first.tied <= second.place
  claim first.place >= 1 and first.tied >= 1 and second.tied >= 1

  spec ranked = round.entries.filter(entry => counts(entry, round, qualified, findings, policy))
  spec merits = ranked.map(entry => merit(entry, round, findings))
  prove any x in merits { x.score == a.score and is_right_place(first, x, merits) }
  prove any y in merits { y.score == b.score and is_right_place(second, y, merits) }
  prove every x in merits {
    every y in merits {
      if is_right_place(first, x, merits) and is_right_place(second, y, merits) {
        (x.score <= y.score or first.place < second.place)
          and (first.place != second.place or first.tied == second.tied)
          and (first.place >= second.place or first.place + first.tied <= second.place)
      }
    }
  } by {
    better_merit_is_ahead(merits, x, y)
    better_merit_is_ahead(merits, y, x)
  }
}

proof fn better_merit_is_ahead(merits: [Merit], a: Merit, b: Merit) {
  claim if is_better(a, b) {
    merits.count(other => is_better(other, a)) + merits.count(other => other == a)
      <= merits.count(other => is_better(other, b))
  }
}

proof fn shares_follow_places(first: Place, second: Place, round: Round) {
  require round.has_no_rising_prize()
  require first.place >= 1 and first.tied >= 1 and second.tied >= 1
  require first.place + first.tied <= second.place
  require is_right_share(first, round) and is_right_share(second, round)
  claim first.prize >= second.prize

  // The first tie's share is at least the prize for its last place,
  spec last = first.place + first.tied - 2
  pool_is_bounded(round, first.place - 1, first.tied, last)

  // and the second tie's is at most that prize.
  pool_is_bounded(round, second.place - 1, second.tied, last)
}

// A run of places is worth at least a later prize for each, and at most an earlier one.
proof fn pool_is_bounded(round: Round, above: Int, tied: Int, at: Int) {
  require round.has_no_rising_prize() and above >= 0 and tied >= 0 and at >= 0

  spec pool = fils_for_top(round.prizes, above + tied) - fils_for_top(round.prizes, above)
  spec prize = round.prizes.get(at)?.units else 0
  claim if above + tied - 1 <= at { pool >= prize * tied }
  claim if at <= above { pool <= prize * tied }

  if tied > 0 { pool_is_bounded(round, above, tied - 1, at) }
}
