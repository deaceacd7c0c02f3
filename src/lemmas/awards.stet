// Why counting the poets who did better puts the places in order, and their prizes too. Then why an
// appeal wrongs nobody, and why a return undoes a payment.
part of awards

proof fn places_follow_scores(
  a: Standing,
  b: Standing,
  first: Place,
  second: Place,
  round: Round,
  qualified: Set<Text>,
  findings: Findings,
  policy: Policy,
) {
  require a.outcome == :placed(first) and b.outcome == :placed(second)
  require stands_rightly(a, round, qualified, findings, policy)
    and stands_rightly(b, round, qualified, findings, policy)
  claim a.score <= b.score or first.place < second.place
  claim first.place != second.place or first.tied == second.tied
  claim first.place >= second.place or first.place + first.tied <= second.place
  claim first.place >= 1 and first.tied >= 1 and second.tied >= 1

  spec ranked = round.entries.filter(entry => counts(entry, round, qualified, findings, policy))
  spec merits = ranked.map(entry => merit(entry, round, findings))
  prove any x in merits { x.score == a.score and is_right_place(first, x, merits) }
  prove any y in merits { y.score == b.score and is_right_place(second, y, merits) }
  prove every x in merits {
    every y in merits {
      if is_right_place(first, x, merits) and is_right_place(second, y, merits) {
        (x.score <= y.score or first.place < second.place)
          and (first.place != second.place or first.tied == second.tied)
          and (first.place >= second.place or first.place + first.tied <= second.place)
      }
    }
  } by {
    better_merit_is_ahead(merits, x, y)
    better_merit_is_ahead(merits, y, x)
  }
}

proof fn better_merit_is_ahead(merits: [Merit], a: Merit, b: Merit) {
  claim if is_better(a, b) {
    merits.count(other => is_better(other, a)) + merits.count(other => other == a)
      <= merits.count(other => is_better(other, b))
  }
}

proof fn shares_follow_places(first: Place, second: Place, round: Round) {
  require round.has_no_rising_prize()
  require first.place >= 1 and first.tied >= 1 and second.tied >= 1
  require first.place + first.tied <= second.place
  require is_right_share(first, round) and is_right_share(second, round)
  claim first.prize >= second.prize

  // The first tie's share is at least the prize for its last place,
  spec last = first.place + first.tied - 2
  pool_is_bounded(round, first.place - 1, first.tied, last)

  // and the second tie's is at most that prize.
  pool_is_bounded(round, second.place - 1, second.tied, last)
}

// A run of places is worth at least a later prize for each, and at most an earlier one.
proof fn pool_is_bounded(round: Round, above: Int, tied: Int, at: Int) {
  require round.has_no_rising_prize() and above >= 0 and tied >= 0 and at >= 0

  spec pool = fils_for_top(round.prizes, above + tied) - fils_for_top(round.prizes, above)
  spec prize = round.prizes.get(at)?.units else 0
  claim if above + tied - 1 <= at { pool >= prize * tied }
  claim if at <= above { pool <= prize * tied }

  if tied > 0 { pool_is_bounded(round, above, tied - 1, at) }
}

proof fn appeal_is_harmless(before: Awards, after: Awards, at: Int, poet: Text) {
  require 0 <= at < before.books.size and at < after.books.size
  require after.policy == before.policy and is_carried_over(before, after, at, poet)
  claim is_harmless(before, after, at, poet)
  claim after.account(at, poet).once_settled() == before.account(at, poet).once_settled()
    or after.due(at, poet) != before.due(at, poet)
    or after.findings.at_fault.has(poet) != before.findings.at_fault.has(poet)
}

proof fn untracked_appeal_starts_from_settled(before: Awards, after: Awards) {
  require not before.is_tracking and carries_books_over(before, after)
  claim starts_from_settled(before, after)
}

// Whether the transaction is all that has happened to the accounts.
spec fn is_turned(before: Awards, transaction: Transaction, after: Awards) -> Bool {
  identical(after.competition, before.competition) and every at, round in after.competition.rounds {
    every poet: Text {
      transaction.turns(round.name, poet, before.account(at, poet), after.account(at, poet))
        and after.account(at, poet).due == before.account(at, poet).due
    }
  }
}

proof fn can_return_payment(before: Awards, after: Awards, sum: Sum) {
  require before.allows(:paid(sum)) and is_turned(before, :paid(sum), after)
  claim after.allows(:returned(sum))
}

proof fn return_restores_account(
  before: Awards,
  between: Awards,
  after: Awards,
  sum: Sum,
  at: Int,
  poet: Text,
) {
  require 0 <= at < before.books.size
  require is_turned(before, :paid(sum), between) and is_turned(between, :returned(sum), after)
  require identical(after.findings, before.findings) and after.policy == before.policy
  claim after.account(at, poet) == before.account(at, poet)

  spec round = before.competition.rounds[at].name
  spec was = before.account(at, poet)
  spec now = after.account(at, poet)
  prove Transaction.paid(sum).turns(round, poet, was, between.account(at, poet))
  prove Transaction.returned(sum).turns(round, poet, between.account(at, poet), now)
  prove now.no_money_moved_since(was)
  prove now.obeys(before.findings.at_fault.has(poet), before.policy.overpayments)
}

proof fn same_accounts_same_books(a: Awards, b: Awards) {
  require identical(a.competition, b.competition) and identical(a.poets, b.poets)
  require a.spent_on_certificates == b.spent_on_certificates
  require every at in 0..a.books.size { a.books[at].ledger.has_poets_of(b.books[at].ledger) }
  require every at in 0..a.books.size {
    every poet: Text { a.account(at, poet) == b.account(at, poet) }
  }

  require every at in 0..a.books.size { identical(a.books[at].invited, b.books[at].invited) }
  claim identical(a.books, b.books)

  prove every at in 0..a.books.size { identical(a.books[at].ledger, b.books[at].ledger) } by {
    same_accounts_same_ledger(a.books[at].ledger, b.books[at].ledger)
  }
}

proof fn same_accounts_same_ledger(a: Ledger, b: Ledger) {
  require a.round == b.round and a.has_poets_of(b)
  require every poet: Text { a.account(poet) == b.account(poet) }
  claim identical(a, b)

  maps_go_by_entries()
}
