// The terms that the claims of Awards use, and the wrongs that must never be done to a poet. Those
// are worded without the rules' own formulas, so that a mistake in one of them would show up here.
part of awards

// A poet's money for the round at `at`.
pub spec fn Awards.account(self, at: Int, poet: Text) -> Account {
  if @books.get(at) is some(book) { book.ledger.account(poet) } else { Account.empty() }
}

// What all of the poets hold for all of the rounds.
pub spec fn Awards.total_held(self) -> Int { @books.sum(book => book.ledger.total_held()) }

// What's to pay them all, less what's to collect.
pub spec fn Awards.fils_outstanding(self) -> Int {
  @books.sum(book => book.ledger.fils_outstanding())
}

pub spec fn Awards.total_once_settled(self) -> Int { @total_held() + @fils_outstanding() }

// What a poet is due for the round at `at`, going by its standings.
pub spec fn Awards.due(self, at: Int, poet: Text) -> Int {
  if not (0 <= at < @books.size) { return 0 }
  fils_due(poet, @competition.rounds[at], @results[at], @books[at].invited)
}

// Whether they qualified for it when it was held.
pub spec fn Awards.was_invited(self, at: Int, poet: Text) -> Bool {
  @books.get(at) is some(book) and book.invited.has(poet)
}

// Whether they've earned a place in it, but had no chance to take part.
pub spec fn Awards.has_missed(self, at: Int, poet: Text) -> Bool {
  0 <= at < @books.size
    and has_missed(poet, @competition.rounds[at], @results[at], @books[at].invited)
}

// How their money for it has changed since `before`.
pub spec fn Awards.balance(self, before: Awards, at: Int, poet: Text) -> Balance {
  Balance { poet, was_due: before.due(at, poet), now: @account(at, poet) }
}

// Whether a transaction names a real round and poet, and an amount that's outstanding for them or,
// for a return, that's recorded as paid to them.
pub spec fn Awards.allows(self, transaction: Transaction) -> Bool {
  match transaction {
    :paid(sum) => @competition.has_entrant(sum.poet) and any at, round in @competition.rounds {
      round.name == sum.round and 0 < sum.amount <= @account(at, sum.poet).to_pay
    }
    :collected(sum) | :written_off(sum) => @competition.has_entrant(sum.poet)
      and any at, round in @competition.rounds {
        round.name == sum.round and 0 < sum.amount <= @account(at, sum.poet).to_collect
      }
    :returned(sum) => @competition.has_entrant(sum.poet) and any at, round in @competition.rounds {
      round.name == sum.round and 0 < sum.amount.units <= @account(at, sum.poet).fils_on_record()
    }
    :settled(whose) => if whose.poet is some(poet) { @competition.has_entrant(poet) } else { true }
  }
}

// Settling an appeal never takes money that's protected or written off, or that the poet doesn't
// have. Nor does it leave them short, or pay them more than they're owed.
spec fn is_harmless(before: Awards, after: Awards, at: Int, poet: Text) -> Bool {
  was = before.account(at, poet)
  held = if before.is_tracking { was.holds.units } else { was.once_settled() }
  holds = after.account(at, poet).once_settled()
  due = after.due(at, poet)
  is_innocent = not after.findings.at_fault.has(poet)
  keeps_protected = match after.policy.overpayments {
    :keep => holds >= held
    :keep_up_to(limit) => holds >= held or holds - due >= limit.units
    :repay => true
  }

  keeps_written_off = holds >= held or holds - due >= was.ever_written_off.units
  holds >= due >= 0
    and (holds <= held or holds == due)
    and (keeps_protected or not is_innocent)
    and keeps_written_off
}

// Nobody is paid twice, or repays money that's theirs to keep.
spec fn is_harmless_payment(before: Account, after: Account) -> Bool {
  may_keep = before.due.units + before.protected.units + before.forgiven.units
  (after.holds <= before.holds or after.holds <= before.due)
    and (after.holds >= before.holds or after.holds.units >= may_keep)
    and after.due == before.due
    and after.protected == before.protected
    and after.forgiven >= before.forgiven
}

// A return never takes an original prize, puts a poet further in debt or leaves them short. If they
// held no more than their due, all that came back is to pay again.
spec fn is_harmless_return(before: Account, after: Account) -> Bool {
  came_back = before.holds.units - after.holds.units
  after.holds.units + after.collected.units >= before.first_won.units
    and after.to_collect <= before.to_collect
    and after.due == before.due
    and before.due.units <= after.once_settled() <= before.once_settled()
    and (before.holds > before.due or after.to_pay.units == before.to_pay.units + came_back)
}

// A sum that has just been paid can always be returned, and the statement is then as it was.
// Nothing calls this. It's a function because a claim can't record a payment itself.
pub fn return_undoes_payment(awards: Awards, sum: Sum) -> Bool {
  claim result

  var after = copy awards
  after.record(:paid(sum)) catch _ { return true }
  prove after.allows(:returned(sum)) by { can_return_payment(awards, after, sum) }
  spec between = after
  after.record(:returned(sum)) catch _ { return false }
  prove every at in 0..awards.books.size {
    every poet: Text { after.account(at, poet) == awards.account(at, poet) }
  } by {
    return_restores_account(awards, between, after, sum, at, poet)
  }

  proof same_accounts_same_books(after, awards)
  after.statement() == awards.statement()
}

// A poet who never entered a round wins nothing in it.
pub proof fn absent_poets_win_nothing(awards: Awards, at: Size, poet: Text) {
  require at < awards.results.size
  require every entry in awards.competition.rounds[at].entries { entry.poet != poet }
  claim every standing in awards.results[at].standings { standing.poet != poet }
  claim awards.has_missed(at, poet) or awards.due(at, poet) == 0
}

// A higher score always has a better place, and poets with the same place are within a fils.
pub proof fn nobody_is_passed_over(awards: Awards, at: Size, a: Standing, b: Standing) {
  require at < awards.results.size
  require awards.results[at].standings.has(a) and awards.results[at].standings.has(b)
  claim if a.outcome is :placed(first) and b.outcome is :placed(second) {
    a.score <= b.score or first.place < second.place
  }

  claim if a.outcome is :placed(first) and b.outcome is :placed(second) {
    first.place != second.place or first.prize.units - second.prize.units <= 1
  }

  spec round = awards.competition.rounds[at]
  spec qualified = awards.results[at].qualified
  if a.outcome is :placed(first) and b.outcome is :placed(second) {
    places_follow_scores(a, b, first, second, round, qualified, awards.findings, awards.policy)
  }
}

// A better place never has a smaller prize, however the ties fall and whoever gets their odd fils.
pub proof fn better_places_win_no_less(awards: Awards, at: Size, a: Standing, b: Standing) {
  require at < awards.results.size
  require awards.results[at].standings.has(a) and awards.results[at].standings.has(b)
  claim if a.outcome is :placed(first) and b.outcome is :placed(second) {
    first.place >= second.place or first.prize >= second.prize
  }

  spec round = awards.competition.rounds[at]
  spec qualified = awards.results[at].qualified
  if a.outcome is :placed(first) and b.outcome is :placed(second) and first.place < second.place {
    places_follow_scores(a, b, first, second, round, qualified, awards.findings, awards.policy)
    shares_follow_places(first, second, round)
  }
}
