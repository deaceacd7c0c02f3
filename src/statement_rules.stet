// What it means for a statement to be right. Only claims use this.
part of statement

// Whether a line can be checked by adding it up, and asks for or protects only money that's held.
pub spec fn Line.adds_up(self) -> Bool {
  beyond_due = @protected.units + @written_off.units + @to_collect.units
  @first_won.units + @paid.units - @collected.units == @holds.units
    and @holds.units == @due.units + beyond_due - @to_pay.units
    and beyond_due <= max(@holds.units, 0)
}

// Whether it has each of the poet's accounts that isn't blank, in order, and their two sums.
pub spec fn PoetStatement.is_true_to(self, books: [Book]) -> Bool {
  @rounds == books
      .filter(book => not is_blank(book.ledger.account(@poet)))
      .map(book => true_line(book.ledger.round, book.ledger.account(@poet)))
    and @to_pay.units == books.sum(book => book.ledger.account(@poet).to_pay.units)
    and @to_collect.units == books.sum(book => book.ledger.account(@poet).to_collect.units)
}

spec fn is_blank(account: Account) -> Bool {
  account.first_won == 0
    and account.paid == 0
    and account.collected == 0
    and account.holds == 0
    and account.due == 0
    and account.protected == 0
    and account.forgiven == 0
    and account.to_pay == 0
    and account.to_collect == 0
}

spec fn true_line(round: Text, account: Account) -> Line {
  Line {
    round,
    first_won: account.first_won,
    paid: account.paid,
    collected: account.collected,
    holds: account.holds,
    due: account.due,
    protected: account.protected,
    written_off: account.forgiven,
    to_pay: account.to_pay,
    to_collect: account.to_collect,
  }
}

// Whether the poet has been paid or has repaid, or holds more or less than their due, in any round.
pub spec fn has_changed_in(books: [Book], poet: Text) -> Bool {
  any book in books {
    account = book.ledger.account(poet)
    account.paid != 0 or account.collected != 0 or account.holds != account.due
  }
}

// Whether each total is the sum over every account in every round.
pub spec fn Totals.is_true_to(self, books: [Book]) -> Bool {
  @paid.units == books.sum(book => book.ledger.accounts.values().sum(one => one.paid.units))
    and @collected.units
      == books.sum(book => book.ledger.accounts.values().sum(one => one.collected.units))
    and @written_off.units
      == books.sum(book => book.ledger.accounts.values().sum(one => one.forgiven.units))
    and @to_pay.units
      == books.sum(book => book.ledger.accounts.values().sum(one => one.to_pay.units))
    and @to_collect.units
      == books.sum(book => book.ledger.accounts.values().sum(one => one.to_collect.units))
    and @spent_so_far.units == @paid.units - @collected.units + @certificates.units
    and @cost_once_settled.units == @spent_so_far.units + @to_pay.units - @to_collect.units
}
