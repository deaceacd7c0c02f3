// How the money stands now, for each poet and for the academy.
part statement_rules

import json { Json }
import ./account { Account }
import ./book { Book }
import ./money { Aed }

pub data Statement is Json { poets: List<PoetStatement>, totals: Totals }

// The two sums are never set against each other.
pub data PoetStatement is Json { poet: Text, rounds: List<Line>, to_pay: Aed, to_collect: Aed }

pub data Line {
  round: Text,
  first_won: Aed,
  paid: Aed,
  collected: Aed,
  holds: Aed,
  due: Aed,
  protected: Aed,
  written_off: Aed,  // This is what's now forgiven, which can be less than was ever written off.
  to_pay: Aed,
  to_collect: Aed,
}

// These leave out the original prizes and certificates.
pub data Totals {
  paid: Aed,
  collected: Aed,
  written_off: Aed,
  to_pay: Aed,
  to_collect: Aed,
  certificates: Aed,
  spent_so_far: Aed,
  cost_once_settled: Aed,
}

pub fn PoetStatement.new(poet: Text, books: [Book]) -> PoetStatement {
  claim result.poet == poet and result.is_true_to(books)
  claim every line in result.rounds { line.adds_up() }
  claim result.has_changed() == has_changed_in(books, poet)

  rounds = books.filter_map(book => line_for(book.ledger.round, book.ledger.account(poet)))
  to_pay = rounds.sum(line => line.to_pay)
  to_collect = rounds.sum(line => line.to_collect)
  PoetStatement { poet, rounds, to_pay, to_collect }
}

// Returns none if every sum would be zero.
fn line_for(round: Text, account: Account) -> Line? {
  claim (result is none) == is_blank(account)
  claim if result is some(line) { line == true_line(round, account) }

  if account.first_won == 0 and account.paid == 0 and account.collected == 0 and account.due == 0 {
    return none
  }

  Line {
    round,
    first_won: account.first_won,
    paid: account.paid,
    collected: account.collected,
    holds: account.holds,
    due: account.due,
    protected: account.protected,
    written_off: account.forgiven,
    to_pay: account.to_pay,
    to_collect: account.to_collect,
  }
}

pub fn PoetStatement.has_changed(self) -> Bool {
  @rounds.any(line => line.paid > 0 or line.collected > 0 or line.holds != line.due)
}

pub fn Totals.new(books: [Book], certificates: Aed) -> Totals {
  claim result.certificates == certificates and result.is_true_to(books)

  paid = total(books, account => account.paid)
  collected = total(books, account => account.collected)
  to_pay = total(books, account => account.to_pay)
  to_collect = total(books, account => account.to_collect)
  spent_so_far = paid - collected + certificates
  Totals {
    paid,
    collected,
    written_off: total(books, account => account.forgiven),
    to_pay,
    to_collect,
    certificates,
    spent_so_far,
    cost_once_settled: spent_so_far + to_pay - to_collect,
  }
}

fn total(books: [Book], amount: fn(Account) -> Aed) -> Aed {
  books.sum(book => book.ledger.accounts.values().sum(account => amount(account)))
}
