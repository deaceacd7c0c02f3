// What the academy has done about a round: whom it let in, and whom it has paid.
import ./account { Movement }
import ./competition { Round }
import ./entitlements { dues, missed_by }
import ./ledger { Ledger }
import ./money { Aed }
import ./payment_rules { fils_due, fils_won, has_missed }
import ./policy { Overpayments }
import ./results { RoundResult, has_each_entrant_once }
import ./revision { Cost, Revision, times_named }

pub type Book { pub readonly invited: Set<Text>, pub readonly ledger: Ledger }

// When the round was held, those who qualified were invited and every prize was paid.
pub fn Book.new(round: Round, judged: RoundResult) -> Book {
  proved require has_each_entrant_once(judged, round)
  claim identical(result.invited, judged.qualified) and result.covers(round, judged)
  claim every poet: Text {
    result.ledger.account(poet).has_only_won(fils_won(poet, judged))
  }

  ledger = Ledger.paid_in_full(round.name, dues(round, judged, missed: Set()))
  Book { invited: judged.qualified, ledger }
}

// Reassesses the round's accounts, and returns what has changed and what's outstanding.
pub fn Book.revise(
  edit self,
  round: Round,
  before: RoundResult,
  after: RoundResult,
  at_fault: Set<Text>,
  overpayments: Overpayments,
) -> Revision {
  proved require has_each_entrant_once(before, round) and has_each_entrant_once(after, round)
  proved require @covers(round, before)
  claim result.is_only_about(round.name) and result.cost == Cost {} and not result.carries_forward
  claim describes(result, round, before, after, old self, self)
  claim result.net() == @ledger.fils_outstanding()
  claim @ledger.total_held() == (old @ledger).total_held()
  claim @obeys(at_fault, overpayments)
  claim identical(@invited, old @invited) and @covers(round, after)
  claim every poet: Text {
    @ledger.account(poet).no_money_moved_since((old @ledger).account(poet))
  }

  missed = missed_by(round, after.qualified, @invited)
  payments = @ledger.reconcile(dues(round, after, missed), at_fault, overpayments)

  var changes = Revision {}
  changes.add_moves(round, before, after)
  changes.add_entitlements(before, after, missed)
  changes.add_payments(payments, missed)
  changes
}

pub fn Book.record(edit self, poet: Text, movement: Movement, amount: Aed) {
  proved require 0 < amount <= @ledger.account(poet).limit(movement)

  @ledger.record(poet, movement, amount)
}

pub fn Book.settle(edit self, whom: Text?, is_assumed: Bool) {
  claim @only_settled_since(old self, whom, is_assumed)
  claim if whom is none {
    @ledger.fils_outstanding() == 0
      and @ledger.total_held() == (old @ledger).total_held() + (old @ledger).fils_outstanding()
  }

  if whom is some(poet) { @ledger.settle(poet, is_assumed) } else { @ledger.settle_all(is_assumed) }
}

// Whether all that was outstanding in `before` has been paid or collected, for `whom` or else for
// everyone, and that's all.
pub spec fn Book.only_settled_since(self, before: Book, whom: Text?, is_assumed: Bool) -> Bool {
  identical(@invited, before.invited)
    and @ledger.round == before.ledger.round
    and every poet: Text {
      if whom is none or whom == poet {
        @ledger.account(poet).only_settled_since(before.ledger.account(poet), is_assumed)
      } else {
        @ledger.account(poet) == before.ledger.account(poet)
      }
    }
}

// Whether every poet's account has what the round's standings make them due.
pub spec fn Book.covers(self, round: Round, judged: RoundResult) -> Bool {
  @ledger.round == round.name and every poet: Text {
    @ledger.account(poet).due.units == fils_due(poet, round, judged, @invited)
  }
}

// Whether exactly the policy's part of what each poet holds is protected.
pub spec fn Book.obeys(self, at_fault: Set<Text>, overpayments: Overpayments) -> Bool {
  every poet: Text {
    @ledger.account(poet).obeys(at_fault.has(poet), overpayments)
  }
}

// Whether one round's lines say just what has changed in its results and in its book.
pub spec fn describes(
  changes: Revision,
  round: Round,
  before: RoundResult,
  after: RoundResult,
  old_book: Book,
  book: Book,
) -> Bool {
  changes.lists_moves(round, before, after) and every poet: Text {
    had_missed = has_missed(poet, round, before, book.invited)
    is_missed = has_missed(poet, round, after, book.invited)
    is_dropped = before.qualified.has(poet) and not after.qualified.has(poet)
    changes.lists(book.ledger.balance(old_book.ledger, poet), is_missed)
      and times_named(changes.should_have_advanced, poet) == Int(is_missed and not had_missed)
      and times_named(changes.no_longer_qualified, poet) == Int(is_dropped)
  }
}
