// What each poet has been paid for one round, and the payments that put it right.
import json { Json }
import ./money { Aed }
import ./payment_rules { Balance, fair_holding, is_listed }
import ./policy { Overpayments }
import ./settlement { follows_policy, settle }

// `paid` is what the poet held for the round before this appeal, and `due` is what they're now due.
pub data Payment is Json { round: Text, poet: Text, amount: Aed, paid: Aed, due: Aed }

pub data Payments {
  top_ups: List<Payment> = [],
  repayments: List<Payment> = [],
  protected: List<Payment> = [],  // This is money that stays where it is.
}

data Account { paid: Aed = 0, due: Aed = 0 }

pub type Ledger { pub readonly round: Text, accounts: Map<Text, Account> }

pub spec fn Ledger.held(self, poet: Text) -> Int {
  if @accounts.get(poet) is some(account) { account.paid.units } else { 0 }
}

pub spec fn Ledger.due(self, poet: Text) -> Int {
  if @accounts.get(poet) is some(account) { account.due.units } else { 0 }
}

pub spec fn Ledger.total_held(self) -> Int { @accounts.values().sum(account => account.paid.units) }

pub spec fn Payments.net(self) -> Int {
  @top_ups.sum(line => line.amount.units) - @repayments.sum(line => line.amount.units)
}

pub spec fn Ledger.balance(self, before: Ledger, poet: Text) -> Balance {
  Balance {
    poet,
    held: before.held(poet),
    holds: @held(poet),
    was_due: before.due(poet),
    due: @due(poet),
  }
}

pub spec fn Payments.lists(self, balance: Balance) -> Bool {
  is_listed(@top_ups, balance, balance.gain())
    and is_listed(@repayments, balance, -balance.gain())
    and is_listed(@protected, balance, balance.newly_protected())
}

pub spec fn Payments.are_for(self, round: Text) -> Bool {
  every line in @top_ups + @repayments + @protected { line.round == round }
}

pub fn Ledger.paid_in_full(round: Str, dues: Map<Text, Aed>) -> Ledger {
  claim result.round == round
  claim every poet: Text {
    result.due(poet) == (dues.get(poet) else 0).units and result.held(poet) == result.due(poet)
  }

  var accounts = Map<Text, Account>()
  for poet, due in dues { accounts[poet] = Account { paid: due, due } }
  Ledger { round, accounts }
}

// Brings the accounts into line with `dues`, in which a missing poet is due nothing.
pub fn Ledger.reconcile(
  edit self,
  dues: Map<Text, Aed>,
  at_fault: Set<Text>,
  overpayments: Overpayments,
) -> Payments {
  claim every line in result.repayments { is_allowed(line, at_fault, overpayments) }
  claim every poet: Text {
    @due(poet) == (dues.get(poet) else 0).units
      and @held(poet)
        == fair_holding((old self).held(poet), @due(poet), at_fault.has(poet), overpayments)
  }

  claim @round == old @round and result.are_for(@round)
  claim every poet: Text { result.lists(@balance(old self, poet)) }
  claim result.net() == @total_held() - (old self).total_held()

  var payments = Payments {}
  poets = Set.of(dues.keys() + @accounts.keys())
  prove every poet: Text { poets.has(poet) == (dues.has(poet) or @accounts.has(poet)) }
  for poet in poets {
    invariant every other: Text {
      if poets.has(other) and not _rest.has(other) {
        @due(other) == (dues.get(other) else 0).units
          and @held(other)
            == fair_holding((old self).held(other), @due(other), at_fault.has(other), overpayments)
      } else {
        @accounts.get(other) == (old @accounts).get(other)
      }
    }

    invariant payments.are_for(@round)
    invariant payments.net() == @total_held() - (old self).total_held()
    invariant every other: Text { payments.lists(@balance(old self, other)) }

    account = @accounts.get(poet) else Account {}
    due: Aed = dues.get(poet) else 0
    settled = settle(account.paid, due, at_fault.has(poet), overpayments)

    line = Payment { round: @round, poet, amount: 0, paid: account.paid, due }
    if settled.top_up > 0 {
      payments.top_ups.push(Payment { ..line, amount: settled.top_up })
    }

    if settled.repayment > 0 {
      payments.repayments.push(Payment { ..line, amount: settled.repayment })
    }

    // Money that an earlier appeal protected isn't listed again unless this one changes the sum.
    if settled.protected > 0 and due != account.due {
      payments.protected.push(Payment { ..line, amount: settled.protected })
    }

    @accounts[poet] = Account { paid: due + settled.protected, due }
  }

  payments
}

pub spec fn is_allowed(
  repayment: Payment,
  at_fault: Set<Text>,
  overpayments: Overpayments,
) -> Bool {
  repayment.amount > 0
    and follows_policy(
      repayment.paid,
      repayment.due,
      repayment.amount,
      at_fault.has(repayment.poet),
      overpayments,
    )
}
