// What each poet has been paid for one round, and the payments that put it right.
import json { Json }
import ./account { Account, Movement }
import ./money { Aed }
import ./payment_rules { Balance, is_listed }
import ./policy { Overpayments }

// `paid` is what the poet holds for the round at this appeal, and `due` is what they're now due.
pub data Payment is Json { round: Text, poet: Text, amount: Aed, paid: Aed, due: Aed }

pub data Payments {
  top_ups: List<Payment> = [],
  repayments: List<Payment> = [],
  protected: List<Payment> = [],  // This is money that stays where it is.
}

pub type Ledger { pub readonly round: Text, pub readonly accounts: Map<Text, Account> }

pub fn Ledger.account(self, poet: Str) -> Account { @accounts.get(poet) else Account.empty() }

pub spec fn Ledger.has_poets_of(self, other: Ledger) -> Bool {
  @accounts.keys() == other.accounts.keys()
}

pub spec fn Ledger.total_held(self) -> Int {
  @accounts.values().sum(account => account.holds.units)
}

// What's to pay, less what's to collect.
pub spec fn Ledger.fils_outstanding(self) -> Int {
  @accounts.values().sum(account => account.to_pay.units - account.to_collect.units)
}

pub fn Ledger.outstanding(self) -> Aed {
  claim result.units == @fils_outstanding()

  @accounts.values().sum(account => account.to_pay - account.to_collect)
}

pub spec fn Payments.net(self) -> Int {
  @top_ups.sum(line => line.amount.units) - @repayments.sum(line => line.amount.units)
}

pub spec fn Ledger.balance(self, before: Ledger, poet: Text) -> Balance {
  Balance { poet, was_due: before.account(poet).due.units, now: @account(poet) }
}

pub spec fn Payments.lists(self, balance: Balance) -> Bool {
  is_listed(@top_ups, balance, balance.now.to_pay.units)
    and is_listed(@repayments, balance, balance.now.to_collect.units)
    and is_listed(@protected, balance, balance.newly_protected())
}

spec fn Payments.leaves_out(self, poet: Text) -> Bool {
  @top_ups.filter(line => line.poet == poet).size == 0
    and @repayments.filter(line => line.poet == poet).size == 0
    and @protected.filter(line => line.poet == poet).size == 0
}

pub spec fn Payments.are_for(self, round: Text) -> Bool {
  every line in @top_ups + @repayments + @protected { line.round == round }
}

pub fn Ledger.paid_in_full(round: Str, dues: Map<Text, Aed>) -> Ledger {
  claim result.round == round
  claim every poet: Text {
    result.account(poet).has_only_won((dues.get(poet) else 0).units)
  }

  var accounts = Map<Text, Account>()
  for poet, due in dues { accounts[poet] = Account.new(due) }
  Ledger { round, accounts }
}

// Works out what's outstanding under `dues`, in which a missing poet is due nothing.
pub fn Ledger.reconcile(
  edit self,
  dues: Map<Text, Aed>,
  at_fault: Set<Text>,
  overpayments: Overpayments,
) -> Payments {
  claim every poet: Text {
    @account(poet).due == (dues.get(poet) else 0)
      and @account(poet).obeys(at_fault.has(poet), overpayments)
      and @account(poet).no_money_moved_since((old self).account(poet))
  }

  claim @round == old @round and result.are_for(@round)
  claim every poet: Text { result.lists(@balance(old self, poet)) }
  claim result.net() == @fils_outstanding() and @total_held() == (old self).total_held()

  var payments = Payments {}
  poets = Set.of(dues.keys() + @accounts.keys())
  prove every poet: Text { poets.has(poet) == (dues.has(poet) or @accounts.has(poet)) }
  spec var unlisted = SpecMap.of(@accounts)  // These accounts have no lines yet.
  for poet in poets {
    invariant every other: Text {
      if poets.has(other) and not _rest.has(other) {
        @account(other).due == (dues.get(other) else 0)
          and @account(other).obeys(at_fault.has(other), overpayments)
          and @account(other).no_money_moved_since((old self).account(other))
          and not unlisted.has(other)
      } else {
        @accounts.get(other) == (old @accounts).get(other)
          and unlisted.get(other) == @accounts.get(other)
      }
    }

    invariant payments.are_for(@round) and @total_held() == (old self).total_held()
    invariant payments.net()
        + unlisted.entry_list().sum(one => one.value.to_pay.units - one.value.to_collect.units)
      == @fils_outstanding()
    invariant every other: Text {
      if poets.has(other) and not _rest.has(other) {
        payments.lists(@balance(old self, other))
      } else {
        payments.leaves_out(other)
      }
    }

    var account = @account(poet)
    was_due = account.due
    account.reassess(dues.get(poet) else 0, at_fault.has(poet), overpayments)
    payments.add(@round, poet, account, was_due)
    @accounts[poet] = account
    spec unlisted = unlisted.without(poet)
  }

  prove unlisted.is_empty() by {
    prove every poet: Text { not unlisted.has(poet) }
  }

  payments
}

fn Payments.add(edit self, round: Text, poet: Text, account: Account, was_due: Aed) {
  proved require @leaves_out(poet) and @are_for(round)
  claim @lists(Balance { poet, was_due: was_due.units, now: account }) and @are_for(round)
  claim @net() == (old self).net() + account.to_pay.units - account.to_collect.units
  claim every other: Text {
    other == poet or @leaves_out(other) == (old self).leaves_out(other)
  }

  claim every balance: Balance {
    balance.poet == poet or @lists(balance) == (old self).lists(balance)
  }

  claim every one in @repayments {
    (old @repayments).has(one)
      or (one.amount > 0
        and one == Payment {
          round,
          poet,
          amount: account.to_collect,
          paid: account.holds,
          due: account.due,
        })
  }

  line = Payment { round, poet, amount: 0, paid: account.holds, due: account.due }
  if account.to_pay > 0 { @top_ups.push(Payment { ..line, amount: account.to_pay }) }
  if account.to_collect > 0 {
    @repayments.push(Payment { ..line, amount: account.to_collect })
  }

  // Money that an earlier appeal protected isn't listed again unless this one changes the sum.
  if account.protected > 0 and account.due != was_due {
    @protected.push(Payment { ..line, amount: account.protected })
  }
}

pub fn Ledger.record(edit self, poet: Text, movement: Movement, amount: Aed) {
  proved require 0 < amount <= @account(poet).limit(movement)
  claim @round == old @round and @has_poets_of(old self)
  claim @account(poet).only_recorded_since((old self).account(poet), movement, amount.units)
  claim every other: Text {
    other == poet or @account(other) == (old self).account(other)
  }

  if edit @accounts.get(poet) is some(account) { account.record(movement, amount) }
}

// Pays or collects everything that's outstanding for one poet.
pub fn Ledger.settle(edit self, poet: Text, is_assumed: Bool) {
  claim @round == old @round
    and @account(poet).only_settled_since((old self).account(poet), is_assumed)
  claim every other: Text {
    other == poet or @account(other) == (old self).account(other)
  }

  if edit @accounts.get(poet) is some(account) { account.settle(is_assumed) }
}

// Does the same for everyone.
pub fn Ledger.settle_all(edit self, is_assumed: Bool) {
  claim @round == old @round
  claim every poet: Text {
    @account(poet).only_settled_since((old self).account(poet), is_assumed)
  }

  claim @fils_outstanding() == 0
  claim @total_held() == (old self).total_held() + (old self).fils_outstanding()

  for _, edit account in @accounts { account.settle(is_assumed) }
}
