// One poet's money for one round: what has really changed hands, and what still has to.
part account_rules

import ./money { Aed }
import ./payment_rules { fair_holding }
import ./policy { Overpayments }

pub type Account {
  pub readonly first_won: Aed = 0,
  pub readonly paid: Aed = 0,  // This and `collected` count from the end of the competition.
  pub readonly collected: Aed = 0,
  pub readonly assumed_paid: Aed = 0,  // This part of `paid` was only taken as settled.
  pub readonly ever_written_off: Aed = 0,
  pub readonly holds: Aed = 0,  // It can be negative if they repaid a transfer that then came back.
  pub readonly due: Aed = 0,
  pub readonly protected: Aed = 0,
  pub readonly forgiven: Aed = 0,
  pub readonly to_pay: Aed = 0,
  pub readonly to_collect: Aed = 0,
}
  // Every dirham is accounted for, both by where it came from and by whose it is.
  claim @first_won + @paid - @collected == @holds
  claim @holds == @due + @protected + @forgiven + @to_collect - @to_pay
  claim @first_won >= 0 and @paid >= 0 and @collected >= 0 and @due >= 0
  claim @protected >= 0 and @forgiven >= 0 and @to_collect >= 0
  // Only money that was recorded as paid has ever been returned.
  claim 0 <= @assumed_paid <= @paid
  // Only a shortfall is paid, so nothing is paid twice.
  claim @to_pay == max(@due - @holds, 0)
  // Only money that the poet really holds is protected, forgiven or asked for.
  claim @protected + @forgiven + @to_collect <= max(@holds, 0)
  // Nothing is asked for until all that was ever written off is forgiven.
  claim @forgiven == min(@ever_written_off, @forgiven + @to_collect)

// The ways in which an account changes between appeals. It's the bank that sends a transfer back.
pub type Movement = pay | collect | write_off | send_back

pub fn Account.empty() -> Account { Account {} }

// The prize was paid when the round was held.
pub fn Account.new(prize: Aed) -> Account {
  require prize >= 0
  claim result.has_only_won(prize.units)

  Account { first_won: prize, holds: prize, due: prize }
}

// Works out what's outstanding now that the poet is due `due`. No money moves.
pub fn Account.reassess(edit self, due: Aed, at_fault: Bool, overpayments: Overpayments) {
  require due >= 0
  claim @due == due and @obeys(at_fault, overpayments) and @no_money_moved_since(old self)

  may_keep: Aed = match overpayments {
    _ if at_fault => 0
    :keep => max(@holds - due, 0)
    :keep_up_to(limit) => limit
    :repay => 0
  }

  @rebalance(due, may_keep)
}

// Works out whose the money is, once any of it has been returned. Of what the poet holds beyond
// their due, up to `may_keep` is protected, then what was written off is forgiven, and the rest is
// owed.
fn Account.rebalance(edit self, due: Aed, may_keep: Aed, returned: Aed = 0) {
  proved require due >= 0 and may_keep >= 0 and 0 <= returned <= @limit(:send_back)

  @paid -= returned
  @holds -= returned
  @due = due

  excess = max(@holds - due, 0)
  @protected = min(excess, may_keep)
  @forgiven = min(excess - @protected, @ever_written_off)
  @to_collect = excess - @protected - @forgiven
  @to_pay = max(due - @holds, 0)
}

// The largest amount that can be recorded.
pub fn Account.limit(self, movement: Movement) -> Aed {
  match movement {
    :pay => @to_pay
    :collect | :write_off => @to_collect
    :send_back => @paid - @assumed_paid
  }
}

pub fn Account.record(edit self, movement: Movement, amount: Aed) {
  proved require 0 <= amount <= @limit(movement)
  claim @only_recorded_since(old self, movement, amount.units)

  match movement {
    :pay => {
      @to_pay -= amount
      @paid += amount
      @holds += amount
    }
    :collect => {
      @to_collect -= amount
      @collected += amount
      @holds -= amount
    }
    :write_off => {
      @to_collect -= amount
      @ever_written_off += amount
      @forgiven += amount
    }
    // Their due may have fallen since the transfer, and they can only keep what they still hold.
    :send_back => @rebalance(@due, may_keep: @protected, returned: amount)
  }
}

// Pays or collects everything that's outstanding, or else only assumes that this was done.
pub fn Account.settle(edit self, is_assumed: Bool = false) {
  claim @only_settled_since(old self, is_assumed)

  top_up = @to_pay
  @record(:pay, top_up)
  @record(:collect, @to_collect)
  if is_assumed { @assumed_paid += top_up }
}
