// The terms in which claims say what has happened to an account. Only claims use this.
part of account

// How much each of an account's running sums has grown, in fils. The rest follow from these, the
// poet's due and what's protected.
pub spec data Flow {
  first_won: Int = 0,
  paid: Int = 0,  // A return makes this negative.
  assumed_paid: Int = 0,
  collected: Int = 0,
  written_off: Int = 0,
}

pub spec fn Account.flow_since(self, before: Account) -> Flow {
  Flow {
    first_won: @first_won.units - before.first_won.units,
    paid: @paid.units - before.paid.units,
    assumed_paid: @assumed_paid.units - before.assumed_paid.units,
    collected: @collected.units - before.collected.units,
    written_off: @ever_written_off.units - before.ever_written_off.units,
  }
}

pub spec fn Account.no_money_moved_since(self, before: Account) -> Bool {
  @flow_since(before) == Flow {}
}

// What it takes to leave nothing outstanding.
pub spec fn Account.flow_to_settle(self, is_assumed: Bool) -> Flow {
  Flow {
    paid: @to_pay.units,
    assumed_paid: if is_assumed { @to_pay.units } else { 0 },
    collected: @to_collect.units,
  }
}

// Whether all that was outstanding in `before` has been paid or collected, and that's all.
pub spec fn Account.only_settled_since(self, before: Account, is_assumed: Bool) -> Bool {
  @flow_since(before) == before.flow_to_settle(is_assumed)
    and @due == before.due
    and @protected == before.protected
}

// Whether one movement of these fils is all that has happened since `before`.
pub spec fn Account.only_recorded_since(
  self,
  before: Account,
  movement: Movement,
  fils: Int,
) -> Bool {
  flow = @flow_since(before)
  still_protected = if movement is :send_back {
    min(before.protected, max(@holds - @due, 0))
  } else {
    before.protected
  }

  @due == before.due and @protected == still_protected and match movement {
    :pay => flow == Flow { paid: fils } and 0 <= fils <= before.to_pay.units
    :collect => flow == Flow { collected: fils } and 0 <= fils <= before.to_collect.units
    :write_off => flow == Flow { written_off: fils } and 0 <= fils <= before.to_collect.units
    :send_back => flow == Flow { paid: -fils } and 0 <= fils <= before.fils_on_record()
  }
}

// Whether exactly the policy's part of what the poet holds is protected.
pub spec fn Account.obeys(self, at_fault: Bool, overpayments: Overpayments) -> Bool {
  @due.units + @protected.units == fair_holding(@holds.units, @due.units, at_fault, overpayments)
}

// What has been recorded as paid, less what has been returned.
pub spec fn Account.fils_on_record(self) -> Int { @paid.units - @assumed_paid.units }

// Whether the poet won these fils and is due them, and nothing else has happened.
pub spec fn Account.has_only_won(self, fils: Int) -> Bool {
  @first_won.units == fils
    and @due.units == fils
    and @paid == 0
    and @collected == 0
    and @ever_written_off == 0
}

// What the poet will hold once nothing is outstanding, in fils.
pub spec fn Account.once_settled(self) -> Int { @holds.units + @to_pay.units - @to_collect.units }
