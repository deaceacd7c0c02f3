fn Account.summary(self) -> Text {
  "holds {@holds}, protected {@protected}, forgiven {@forgiven}, +{@to_pay} -{@to_collect}"
}

// An account that holds its prize, of which some may have been written off, and is then reassessed.
fn reassessed(
  holds: Aed,
  due: Aed,
  at_fault: Bool,
  overpayments: Overpayments,
  written_off: Aed = 0,
) -> Text {
  var account = Account.new(holds)
  if written_off > 0 {
    account.reassess(0, false, :repay)
    account.record(:write_off, written_off)
  }

  account.reassess(due, at_fault, overpayments)
  account.summary()
}

const policies: List<Overpayments> = [:keep, :keep_up_to(10), :repay]

test "a poet who is due more is topped up, whatever the policy" {
  expect reassessed(100, 250, each(true, false), each(policies))
    == "holds 100.00, protected 0.00, forgiven 0.00, +150.00 -0.00"
}

test "an innocent poet keeps what the policy protects" {
  expect reassessed(300, 100, false, each(Overpayments.keep, Overpayments.keep_up_to(500)))
    == "holds 300.00, protected 200.00, forgiven 0.00, +0.00 -0.00"
  expect reassessed(300, 100, false, :keep_up_to(50))
    == "holds 300.00, protected 50.00, forgiven 0.00, +0.00 -150.00"
  expect reassessed(300, 100, false, :repay)
    == "holds 300.00, protected 0.00, forgiven 0.00, +0.00 -200.00"
}

test "no policy protects a poet who is at fault" {
  expect reassessed(300, 100, true, each(policies))
    == "holds 300.00, protected 0.00, forgiven 0.00, +0.00 -200.00"
}

test "what was written off is forgiven after the policy has protected its part" {
  expect reassessed(900, 750, false, :keep_up_to(100), written_off: 300)
    == "holds 900.00, protected 100.00, forgiven 50.00, +0.00 -0.00"
}

test "what was written off is forgiven even if the poet is at fault, and the rest is repaid" {
  expect reassessed(900, 0, true, :keep_up_to(100), written_off: 300)
    == "holds 900.00, protected 0.00, forgiven 300.00, +0.00 -600.00"
}

test "a write-off doesn't add to a top-up" {
  expect reassessed(900, 1000, false, :repay, written_off: 300)
    == "holds 900.00, protected 0.00, forgiven 0.00, +100.00 -0.00"
}

test "a top-up that's unpaid lapses, and only the part that was paid is protected" {
  var account = Account.new(500)
  account.reassess(1000, false, :keep)
  account.record(:pay, 200)
  expect account.summary() == "holds 700.00, protected 0.00, forgiven 0.00, +300.00 -0.00"
  account.reassess(500, false, :keep)
  expect account.summary() == "holds 700.00, protected 200.00, forgiven 0.00, +0.00 -0.00"
}

test "forgiven money is still held, and a write-off is remembered while it isn't needed" {
  var account = Account.new(1000)
  account.reassess(500, false, :keep_up_to(100))
  account.record(:write_off, 300)
  account.settle()
  expect account.summary() == "holds 900.00, protected 100.00, forgiven 300.00, +0.00 -0.00"
  account.reassess(1000, false, :keep_up_to(100))
  expect account.summary() == "holds 900.00, protected 0.00, forgiven 0.00, +100.00 -0.00"
  account.reassess(0, true, :keep_up_to(100))
  expect account.summary() == "holds 900.00, protected 0.00, forgiven 300.00, +0.00 -600.00"
}

test "what's paid and what's collected are added up apart" {
  var account = Account.new(500)
  for due in [800, 100, 600] {
    account.reassess(Aed(due), false, :repay)
    account.settle()
  }

  expect (account.first_won, account.paid, account.collected, account.holds) == (500, 800, 700, 600)
}

test "a transfer that's sent back is to pay again, and isn't collected" {
  var account = Account.new(500)
  account.reassess(1000, false, :keep)
  account.settle()
  account.record(:send_back, 200)
  expect account.summary() == "holds 800.00, protected 0.00, forgiven 0.00, +200.00 -0.00"
  expect (account.paid, account.collected, account.limit(:send_back)) == (300, 0, 300)
}

test "a return comes off what's to collect, then what's forgiven, and then what's protected" {
  var account = Account.new(500)
  account.reassess(1000, false, :keep_up_to(100))
  account.settle()
  account.reassess(700, false, :keep_up_to(100))
  account.record(:write_off, 100)
  account.record(:send_back, 50)
  expect account.summary() == "holds 950.00, protected 100.00, forgiven 100.00, +0.00 -50.00"
  account.record(:send_back, 100)
  expect account.summary() == "holds 850.00, protected 100.00, forgiven 50.00, +0.00 -0.00"
  account.record(:send_back, 100)
  expect account.summary() == "holds 750.00, protected 50.00, forgiven 0.00, +0.00 -0.00"
  account.record(:send_back, 100)
  expect account.summary() == "holds 650.00, protected 0.00, forgiven 0.00, +50.00 -0.00"
}

test "a poet who repaid a transfer that never reached them is owed that money" {
  var account = Account.empty()
  for due in [75, 0] {
    account.reassess(Aed(due), false, :repay)
    account.settle()
  }

  account.record(:send_back, 75)
  expect account.summary() == "holds -75.00, protected 0.00, forgiven 0.00, +75.00 -0.00"
}
