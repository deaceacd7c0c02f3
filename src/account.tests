fn Account.summary(self) -> Text {
  "holds {@holds}, protected {@protected}, forgiven {@forgiven}, +{@to_pay} -{@to_collect}"
}

test "a top-up that's unpaid lapses, and only the part that was paid is protected" {
  var account = Account.new(500)
  account.reassess(1000, false, :keep)
  account.record(:pay, 200)
  expect account.summary() == "holds 700.00, protected 0.00, forgiven 0.00, +300.00 -0.00"
  account.reassess(500, false, :keep)
  expect account.summary() == "holds 700.00, protected 200.00, forgiven 0.00, +0.00 -0.00"
}

test "forgiven money is still held, and a write-off is remembered while it isn't needed" {
  var account = Account.new(1000)
  account.reassess(500, false, :keep_up_to(100))
  account.record(:write_off, 300)
  account.settle()
  expect account.summary() == "holds 900.00, protected 100.00, forgiven 300.00, +0.00 -0.00"
  account.reassess(1000, false, :keep_up_to(100))
  expect account.summary() == "holds 900.00, protected 0.00, forgiven 0.00, +100.00 -0.00"
  account.reassess(0, true, :keep_up_to(100))
  expect account.summary() == "holds 900.00, protected 0.00, forgiven 300.00, +0.00 -600.00"
}

test "what's paid and what's collected are added up apart" {
  var account = Account.new(500)
  for due in [800, 100, 600] {
    account.reassess(Aed(due), false, :repay)
    account.settle()
  }

  expect (account.first_won, account.paid, account.collected, account.holds) == (500, 800, 700, 600)
}
