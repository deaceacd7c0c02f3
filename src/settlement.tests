fn Settlement.summary(self) -> Text { "+{@top_up} -{@repayment} keeps {@protected}" }

test "a poet who is due more is topped up, whatever the policy" {
  overpayments = each(Overpayments.keep, Overpayments.keep_up_to(10), Overpayments.repay)
  expect settle(100, 250, each(true, false), overpayments).summary() == "+150.00 -0.00 keeps 0.00"
}

test "an innocent poet keeps what the policy protects" {
  expect settle(300, 100, false, :keep).summary() == "+0.00 -0.00 keeps 200.00"
  expect settle(300, 100, false, :keep_up_to(50)).summary() == "+0.00 -150.00 keeps 50.00"
  expect settle(300, 100, false, :keep_up_to(500)).summary() == "+0.00 -0.00 keeps 200.00"
  expect settle(300, 100, false, :repay).summary() == "+0.00 -200.00 keeps 0.00"
}

test "no policy protects a poet who is at fault" {
  overpayments = each(Overpayments.keep, Overpayments.keep_up_to(10), Overpayments.repay)
  expect settle(300, 100, true, overpayments).summary() == "+0.00 -200.00 keeps 0.00"
}
