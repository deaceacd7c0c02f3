fn Settlement.summary(self) -> Text { "+{@top_up} -{@repayment} keeps {@protected}" }

test "a poet who is due more is topped up, whatever the policy" {
  overpayments = each(Overpayments.keep, Overpayments.keep_up_to(10), Overpayments.repay)
  expect settle(100, 250, each(true, false), overpayments).summary() == "+150.00 -0.00 keeps 0.00"
}

test "an innocent poet keeps what the policy protects" {
  expect settle(300, 100, false, :keep).summary() == "+0.00 -0.00 keeps 200.00"
  expect settle(300, 100, false, :keep_up_to(50)).summary() == "+0.00 -150.00 keeps 50.00"
  expect settle(300, 100, false, :keep_up_to(500)).summary() == "+0.00 -0.00 keeps 200.00"
  expect settle(300, 100, false, :repay).summary() == "+0.00 -200.00 keeps 0.00"
}

test "no policy protects a poet who is at fault" {
  overpayments = each(Overpayments.keep, Overpayments.keep_up_to(10), Overpayments.repay)
  expect settle(300, 100, true, overpayments).summary() == "+0.00 -200.00 keeps 0.00"
}

test "what was written off is forgiven after the policy has protected its part" {
  settled = settle(900, 750, false, :keep_up_to(100), written_off: 300)
  expect settled.summary() == "+0.00 -0.00 keeps 100.00" and settled.forgiven == 50
}

test "what was written off is forgiven even if the poet is at fault, and the rest is repaid" {
  settled = settle(900, 0, true, :keep_up_to(100), written_off: 300)
  expect settled.summary() == "+0.00 -600.00 keeps 0.00" and settled.forgiven == 300
}

test "a write-off doesn't add to a top-up" {
  settled = settle(900, 1000, false, :repay, written_off: 300)
  expect settled.summary() == "+100.00 -0.00 keeps 0.00" and settled.forgiven == 0
}
