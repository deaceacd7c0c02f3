// Transfers that the bank sends back.
import server/scenarios { run_command }
import ../case_file { hear }
import ../cases { Case, noura_up, sample, sample_statement, small_final, there_and_back }
import ../main { cost_rows, expect_all_to_refuse, run, statement_of, totals_of, with_tool }
import ../problems { Problem }
import ../samples { corrected, disqualified, paid, returned, rows_under, settled, written_off }
import ../transactions { Transaction }

const khalid_returned: List<Transaction> = [settled(), returned("Final", "Khalid", 50_000)]

test "a returned transfer comes off what was paid, and is to pay again" with scenarios {
  file = sample(khalid_returned)
  with_tool(() => {
    expect rows_under(statement_of(file), "Khalid") == [
      "Heat 4,000.00 2,000.00 0.00 6,000.00 6,000.00 0.00 0.00 0.00 0.00",
      "Final 25,000.00 0.00 0.00 25,000.00 75,000.00 0.00 0.00 50,000.00 0.00",
      "Total 50,000.00 0.00",
    ]
    expect totals_of(file) == [
      "Paid 25,000.00",
      "Collected 60,000.00",
      "Written off 0.00",
      "To pay 50,000.00",
      "To collect 0.00",
      "Certificates 750.00",
      "Spent so far -34,250.00",
      "Cost once settled 15,750.00",
    ]
    for command in ["revise", "revise --json", "standings"] {
      expect run(command, file) == run_command("{command} case.json")
    }
  })
}

test "a returned transfer that's paid again counts once" with scenarios {
  file = sample(khalid_returned + [settled("Khalid")])
  with_tool(() => {
    expect statement_of(file) == statement_of(sample([khalid_returned[0]]))
    for row in ["Paid 75,000.00", "To pay 0.00", "Spent so far 15,750.00"] {
      expect totals_of(file).has(row)
    }
  })
}

test "a return needn't match any one transfer" with scenarios {
  payments: List<Transaction> = [
    paid("Final", "Shamma", 10_000),
    paid("Final", "Shamma", 5000),
    returned("Final", "Shamma", 12_000.50),
  ]
  the_rest = returned("Final", "Shamma", 2999.50)
  with_tool(() => {
    expect rows_under(statement_of(sample(payments)), "Shamma")[1]
      == "Final 0.00 2,999.50 0.00 2,999.50 15,000.00 0.00 0.00 12,000.50 0.00"
    expect statement_of(sample(payments + [the_rest])) == sample_statement
  })
}

test "a transfer that comes back once it's no longer due is neither protected nor paid again"
    with scenarios {
  file = there_and_back([settled()], [returned("Final", "Rashid", 300)])
  with_tool(() => {
    expect rows_under(statement_of(file), "Rashid")[0]
      == "Final 500.00 200.00 0.00 700.00 500.00 200.00 0.00 0.00 0.00"
    expect totals_of(file).last() == "Cost once settled 200.00"
  })
}

test "a write-off forgives a later debt, even if the money that it forgave came back"
    with scenarios {
  file = small_final(:repay)
    .with_appeal([corrected("Final", "Rashid", 10)], [settled()])
    .with_appeal(
      [corrected("Final", "Rashid", 8)],
      [written_off("Final", "Rashid", 200), returned("Final", "Rashid", 500)],
    )
    .with_appeal([disqualified("Rashid", at_fault: true)])
  with_tool(() => {
    expect rows_under(statement_of(file), "Rashid")[0]
      == "Final 500.00 0.00 0.00 500.00 0.00 0.00 200.00 0.00 300.00"
  })
}

const bad_returns: List<(Transaction, Text)> = [
  (
    returned("Heat", "Khalid", 2000.01),
    "2,000.01 is too much, as 2,000.00 is recorded as paid to 'Khalid' for 'Heat'"
      + " and not yet returned",
  ),
  (
    returned("Final", "Khalid", 0.01),
    "0.01 is too much, as 0.00 is recorded as paid to 'Khalid' for 'Final'"
      + " and not yet returned",
  ),
  (
    returned("Final", "Mariam", 1),
    "1.00 is too much, as 0.00 is recorded as paid to 'Mariam' for 'Final'"
      + " and not yet returned",
  ),
  (returned("Heat", "Khalid", 0), "the amount is 0.00, but must be above zero"),
  (returned("Heat", "Khalid", -1), "the amount is -1.00, but must be above zero"),
  (returned("Heat", "Nora", 1), "'Nora' didn't enter any round"),
  (returned("Semi", "Khalid", 1), "there's no round named 'Semi'"),
]

test "every command refuses a bad return, and says which it is" with scenarios {
  (third, message) = each(bad_returns)
  file = sample(khalid_returned + [third])
  with_tool(() => expect_all_to_refuse(file, "appeal 1, payment 3: {message}"))
}

test "the library refuses a bad return, and changes nothing" {
  (third, message) = each(bad_returns)
  var (awards, _) = hear(sample(khalid_returned).text())
  before = awards.statement()
  expect awards.record(third) fails Problem(problem) and problem.text() == message
  expect awards.statement() == before
}

const give_lists: Str = "Money that was only taken as settled can't be returned, so give the appeals their lists of payments"

// Shamma's compensation comes back under a second appeal.
fn shamma_returned(first: Case) -> Case {
  first.with_appeal([corrected("Heat", "Noura", 80)], [returned("Final", "Shamma", 15_000)])
}

test "compensation can come back under a later appeal, but only if it was recorded" with scenarios {
  listed = shamma_returned(sample([settled()]))
  assumed = shamma_returned(sample())
  third = corrected("Heat", "Noura", 81)
  with_tool(() => {
    totals = totals_of(listed)
    expect totals.has("Paid 60,000.00") and totals.has("To pay 15,000.00")

    report = run("revise", listed.with_appeal([third])).stdout
    expect rows_under(report, "Compensation for missed rounds")
      == ["Final 0.00 15,000.00 15,000.00 Shamma"]
    expect not report.contains("Should have advanced")
    expect cost_rows(report)[4..] == ["Brought forward -15,000.00", "Total 0.00"]

    expect_all_to_refuse(
      each(assumed, assumed.with_appeal([third])),
      "appeal 2, payment 1: 15,000.00 is too much, as 0.00 is recorded as paid to 'Shamma' for"
        + " 'Final' and not yet returned. {give_lists}",
    )
  })
}

// Noura passes Shamma in the heat, these payments follow, and a third appeal moves no money.
fn noura_passes_shamma(first: Case, payments: List<Transaction>) -> Case {
  first.with_appeal([noura_up], payments).with_appeal([corrected("Heat", "Shamma", 83)])
}

test "a return of money that was only taken as settled is refused" with scenarios {
  file = noura_passes_shamma(sample(), [returned("Heat", "Khalid", 2000)])
  with_tool(
    () => expect_all_to_refuse(
      file,
      "appeal 2, payment 1: 2,000.00 is too much, as 0.00 is recorded as paid to 'Khalid' for 'Heat'"
        + " and not yet returned. {give_lists}",
    )
  )
}

test "the library refuses that return too, so the next appeal pays nobody twice" {
  var (awards, _) = hear(sample().with_appeal([noura_up]).text())
  expect awards.record(returned("Heat", "Khalid", 2000)) fails Problem(problem)
    and problem.text().ends_with(give_lists)
  changes = awards.revise([corrected("Heat", "Shamma", 83)])
  expect changes.top_ups.is_empty() and changes.compensation.is_empty()
}

test "a return can't make the academy owe a repayment that nobody recorded" with scenarios {
  file = sample()
    .with_appeal([disqualified("Khalid", at_fault: true)])
    .with_appeal([], [returned("Final", "Khalid", 50_000)])
  with_tool(
    () => expect_all_to_refuse(
      file,
      "appeal 3, payment 1: 50,000.00 is too much, as 0.00 is recorded as paid to 'Khalid' for"
        + " 'Final' and not yet returned. {give_lists}",
    )
  )
}

test "once the appeals have their lists, only the returned money is to pay" with scenarios {
  listed = sample([settled()])
  file = noura_passes_shamma(listed, [settled(), returned("Heat", "Khalid", 2000)])
  with_tool(() => {
    report = run("revise", file).stdout
    expect rows_under(report, "Top-ups") == ["Heat 4,000.00 6,000.00 2,000.00 Khalid"]
    expect rows_under(report, "Compensation for missed rounds").is_empty()
    expect rows_under(report, "Repayments").is_empty()
    expect cost_rows(report)[4..] == ["Brought forward -2,000.00", "Total 0.00"]
    expect statement_of(file).starts_with("Rashid\n")

    expect_all_to_refuse(
      noura_passes_shamma(listed, [settled(), returned("Heat", "Khalid", 2000.01)]),
      "appeal 2, payment 2: 2,000.01 is too much, as 2,000.00 is recorded as paid to 'Khalid' for"
        + " 'Heat' and not yet returned",
    )
  })
}

// Khalid is paid 10,000 on top of the 50,000 that's taken as settled, and these payments follow.
fn khalid_wins(payments: List<Transaction>) -> Case {
  rulings = [disqualified("Mariam", at_fault: true)]
  sample().with_appeal(rulings, [paid("Final", "Khalid", 10_000)] + payments)
}

test "only the recorded part of what a poet has been paid can be returned" with scenarios {
  with_tool(() => {
    expect rows_under(statement_of(khalid_wins([])), "Khalid")[1]
      == "Final 25,000.00 60,000.00 0.00 85,000.00 100,000.00 0.00 0.00 15,000.00 0.00"
    expect rows_under(statement_of(khalid_wins([returned("Final", "Khalid", 10_000)])), "Khalid")[1]
      == "Final 25,000.00 50,000.00 0.00 75,000.00 100,000.00 0.00 0.00 25,000.00 0.00"
    expect_all_to_refuse(
      khalid_wins([returned("Final", "Khalid", 10_000.01)]),
      "appeal 2, payment 2: 10,000.01 is too much, as 10,000.00 is recorded as paid to 'Khalid' for"
        + " 'Final' and not yet returned. {give_lists}",
    )
  })
}
