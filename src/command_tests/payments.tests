// How recorded payments change later appeals, and which payments are refused.
import json
import server/scenarios { CommandResult, run_command }
import ../cases {
  case_of, forgiving_final, four_payments, khalid_back, noura_up, sample, there_and_back,
}
import ../main { cost_rows, expect_all_to_refuse, run, with_tool }
import ../samples { collected, corrected, open_round, paid, rows_under, settled, written_off }
import ../transactions { Transaction }

test "an appeal's own payments don't change its report" with scenarios {
  with_tool(() => {
    expect sample(four_payments).text() != sample().text()
    for command in ["revise", "revise --json", "standings"] {
      expect run(command, sample(four_payments)) == run_command("{command} case.json")
    }
  })
}

test "a later appeal starts from what poets really hold" with scenarios {
  expected = """
    Appeal 2, with anything still outstanding from earlier appeals.

    Placings
      Round  Place             Score     Poet
      Final  joint 1st -> 1st  96        Mariam
      Final  joint 1st -> 2nd  96 -> 90  Khalid

    Top-ups
      Round       Paid        Due       Pay  Poet
      Heat    4,000.00   6,000.00  2,000.00  Khalid
      Heat        0.00   4,000.00  4,000.00  Shamma
      Final  45,000.00  50,000.00  5,000.00  Khalid

    Compensation for missed rounds
      Round  Paid        Due        Pay  Poet
      Final  0.00  15,000.00  15,000.00  Shamma

    Repayments
      Round       Paid   Due      Repay  Poet
      Final  50,000.00  0.00  35,000.00  Rashid

    Certificates
      Round  Withdraw   Issue  Poet
      Final  joint 1st  1st    Mariam
      Final  joint 1st  2nd    Khalid

    Cost to the academy
      Item                    AED
      Top-ups           11,000.00
      Compensation      15,000.00
      Certificates         300.00
      Repayments       -35,000.00
      Brought forward  -16,000.00
      Total            -24,700.00

    """
  file = sample(four_payments).with_appeal([khalid_back])
  with_tool(() => {
    expect run("revise", file) == CommandResult { stdout: expected }
    changes = json.parse(run("revise --json", file).stdout)
    expect changes.at("cost").at("brought_forward").json() == "16000.00"
  })
}

test "after an appeal with a list of payments, one without it has had none" with scenarios {
  file = sample(four_payments).with_appeal([khalid_back]).with_appeal([noura_up])
  with_tool(() => {
    report = run("revise", file).stdout
    expect report.starts_with("Appeal 3, with anything still outstanding")
    expect rows_under(report, "Should have advanced") == ["Final Noura"]
    expect rows_under(report, "No longer qualified") == ["Final Shamma"]
    expect rows_under(report, "Top-ups") == [
      "Heat 4,000.00 6,000.00 2,000.00 Khalid",
      "Heat 0.00 4,000.00 4,000.00 Noura",
      "Final 45,000.00 50,000.00 5,000.00 Khalid",
    ]
    expect rows_under(report, "Compensation for missed rounds")
      == ["Final 0.00 15,000.00 15,000.00 Noura"]
    expect rows_under(report, "Protected by the policy").is_empty()
    expect cost_rows(report)[4..] == ["Brought forward 9,000.00", "Total 150.00"]
  })
}

test "an appeal before the first list of payments is taken as settled" with scenarios {
  last_payments: List<Transaction>? = each(none, [])
  with_tool(() => {
    report = run("revise", there_and_back(none, last_payments)).stdout
    expect report.starts_with("Appeal 2 only.")
    expect rows_under(report, "Protected by the policy") == ["Final 1,000.00 500.00 500.00 Rashid"]
    expect cost_rows(report)[4..] == ["Total 0.00"]
  })
}

test "the policy protects only what was really paid" with scenarios {
  with_tool(() => {
    unpaid = run("revise", there_and_back([])).stdout
    expect not unpaid.contains("Keeps") and not unpaid.contains("Pay")
    expect cost_rows(unpaid)[4..] == ["Brought forward -500.00", "Total -500.00"]

    file = there_and_back([paid("Final", "Rashid", 200)])
    part_paid = run("revise", file).stdout
    expect rows_under(part_paid, "Protected by the policy") == ["Final 700.00 500.00 200.00 Rashid"]
    expect cost_rows(part_paid)[4..] == ["Brought forward -300.00", "Total -300.00"]
  })
}

test "a write-off stays forgiven, even once the poet is at fault" with scenarios {
  with_tool(() => {
    second = run("revise", forgiving_final(appeals: 2)).stdout
    expect rows_under(second, "Repayments") == ["Final 1,000.00 750.00 150.00 Rashid"]
    expect cost_rows(second)[4..] == ["Brought forward 0.00", "Total -150.00"]

    third = run("revise", forgiving_final(appeals: 3)).stdout
    expect rows_under(third, "Repayments") == ["Final 900.00 0.00 600.00 Mariam"]
    expect cost_rows(third)[4..] == ["Brought forward 150.00", "Total -450.00"]
  })
}

test "an odd fils follows the last prize that was awarded, even if that was never paid"
    with scenarios {
  file = case_of([open_round("Final", [100], "A 5, B 5, C 5")], :repay)
    .with_appeal([corrected("Final", "B", 6)], payments: [])
    .with_appeal([corrected("Final", "B", 5)])
  with_tool(() => {
    report = run("revise", file).stdout
    expect rows_under(report, "Top-ups") == ["Final 33.33 33.34 0.01 B"]
    expect rows_under(report, "Repayments") == ["Final 33.34 33.33 0.01 A"]
    expect cost_rows(report)[4..] == ["Brought forward 0.00", "Total 0.00"]
  })
}

const bad_payments: List<(Transaction, Text)> = [
  (
    paid("Final", "Khalid", 30_000.01),
    "30,000.01 is too much, as 30,000.00 is outstanding to pay to 'Khalid' for 'Final'",
  ),
  (
    collected("Final", "Rashid", 35_000.01),
    "35,000.01 is too much, as 35,000.00 is outstanding to collect from 'Rashid' for 'Final'",
  ),
  (
    collected("Final", "Mariam", 1),
    "1.00 is too much, as 0.00 is outstanding to collect from 'Mariam' for 'Final'",
  ),
  (
    written_off("Final", "Mariam", 1),
    "1.00 is too much, as 0.00 is outstanding to collect from 'Mariam' for 'Final'",
  ),
  (
    paid("Heat", "Rashid", 1),
    "1.00 is too much, as 0.00 is outstanding to pay to 'Rashid' for 'Heat'",
  ),
  (
    paid("Heat", "Khalid", 2_000_000_000),
    "2,000,000,000.00 is too much, as 2,000.00 is outstanding to pay to 'Khalid' for 'Heat'",
  ),
  (paid("Final", "Khalid", 0), "the amount is 0.00, but must be above zero"),
  (paid("Final", "Khalid", -5), "the amount is -5.00, but must be above zero"),
  (paid("Semi", "Khalid", 1), "there's no round named 'Semi'"),
  (paid("Final", "Nora", 1), "'Nora' didn't enter any round"),
  (settled("Nora"), "'Nora' didn't enter any round"),
  (settled(""), "'' didn't enter any round"),
]

test "every command refuses a bad payment, and says which it is" with scenarios {
  (fifth, message) = each(bad_payments)
  file = sample(four_payments + [fifth])
  with_tool(() => expect_all_to_refuse(file, "appeal 1, payment 5: {message}"))
}

test "a slip in a settlement's fields doesn't settle more than was meant" with scenarios {
  slip = each(`"poets": "Khalid"`, `"poet": "Khalid", "round": "Heat"`)
  file = sample([settled()]).text().replace(`"settled"`, `"settled", ` + slip)
  with_tool(() => {
    outcome = run("revise", file)
    expect outcome.exit_code == 1 and outcome.stderr.contains("isn't allowed here")
  })
}
