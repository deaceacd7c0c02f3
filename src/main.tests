// These tests run the real main on a simulated machine.
import random { Rng }
import server/scenarios { CommandResult, run_command, start_command }
import ./cases {
  Appeal, Case, case_of, forgiving_final, four_payments, khalid_back, noura_up, sample,
  sample_report, sample_statement, sample_text, small_final, there_and_back,
}
import ./competition { Competition, Qualifying, Round, Source }
import ./generated { random_competition, random_rulings }
import ./money { Amount }
import ./ranking { Score }
import ./rulings { Ruling }
import ./samples {
  collected, corrected, disqualified, double_spellings, ineligible, nabati_and_fusha, open_round,
  paid, returned, rows_under, settled, written_off,
}
import ./transactions { Transaction }
import ./policy { Overpayments }

fn with_tool(scene: fn()) {
  scenarios.run(main, autostart: false, files: [("case.json", sample_text)], scene)
}

// Gives a command the file, which is a Case or its text, on standard input.
fn run(command: Str, file: any Shown) -> CommandResult {
  run_command("{command} -", input: "{file}")
}

fn expect_all_to_refuse(file: any Shown, message: Str) {
  for command in ["revise", "standings", "statement", "statement --poet Noura"] {
    expect run(command, file) == CommandResult { exit_code: 1, stderr: "reaward: {message}\n" }
  }
}

test "revise lists what the appeal changes" with scenarios {
  with_tool(() => {
    expect run_command("revise case.json") == CommandResult { stdout: sample_report }

    changes = json.parse(run_command("revise case.json --json").stdout)
    expect changes.at("cost").at("total").json() == "15750.00"
    expect changes.at("cost").at("brought_forward").json() == "0.00"
    expect changes.root().get("carries_forward") is none
    expect changes.at("compensation").item(0).json()
      == `{"round":"Final","poet":"Shamma","amount":15000.00,"paid":0.00,"due":15000.00}`
  })
}

test "revise takes earlier appeals as settled" with scenarios {
  file = sample().with_appeal([disqualified("Noura", at_fault: false)])
  expected = """
    Appeal 2 only. Earlier appeals are taken as paid, under the same policy.

    Placings
      Round  Place                Score  Poet
      Heat   4th -> disqualified  79     Noura

    Cost to the academy
      Item           AED
      Top-ups       0.00
      Compensation  0.00
      Certificates  0.00
      Repayments    0.00
      Total         0.00

    """
  with_tool(() => {
    expect run("revise", file) == CommandResult { stdout: expected }
  })
}

test "every appeal is heard in turn, and only the last is reported" with scenarios {
  // Khalid loses half of the final's pool but keeps the money, and is then found at fault.
  file = sample()
    .with_appeal([corrected("Final", "Khalid", 95)])
    .with_appeal([ineligible("Final", "Khalid", at_fault: true)])
  with_tool(() => {
    changes = json.parse(run("revise --json", file).stdout)
    expect changes.at("moves").item(0).at("before").at("score").json() == "95.0000"
    expect changes.at("repayments").json()
      == `[{"round":"Final","poet":"Khalid","amount":75000.00,"paid":75000.00,"due":0.00}]`
    expect changes.at("cost").at("total").json() == "-75000.00"
  })
}

test "a refusal says which appeal has the mistake" with scenarios {
  file = sample()
    .with_appeal([disqualified("Noura", at_fault: false)])
    .with_appeal([disqualified("Zayed", at_fault: false)])
  with_tool(() => expect_all_to_refuse(file, "appeal 3: 'Zayed' didn't enter any round"))
}

test "revise needs an appeal" with scenarios {
  file =
    `{"competition": {"rounds": []}, "policy": {"overpayments": "keep", "later_results": "stand"}}`
  with_tool(() => {
    expect run("revise", file) == CommandResult {
      exit_code: 1,
      stderr: "reaward: the file has no appeals, so there's nothing to revise\n",
    }
  })
}

test "a name can't send control characters to the terminal" with scenarios {
  hostile = sample_text.replace("Final", `Fi\u001bnal`).replace("Mariam", `Ma\u001briam`)
  with_tool(() => {
    output = run("{each("revise", "standings", "statement")}", hostile).stdout
    expect output.contains("riam") and not output.has(0x1b)
  })
}

test "an Arabic round name doesn't reverse the sums after it" with scenarios {
  with_tool(() => {
    output = run("revise", sample_text.replace("Final", "النهائي")).stdout
    expect output.contains("  \u{200e}النهائي\u{200e}  25,000.00  75,000.00  50,000.00  Khalid\n")
  })
}

// By Unicode's bidirectional rules, a line may take its direction from its first letter or mark,
// and a figure takes it from the last one before it.
fn is_shown_in_order(row: Str) -> Bool {
  var directions = List<Text>()
  for c in row.chars {
    if c is 'a'..='z' | 'A'..='Z' | '\u{200e}' { directions.push("left to right") }
    if c is '\u{590}'..='\u{6ff}' | '\u{200f}' { directions.push("right to left") }
    if c is '0'..='9' and directions.last() == "right to left" { return false }
  }

  directions.first() != "right to left"
}

test "every row is shown under its headings, whatever script its names are in" with scenarios {
  round = each("النهائي", "Final النهائي", "النهائي\u{200f}", "النهائي  ٢ ", "גמר", "1")
  command = each("revise", "standings", "statement")
  var file = sample_text.replace("Final", round).replace("Heat", "{round}{round}")
  if each(true, false) {
    file = file.replace("Mariam", "مريم").replace("Rashid", "راشد").replace("Shamma", "شمة")
  }

  with_tool(() => {
    output = run("{command}", file).stdout
    expect output.lines().filter(line => line.starts_with("  ")).all(is_shown_in_order)

    // No row is lost, and a harmless mark in a name isn't shown as a broken character.
    expect output.lines().size == run_command("{command} case.json").stdout.lines().size
    expect not output.contains("\u{fffd}")
  })
}

test "standings lists every placing after the appeal" with scenarios {
  expected = """
    Heat
      Place       Score      Prize  Poet
      1st          91.5  10,000.00  Mariam
      2nd            88   6,000.00  Khalid
      3rd            84   4,000.00  Shamma
      4th            79       0.00  Noura
      ineligible     94       0.00  Rashid

    Final
      Place          Score      Prize  Poet
      joint 1st         96  75,000.00  Mariam
      joint 1st         96  75,000.00  Khalid
      not qualified     93       0.00  Rashid
      unawarded             25,000.00

    """
  with_tool(() => {
    expect run_command("standings case.json") == CommandResult { stdout: expected }
    expect run("standings", sample_text) == CommandResult { stdout: expected }
  })
}

test "standings can be printed as JSON" with scenarios {
  with_tool(() => {
    final = json.parse(run_command("standings case.json --json").stdout).root().item(1).json()
    expect final.contains(`"unawarded":25000.00`)
  })
}

// Makes a mistake that a Case can't hold in the sample's JSON, which has no white space, and
// expects it to be refused.
fn expect_refusal(right: Str, wrong: Str, message: Str) {
  expect_all_to_refuse(sample().text().replace(right, wrong), message)
}

test "a mistake in the file is explained" with scenarios {
  with_tool(() => {
    expect_all_to_refuse(
      sample_text.replace("at_fault", "at_falt"),
      `"appeals[0].rulings[0]": line 36: at_falt isn't allowed here. Did you mean at_fault?`,
    )
    expect_refusal("6000", "-6000", `"competition.rounds[0].prizes[1]": must be 0 to 1000000000`)
    expect_refusal(
      "6000.00",
      "6000.005",
      `"competition.rounds[0].prizes[1]": must have at most 2 digits after the point`,
    )
    expect_refusal("Noura", " ", `"competition.rounds[0].entries[4].poet": can't be blank`)
    expect_refusal(`"overpayments":"keep",`, "", `"policy.overpayments": is needed`)
    expect_refusal(
      "88",
      "8",
      "'Khalid' entered 'Final' without qualifying, so check the scores or mark a wild card",
    )
    expect_refusal(
      `"Final","poet":"Khalid"`,
      `"Final","poet":"Shamma"`,
      "appeal 1: 'Shamma' never entered 'Final', so there's no entry to rule on",
    )
  })
}

test "every command refuses one name in two spellings, and gives both" with scenarios {
  (first, second) = each(double_spellings)
  records = case_of(nabati_and_fusha(first, second))
  file = each(records, records.with_appeal([disqualified(first, at_fault: true)]))
  message = "'{first}' and '{second}' look like one poet, so spell them alike or tell them apart"
  with_tool(() => expect_all_to_refuse(file, message))
}

test "a name is printed as it was written" with scenarios {
  name = each("أحمد", "مُحَمَّد", "Al-Falasi")
  file = case_of(nabati_and_fusha(name, name)).with_appeal([disqualified(name, at_fault: true)])
  with_tool(() => {
    expect run("{each("revise", "standings")}", file).stdout.contains(" {name}\n")
  })
}

test "every command refuses a prize table that rises, and says where" with scenarios {
  (final, places) = each(
    (open_round("Final", [10_000, 50_000, 25_000], "Mariam 96, Rashid 93, Khalid 90"), "1 and 2"),
    (open_round("Final", [1000, 0, 0.01], "Rashid 93"), "2 and 3"),
  )
  file = case_of([final], :repay).with_appeal([corrected("Final", "Rashid", 97)])
  message = "the prizes in 'Final' rise between places {places}, so check the table"
  with_tool(() => expect_all_to_refuse(file, message))
}

test "the report says which appeal it covers once there are two" with scenarios {
  final = open_round("Final", [500, 500, 0], "Mariam 96, Rashid 93, Khalid 90")
  first = case_of([final], :repay).with_appeal([corrected("Final", "Khalid", 97)])
  second = first.with_appeal([corrected("Final", "Rashid", 96)])
  expected = """
    Appeal 2 only. Earlier appeals are taken as paid, under the same policy.

    Placings
      Round  Place             Score     Poet
      Final  2nd -> joint 2nd  96        Mariam
      Final  3rd -> joint 2nd  93 -> 96  Rashid

    Top-ups
      Round  Paid     Due     Pay  Poet
      Final  0.00  250.00  250.00  Rashid

    Repayments
      Round    Paid     Due   Repay  Poet
      Final  500.00  250.00  250.00  Mariam

    Certificates
      Round  Withdraw  Issue      Poet
      Final  2nd       joint 2nd  Mariam
      Final  3rd       joint 2nd  Rashid

    Cost to the academy
      Item              AED
      Top-ups        250.00
      Compensation     0.00
      Certificates     0.00
      Repayments    -250.00
      Total            0.00

    """
  with_tool(() => {
    expect run("revise", first).stdout.starts_with("Placings\n")
    expect run("revise", second) == CommandResult { stdout: expected }
  })
}

test "every appeal is counted, but not in JSON or the standings" with scenarios {
  added = each(1, 2, 11)
  var file = sample()
  for _ in 0..added { file.appeals.insert(0, Appeal { rulings: [] }) }
  line = "Appeal {added + 1} only. Earlier appeals are taken as paid, under the same policy."
  with_tool(() => {
    expect run("revise", file) == CommandResult { stdout: "{line}\n\n{sample_report}" }
    for command in ["revise --json", "standings", "standings --json"] {
      expect run("{command}", file)
        == CommandResult { stdout: run_command("{command} case.json").stdout }
    }
  })
}

// A Case is written by the library's own types, so it would follow a field that was renamed.
test "every ruling and payment is read as README.md spells it" with scenarios {
  by_hand = `{"competition": {"rounds": [{"name": "Final", "prizes": [1000, 500],`
    + `"entries": [{"poet": "Mariam", "score": 9}, {"poet": "Rashid", "score": 8}]}]},`
    + `"policy": {"overpayments": {"keep_up_to": 100}, "later_results": "stand"},`
    + `"appeals": [{"rulings": [`
    + `{"type": "correct_score", "round": "Final", "poet": "Rashid", "score": 7},`
    + `{"type": "rule_ineligible", "round": "Final", "poet": "Mariam", "at_fault": false},`
    + `{"type": "disqualify", "poet": "Mariam", "at_fault": false}`
    + `], "payments": [`
    + `{"type": "paid", "round": "Final", "poet": "Rashid", "amount": 400},`
    + `{"type": "collected", "round": "Final", "poet": "Mariam", "amount": 300},`
    + `{"type": "written_off", "round": "Final", "poet": "Mariam", "amount": 200},`
    + `{"type": "settled", "poet": "Mariam"}, {"type": "settled"},`
    + `{"type": "returned", "round": "Final", "poet": "Rashid", "amount": 50.5}]}]}`
  (overpayments, text): (Overpayments, Text) =
    each((:keep_up_to(100), by_hand), (:repay, by_hand.replace(`{"keep_up_to": 100}`, `"repay"`)))
  rulings: List<Ruling> = [
    corrected("Final", "Rashid", 7),
    ineligible("Final", "Mariam", at_fault: false),
    disqualified("Mariam", at_fault: false),
  ]
  file = small_final(overpayments).with_appeal(rulings, [
    paid("Final", "Rashid", 400),
    collected("Final", "Mariam", 300),
    written_off("Final", "Mariam", 200),
    settled("Mariam"),
    settled(),
    returned("Final", "Rashid", 50.5),
  ])
  with_tool(() => {
    expect run("statement", text) == CommandResult { stdout: statement_of(file) }
  })
}

test "a choice that decides who gets money has no default" with scenarios {
  with_tool(() => {
    expect_refusal(`"later_results":"stand",`, "", `"policy.later_results": is needed`)
    expect_refusal(
      `"tie_at_cut":"all_advance",`,
      "",
      `"competition.rounds[1].qualifying.tie_at_cut": is needed`,
    )
    expect_refusal(
      `,"compensation":15000.00`,
      "",
      `"competition.rounds[1].qualifying.compensation": is needed`,
    )
    expect_refusal(`,"at_fault":true`, "", `"appeals[0].rulings[0].at_fault": is needed`)
    expect_refusal(
      `"rule_ineligible","round":"Heat","poet":"Rashid","at_fault":true`,
      `"disqualify","poet":"Rashid"`,
      `"appeals[0].rulings[0].at_fault": is needed`,
    )
  })
}

test "an option can follow the dash for standard input" with scenarios {
  (command, options) =
    each(("revise", "--json"), ("standings", "--json"), ("statement", "--poet Shamma --json"))
  with_tool(() => {
    expect run_command("{command} - {options}", input: sample_text)
      == CommandResult { stdout: run_command("{command} {options} case.json").stdout }
  })
}

test "a missing file or command exits with 2" with scenarios {
  with_tool(() => {
    expect run_command("standings x")
      == CommandResult { exit_code: 2, stderr: "reaward: \"x\": no such file or folder\n" }
    expect run_command("").exit_code == 2
  })
}

test "a reader that goes away ends the tool with 141" with scenarios {
  with_tool(() => {
    process = start_command("standings case.json")
    process.close_output()
    expect process.wait_for_exit(1m) == 141
  })
}

fn cost_rows(report: Str) -> List<Text> { rows_under(report, "Cost to the academy") }

test "an appeal's own payments don't change its report" with scenarios {
  with_tool(() => {
    expect sample(four_payments).text() != sample().text()
    for command in ["revise", "revise --json", "standings"] {
      expect run("{command}", sample(four_payments)) == run_command("{command} case.json")
    }
  })
}

test "a later appeal starts from what poets really hold" with scenarios {
  expected = """
    Appeal 2, with anything still outstanding from earlier appeals.

    Placings
      Round  Place             Score     Poet
      Final  joint 1st -> 1st  96        Mariam
      Final  joint 1st -> 2nd  96 -> 90  Khalid

    Top-ups
      Round       Paid        Due       Pay  Poet
      Heat    4,000.00   6,000.00  2,000.00  Khalid
      Heat        0.00   4,000.00  4,000.00  Shamma
      Final  45,000.00  50,000.00  5,000.00  Khalid

    Compensation for missed rounds
      Round  Paid        Due        Pay  Poet
      Final  0.00  15,000.00  15,000.00  Shamma

    Repayments
      Round       Paid   Due      Repay  Poet
      Final  50,000.00  0.00  35,000.00  Rashid

    Certificates
      Round  Withdraw   Issue  Poet
      Final  joint 1st  1st    Mariam
      Final  joint 1st  2nd    Khalid

    Cost to the academy
      Item                    AED
      Top-ups           11,000.00
      Compensation      15,000.00
      Certificates         300.00
      Repayments       -35,000.00
      Brought forward  -16,000.00
      Total            -24,700.00

    """
  file = sample(four_payments).with_appeal([khalid_back])
  with_tool(() => {
    expect run("revise", file) == CommandResult { stdout: expected }
    changes = json.parse(run("revise --json", file).stdout)
    expect changes.at("cost").at("brought_forward").json() == "16000.00"
  })
}

test "after an appeal with a list of payments, one without it has had none" with scenarios {
  file = sample(four_payments).with_appeal([khalid_back]).with_appeal([noura_up])
  with_tool(() => {
    report = run("revise", file).stdout
    expect report.starts_with("Appeal 3, with anything still outstanding")
    expect rows_under(report, "Should have advanced") == ["Final Noura"]
    expect rows_under(report, "No longer qualified") == ["Final Shamma"]
    expect rows_under(report, "Top-ups") == [
      "Heat 4,000.00 6,000.00 2,000.00 Khalid",
      "Heat 0.00 4,000.00 4,000.00 Noura",
      "Final 45,000.00 50,000.00 5,000.00 Khalid",
    ]
    expect rows_under(report, "Compensation for missed rounds")
      == ["Final 0.00 15,000.00 15,000.00 Noura"]
    expect rows_under(report, "Protected by the policy").is_empty()
    expect cost_rows(report)[4..] == ["Brought forward 9,000.00", "Total 150.00"]
  })
}

const bad_payments: List<(Transaction, Text)> = [
  (
    paid("Final", "Khalid", 30_000.01),
    "30,000.01 is too much, as 30,000.00 is outstanding to pay to 'Khalid' for 'Final'",
  ),
  (
    collected("Final", "Rashid", 35_000.01),
    "35,000.01 is too much, as 35,000.00 is outstanding to collect from 'Rashid' for 'Final'",
  ),
  (
    collected("Final", "Mariam", 1),
    "1.00 is too much, as 0.00 is outstanding to collect from 'Mariam' for 'Final'",
  ),
  (
    written_off("Final", "Mariam", 1),
    "1.00 is too much, as 0.00 is outstanding to collect from 'Mariam' for 'Final'",
  ),
  (
    paid("Heat", "Rashid", 1),
    "1.00 is too much, as 0.00 is outstanding to pay to 'Rashid' for 'Heat'",
  ),
  (
    paid("Heat", "Khalid", 2_000_000_000),
    "2,000,000,000.00 is too much, as 2,000.00 is outstanding to pay to 'Khalid' for 'Heat'",
  ),
  (paid("Final", "Khalid", 0), "the amount is 0.00, but must be above zero"),
  (paid("Final", "Khalid", -5), "the amount is -5.00, but must be above zero"),
  (paid("Semi", "Khalid", 1), "there's no round named 'Semi'"),
  (paid("Final", "Nora", 1), "'Nora' didn't enter any round"),
  (settled("Nora"), "'Nora' didn't enter any round"),
  (settled(""), "'' didn't enter any round"),
]

test "every command refuses a bad payment, and says which it is" with scenarios {
  (fifth, message) = each(bad_payments)
  file = sample(four_payments + [fifth])
  with_tool(() => expect_all_to_refuse(file, "appeal 1, payment 5: {message}"))
}

test "a slip in a settlement's fields doesn't settle more than was meant" with scenarios {
  slip = each(`"poets": "Khalid"`, `"poet": "Khalid", "round": "Heat"`)
  file = sample([settled()]).text().replace(`"settled"`, `"settled", ` + slip)
  with_tool(() => {
    outcome = run("revise", file)
    expect outcome.exit_code == 1 and outcome.stderr.contains("isn't allowed here")
  })
}

test "the policy protects only what was really paid" with scenarios {
  with_tool(() => {
    unpaid = run("revise", there_and_back([])).stdout
    expect not unpaid.contains("Keeps") and not unpaid.contains("Pay")
    expect cost_rows(unpaid)[4..] == ["Brought forward -500.00", "Total -500.00"]

    file = there_and_back([paid("Final", "Rashid", 200)])
    part_paid = run("revise", file).stdout
    expect rows_under(part_paid, "Protected by the policy") == ["Final 700.00 500.00 200.00 Rashid"]
    expect cost_rows(part_paid)[4..] == ["Brought forward -300.00", "Total -300.00"]
  })
}

test "an appeal before the first list of payments is taken as settled" with scenarios {
  last_payments: List<Transaction>? = each(none, [])
  with_tool(() => {
    report = run("revise", there_and_back(none, last_payments)).stdout
    expect report.starts_with("Appeal 2 only.")
    expect rows_under(report, "Protected by the policy") == ["Final 1,000.00 500.00 500.00 Rashid"]
    expect cost_rows(report)[4..] == ["Total 0.00"]
  })
}

test "a write-off stays forgiven, even once the poet is at fault" with scenarios {
  with_tool(() => {
    second = run("revise", forgiving_final(appeals: 2)).stdout
    expect rows_under(second, "Repayments") == ["Final 1,000.00 750.00 150.00 Rashid"]
    expect cost_rows(second)[4..] == ["Brought forward 0.00", "Total -150.00"]

    third = run("revise", forgiving_final(appeals: 3)).stdout
    expect rows_under(third, "Repayments") == ["Final 900.00 0.00 600.00 Mariam"]
    expect cost_rows(third)[4..] == ["Brought forward 150.00", "Total -450.00"]
  })
}

test "statement lists each poet whose money has changed, and the academy's totals" with scenarios {
  with_tool(() => {
    expect run_command("statement case.json") == CommandResult { stdout: sample_statement }
  })
}

fn statement_of(file: Case) -> Text { run("statement", file).stdout }

fn totals_of(file: Case) -> List<Text> { rows_under(statement_of(file), "The academy's totals") }

test "the totals count what has been recorded, and settling a poet again changes nothing"
    with scenarios {
  file = sample(each(four_payments, four_payments + [four_payments[0]]))
  with_tool(() => {
    expect totals_of(file) == [
      "Paid 24,000.00",
      "Collected 10,000.00",
      "Written off 15,000.00",
      "To pay 51,000.00",
      "To collect 35,000.00",
      "Certificates 750.00",
      "Spent so far 14,750.00",
      "Cost once settled 30,750.00",
    ]
    expect statement_of(file) == statement_of(sample(four_payments))
  })
}

test "the statement follows later appeals, and drops a poet whose money has lapsed" with scenarios {
  with_tool(() => {
    second = sample(four_payments).with_appeal([khalid_back])
    expect rows_under(statement_of(second), "Khalid")[1]
      == "Final 25,000.00 20,000.00 0.00 45,000.00 50,000.00 0.00 0.00 5,000.00 0.00"
    expect totals_of(second).last() == "Cost once settled 6,050.00"

    third = second.with_appeal([noura_up])
    expect not statement_of(third).contains("Shamma")
    expect rows_under(statement_of(third), "Noura").last() == "Total 19,000.00 0.00"
    expect totals_of(third).last() == "Cost once settled 6,200.00"
  })
}

test "the statement lists nobody if nothing has changed, or there are no appeals" with scenarios {
  file = each(there_and_back([]), small_final(:keep))
  with_tool(() => {
    expect statement_of(file).starts_with("The academy's totals\n")
    expect totals_of(file).size == 8 and totals_of(file).all(row => row.ends_with(" 0.00"))
  })
}

test "the statement shows what's now forgiven, and not all that was written off" with scenarios {
  with_tool(() => {
    rows = [1, 2, 3].map(appeals => rows_under(statement_of(forgiving_final(appeals)), "Mariam")[0])
    expect rows == [
      "Final 1,000.00 0.00 100.00 900.00 500.00 100.00 300.00 0.00 0.00",
      "Final 1,000.00 0.00 100.00 900.00 750.00 100.00 50.00 0.00 0.00",
      "Final 1,000.00 0.00 100.00 900.00 0.00 0.00 300.00 0.00 600.00",
    ]
    expect rows_under(statement_of(forgiving_final(appeals: 3)), "Rashid")[1] == "Total 0.00 0.00"
  })
}

test "a poet's own statement has no other poet and no totals" with scenarios {
  noura = """
    Noura
      Round  First won  Paid  Collected  Holds  Due  Protected  Written off  To pay  To collect
      Total                                                                    0.00        0.00

    Amounts are in dirhams. "To pay" is what we owe you, and "To collect" is what you owe us.

    """
  with_tool(() => {
    expect run_command("statement case.json --poet Noura") == CommandResult { stdout: noura }
    expect run_command("statement case.json --poet Mariam").stdout
      == "{sample_statement.split_text("\n\n").list()[1]}\n\n{noura.lines()[4]}\n"
    expect run_command("statement case.json --poet Nora {each("", "--json")}")
      == CommandResult { exit_code: 1, stderr: "reaward: 'Nora' didn't enter any round\n" }
    expect run_command("revise case.json --poet Noura").exit_code == 2
  })
}

test "a statement can be printed as JSON" with scenarios {
  shamma = `{"poet":"Shamma","rounds":[`
    + `{"round":"Heat","first_won":0.00,"paid":0.00,"collected":0.00,"holds":0.00,"due":4000.00,`
    + `"protected":0.00,"written_off":0.00,"to_pay":4000.00,"to_collect":0.00},`
    + `{"round":"Final","first_won":0.00,"paid":0.00,"collected":0.00,"holds":0.00,"due":15000.00,`
    + `"protected":0.00,"written_off":0.00,"to_pay":15000.00,"to_collect":0.00}`
    + `],"to_pay":19000.00,"to_collect":0.00}`
  totals = `{"paid":0.00,"collected":0.00,"written_off":0.00,"to_pay":75000.00,`
    + `"to_collect":60000.00,"certificates":750.00,"spent_so_far":750.00,`
    + `"cost_once_settled":15750.00}`
  with_tool(() => {
    whole = json.parse(run_command("statement case.json --json").stdout)
    expect whole.at("poets").item(3).json() == shamma and whole.at("totals").json() == totals
    expect json.parse(run_command("statement case.json --poet Shamma --json").stdout).json()
      == shamma
  })
}

const khalid_returned: List<Transaction> = [settled(), returned("Final", "Khalid", 50_000)]

test "a returned transfer comes off what was paid, and is to pay again" with scenarios {
  file = sample(khalid_returned)
  with_tool(() => {
    expect rows_under(statement_of(file), "Khalid") == [
      "Heat 4,000.00 2,000.00 0.00 6,000.00 6,000.00 0.00 0.00 0.00 0.00",
      "Final 25,000.00 0.00 0.00 25,000.00 75,000.00 0.00 0.00 50,000.00 0.00",
      "Total 50,000.00 0.00",
    ]
    expect totals_of(file) == [
      "Paid 25,000.00",
      "Collected 60,000.00",
      "Written off 0.00",
      "To pay 50,000.00",
      "To collect 0.00",
      "Certificates 750.00",
      "Spent so far -34,250.00",
      "Cost once settled 15,750.00",
    ]
    for command in ["revise", "revise --json", "standings"] {
      expect run("{command}", file) == run_command("{command} case.json")
    }
  })
}

test "a returned transfer that's paid again counts once" with scenarios {
  file = sample(khalid_returned + [settled("Khalid")])
  with_tool(() => {
    expect statement_of(file) == statement_of(sample([khalid_returned[0]]))
    for row in ["Paid 75,000.00", "To pay 0.00", "Spent so far 15,750.00"] {
      expect totals_of(file).has(row)
    }
  })
}

test "a return needn't match any one transfer" with scenarios {
  payments: List<Transaction> = [
    paid("Final", "Shamma", 10_000),
    paid("Final", "Shamma", 5000),
    returned("Final", "Shamma", 12_000.50),
  ]
  the_rest = returned("Final", "Shamma", 2999.50)
  with_tool(() => {
    expect rows_under(statement_of(sample(payments)), "Shamma")[1]
      == "Final 0.00 2,999.50 0.00 2,999.50 15,000.00 0.00 0.00 12,000.50 0.00"
    expect statement_of(sample(payments + [the_rest])) == sample_statement
  })
}

const bad_returns: List<(Transaction, Text)> = [
  (
    returned("Heat", "Khalid", 2000.01),
    "2,000.01 is too much, as 2,000.00 is recorded as paid to 'Khalid' for 'Heat'"
      + " and not yet returned",
  ),
  (
    returned("Final", "Khalid", 0.01),
    "0.01 is too much, as 0.00 is recorded as paid to 'Khalid' for 'Final'"
      + " and not yet returned",
  ),
  (
    returned("Final", "Mariam", 1),
    "1.00 is too much, as 0.00 is recorded as paid to 'Mariam' for 'Final'"
      + " and not yet returned",
  ),
  (returned("Heat", "Khalid", 0), "the amount is 0.00, but must be above zero"),
  (returned("Heat", "Khalid", -1), "the amount is -1.00, but must be above zero"),
  (returned("Heat", "Nora", 1), "'Nora' didn't enter any round"),
  (returned("Semi", "Khalid", 1), "there's no round named 'Semi'"),
]

test "every command refuses a bad return, and says which it is" with scenarios {
  (third, message) = each(bad_returns)
  file = sample(khalid_returned + [third])
  with_tool(() => expect_all_to_refuse(file, "appeal 1, payment 3: {message}"))
}

test "the library refuses a bad return, and changes nothing" {
  (third, message) = each(bad_returns)
  var (awards, _) = hear(sample(khalid_returned).text())
  before = awards.statement()
  expect awards.record(third) fails Problem(problem) and problem.text() == message
  expect awards.statement() == before
}

// Shamma's compensation comes back under a second appeal.
fn shamma_returned(first: Case) -> Case {
  first.with_appeal([corrected("Heat", "Noura", 80)], [returned("Final", "Shamma", 15_000)])
}

test "compensation can come back under a later appeal, but only if it was recorded" with scenarios {
  listed = shamma_returned(sample([settled()]))
  assumed = shamma_returned(sample())
  third = corrected("Heat", "Noura", 81)
  with_tool(() => {
    totals = totals_of(listed)
    expect totals.has("Paid 60,000.00") and totals.has("To pay 15,000.00")

    report = run("revise", listed.with_appeal([third])).stdout
    expect rows_under(report, "Compensation for missed rounds")
      == ["Final 0.00 15,000.00 15,000.00 Shamma"]
    expect not report.contains("Should have advanced")
    expect cost_rows(report)[4..] == ["Brought forward -15,000.00", "Total 0.00"]

    expect_all_to_refuse(
      each(assumed, assumed.with_appeal([third])),
      "appeal 2, payment 1: 15,000.00 is too much, as 0.00 is recorded as paid to 'Shamma' for"
        + " 'Final' and not yet returned. {give_lists}",
    )
  })
}

test "a transfer that comes back once it's no longer due is neither protected nor paid again"
    with scenarios {
  file = there_and_back([settled()], [returned("Final", "Rashid", 300)])
  with_tool(() => {
    expect rows_under(statement_of(file), "Rashid")[0]
      == "Final 500.00 200.00 0.00 700.00 500.00 200.00 0.00 0.00 0.00"
    expect totals_of(file).last() == "Cost once settled 200.00"
  })
}

const give_lists: Str = "Money that was only taken as settled can't be returned, so give the appeals their lists of payments"

// Noura passes Shamma in the heat, these payments follow, and a third appeal moves no money.
fn noura_passes_shamma(first: Case, payments: List<Transaction>) -> Case {
  first.with_appeal([noura_up], payments).with_appeal([corrected("Heat", "Shamma", 83)])
}

test "a return of money that was only taken as settled is refused" with scenarios {
  file = noura_passes_shamma(sample(), [returned("Heat", "Khalid", 2000)])
  with_tool(
    () => expect_all_to_refuse(
      file,
      "appeal 2, payment 1: 2,000.00 is too much, as 0.00 is recorded as paid to 'Khalid' for 'Heat'"
        + " and not yet returned. {give_lists}",
    )
  )
}

test "the library refuses that return too, so the next appeal pays nobody twice" {
  var (awards, _) = hear(sample().with_appeal([noura_up]).text())
  expect awards.record(returned("Heat", "Khalid", 2000)) fails Problem(problem)
    and problem.text().ends_with(give_lists)
  changes = awards.revise([corrected("Heat", "Shamma", 83)])
  expect changes.top_ups.is_empty() and changes.compensation.is_empty()
}

test "a return can't make the academy owe a repayment that nobody recorded" with scenarios {
  file = sample()
    .with_appeal([disqualified("Khalid", at_fault: true)])
    .with_appeal([], [returned("Final", "Khalid", 50_000)])
  with_tool(
    () => expect_all_to_refuse(
      file,
      "appeal 3, payment 1: 50,000.00 is too much, as 0.00 is recorded as paid to 'Khalid' for"
        + " 'Final' and not yet returned. {give_lists}",
    )
  )
}

test "once the appeals have their lists, only the returned money is to pay" with scenarios {
  listed = sample([settled()])
  file = noura_passes_shamma(listed, [settled(), returned("Heat", "Khalid", 2000)])
  with_tool(() => {
    report = run("revise", file).stdout
    expect rows_under(report, "Top-ups") == ["Heat 4,000.00 6,000.00 2,000.00 Khalid"]
    expect rows_under(report, "Compensation for missed rounds").is_empty()
    expect rows_under(report, "Repayments").is_empty()
    expect cost_rows(report)[4..] == ["Brought forward -2,000.00", "Total 0.00"]
    expect statement_of(file).starts_with("Rashid\n")

    expect_all_to_refuse(
      noura_passes_shamma(listed, [settled(), returned("Heat", "Khalid", 2000.01)]),
      "appeal 2, payment 2: 2,000.01 is too much, as 2,000.00 is recorded as paid to 'Khalid' for"
        + " 'Heat' and not yet returned",
    )
  })
}

// Khalid is paid 10,000 on top of the 50,000 that's taken as settled, and these payments follow.
fn khalid_wins(payments: List<Transaction>) -> Case {
  rulings = [disqualified("Mariam", at_fault: true)]
  sample().with_appeal(rulings, [paid("Final", "Khalid", 10_000)] + payments)
}

test "only the recorded part of what a poet has been paid can be returned" with scenarios {
  with_tool(() => {
    expect rows_under(statement_of(khalid_wins([])), "Khalid")[1]
      == "Final 25,000.00 60,000.00 0.00 85,000.00 100,000.00 0.00 0.00 15,000.00 0.00"
    expect rows_under(statement_of(khalid_wins([returned("Final", "Khalid", 10_000)])), "Khalid")[1]
      == "Final 25,000.00 50,000.00 0.00 75,000.00 100,000.00 0.00 0.00 25,000.00 0.00"
    expect_all_to_refuse(
      khalid_wins([returned("Final", "Khalid", 10_000.01)]),
      "appeal 2, payment 2: 10,000.01 is too much, as 10,000.00 is recorded as paid to 'Khalid' for"
        + " 'Final' and not yet returned. {give_lists}",
    )
  })
}

// Adds appeals that each raise Noura's score by one, too little to move her.
fn noura_creeps_up(take file: Case, appeals: Size, payments: List<Transaction>? = none) -> Case {
  for at in 0..appeals {
    file = file.with_appeal([corrected("Heat", "Noura", Score(80 + at))], payments)
  }

  file
}

test "a statement begins by saying which appeals' payments are assumed" with scenarios {
  (added, payments, which): (Size, List<Transaction>?, Str) = each(
    (1, none, "appeal 1"),
    (1, [], "appeal 1"),
    (2, none, "appeals 1 to 2"),
    (3, none, "appeals 1 to 3"),
  )
  assumed = noura_creeps_up(sample(), added, payments)
  recorded = noura_creeps_up(sample([settled()]), added, payments)
  with_tool(() => {
    for command in ["statement", "statement --poet Rashid", "statement --poet Noura"] {
      plain = run("{command}", recorded).stdout
      expect run("{command}", assumed)
        == CommandResult { stdout: "Payments for {which} are assumed, not recorded.\n\n{plain}" }
      expect run("{command} --json", assumed) == run("{command} --json", recorded)
    }
  })
}

test "a statement has no such line if no appeal is taken as settled" with scenarios {
  file = each(sample(), noura_creeps_up(sample(payments: []), 3))
  with_tool(() => {
    expect statement_of(file) == sample_statement
    expect run("statement --poet Rashid", file).stdout.starts_with("Rashid\n")
  })
}

test "every statement shows only recorded payments, apart from the appeals that it names"
    with scenarios {
  var rng = random.new(each(0..100))
  (awards, _) = random_competition(edit rng)
  poet = (rng.choice(awards.competition.poets().keys()) else return)
  count = rng.below(6)
  assumed = rng.below(max(count, 1))

  // The second file has the payments that the first leaves to be assumed, and no others.
  var written = Case { competition: awards.competition, policy: awards.policy }
  var spelled_out = copy written
  for at in 0..count {
    rulings = random_rulings(edit rng, awards.competition)
    may_lack_list = at > assumed or at == count - 1
    if at < assumed {
      written = written.with_appeal(rulings)
      spelled_out = spelled_out.with_appeal(rulings, [settled()])
    } else if may_lack_list and rng.below(2) == 0 {
      written = written.with_appeal(rulings)
      spelled_out = spelled_out.with_appeal(rulings, [])
    } else {
      payments: List<Transaction> = if rng.below(2) == 0 { [] } else { [settled(poet)] }
      written = written.with_appeal(rulings, payments)
      spelled_out = spelled_out.with_appeal(rulings, payments)
    }
  }

  which = if assumed == 1 { "appeal 1" } else { "appeals 1 to {assumed}" }
  warning = if assumed == 0 { "" } else { "Payments for {which} are assumed, not recorded.\n\n" }
  with_tool(() => {
    for command in ["statement", "statement --poet {poet}"] {
      recorded = run(command, spelled_out).stdout
      expect not recorded.contains("assumed")
      expect run(command, written) == CommandResult { stdout: warning + recorded }
    }
  })
}

// Each round has one prize of 1,000 and one entrant, and Rashid is disqualified. The names are
// written as in JSON, and go into the text because a Case can't hold a blank one.
fn two_rounds(second_round: Str, second_poet: Str) -> Text {
  case_of([open_round("A", [1000], "Rashid 9"), open_round("ROUND", [1000], "POET 9")])
    .with_appeal([disqualified("Rashid", at_fault: true)])
    .text()
    .replace("ROUND", second_round)
    .replace("POET", second_poet)
}

test "a control character doesn't make a second poet or round, or a name" with scenarios {
  advice = "look like one poet, so spell them alike or tell them apart"
  with_tool(() => {
    expect_all_to_refuse(two_rounds("B", `Rashid\u007f`), `'Rashid' and 'Rashid\x7f' ` + advice)
    expect_all_to_refuse(two_rounds("B", `Ra\u0001shid`), `'Rashid' and 'Ra\x01shid' ` + advice)
    expect_all_to_refuse(two_rounds("B", `Rashid\u009d`), `'Rashid' and 'Rashid\xc2\x9d' ` + advice)
    expect_all_to_refuse(two_rounds(`A\u007f`, "Rashid"), `there are two rounds named 'A\x7f'`)
    expect_all_to_refuse(
      two_rounds("B", `\u001f`),
      `"competition.rounds[1].entries[0].poet": can't be blank`,
    )
    expect_all_to_refuse(
      two_rounds(`\u001f`, "Rashid"),
      `"competition.rounds[1].name": can't be blank`,
    )
  })
}

const hamad: Str = "\u{202b}حمد\u{202c}"

const maryam: Str = "مريم\u{200f}"

// A final whose two poets' names were pasted in with direction marks.
fn pasted_final() -> Case {
  case_of([open_round("Final", [1000, 500], "{hamad} 9, {maryam} 8")])
}

test "a name is printed without its direction marks, but JSON keeps them" with scenarios {
  with_tool(() => {
    expect rows_under(run("standings", pasted_final()).stdout, "Final")
      == ["1st 9 1,000.00 حمد", "2nd 8 500.00 مريم"]
    written = json.parse(run("standings --json", pasted_final()).stdout)
    expect written.root().item(0).at("standings").item(0).at("poet").json() == json.encode(hamad)
  })
}

test "--poet takes a name with or without its direction marks" with scenarios {
  (exact, printed) = each((hamad, "حمد"), (maryam, "مريم"))
  name = each(exact, printed, "\u{200e}{printed}")
  with_tool(() => {
    expect run("statement --poet {name}", pasted_final()).stdout.starts_with("{printed}\n")
    own = run("statement --poet {name} --json", pasted_final()).stdout
    expect json.parse(own).at("poet").json() == json.encode(exact)
  })
}

test "a ruling needs a name's direction marks, and the refusal spells them out" with scenarios {
  with_tool(() => {
    expect_all_to_refuse(
      pasted_final().with_appeal([disqualified("مريم", at_fault: true)]),
      `appeal 1: 'مريم' didn't enter any round. Did you mean 'مريم\u200f'?`,
    )

    report = run("revise", pasted_final().with_appeal([disqualified(maryam, true)])).stdout
    expect rows_under(report, "Repayments") == ["Final 500.00 0.00 500.00 مريم"]
  })
}

const direction_marks: Str =
  "\u{61c}\u{200e}\u{200f}\u{202a}\u{202b}\u{202c}\u{202d}\u{202e}\u{2066}\u{2067}\u{2068}\u{2069}"

// Puts one or more of the extra characters anywhere in a name.
fn sprinkled(edit rng: Rng, name: Str, extras: Str) -> Text {
  var chars = name.char_list()
  for _ in 0..1 + rng.below(3) {
    extra = rng.choice(extras.char_list()) else panic("there are some")
    chars.insert(rng.below(chars.size + 1), extra)
  }

  chars.map(c => "{c}").join("")
}

test "direction marks in names change nothing that's printed" with scenarios {
  var rng = random.new(each(0..25))
  (heat, final, poet) = each(("Heat", "Final", "Khalid"), ("التصفيات", "النهائي", "خالد"))
  var plain = Text(sample_text), marked = Text(sample_text)
  for (original, name) in [("Heat", heat), ("Final", final), ("Khalid", poet)] {
    plain = plain.replace(original, name)
    marked = marked.replace(original, sprinkled(edit rng, name, direction_marks))
  }

  with_tool(() => {
    for command in ["revise", "standings", "statement", "statement --poet {poet}"] {
      expect run(command, marked) == CommandResult { stdout: run(command, plain).stdout }
    }
  })
}

// Appeals that follow the sample's, with each way to name a poet and a round.
fn appeals_that_name(round: Str, poet: Str) -> List<Appeal> {
  [
    Appeal { rulings: [corrected(round, poet, 1)] },
    Appeal { rulings: [ineligible(round, poet, at_fault: true)] },
    Appeal { rulings: [disqualified(poet, at_fault: true)] },
    Appeal { rulings: [], payments: [paid(round, poet, 1)] },
    Appeal { rulings: [], payments: [settled(poet)] },
    Appeal { rulings: [], payments: [settled(), returned(round, poet, 1)] },
    Appeal { rulings: [disqualified(poet, true)], payments: [collected(round, poet, 1)] },
    Appeal { rulings: [disqualified(poet, true)], payments: [written_off(round, poet, 1)] },
  ]
}

test "a name that's refused for what can't be seen is given as it has to be typed" with scenarios {
  var rng = random.new(each(0..20))
  name = each("Khalid", "Final")
  unseen = "{direction_marks}\u{0}\u{1b}\u{7f}\u{9d}\u{ad}\u{200b}\u{feff}\u{1d173}\u{e0100}"
  exact =
    sprinkled(edit rng, name, unseen) + "{rng.choice(["", "\t", "\u{a0}", "\u{2028}"]) else ""}"
  start =
    json.decode<Case>(sample(payments: []).text().replace(json.encode(name), json.encode(exact)))
  with_tool(() => {
    for misspelled in appeals_that_name("Final", "Khalid") {
      if not json.encode(misspelled).contains(name) { continue }
      refusal = run("revise", start.with_appeal(misspelled.rulings, misspelled.payments))
      expect refusal.exit_code == 1 and refusal.stderr.is_ascii()
      (_, some(typed)) = refusal.stderr.trim_suffix("'?\n").cut_text("Did you mean '")
        else panic("it gives no spelling: {refusal.stderr}")
      retyped = json.decode_strict<Appeal>(json.encode(misspelled).replace(name, typed))
      expect run("revise", start.with_appeal(retyped.rulings, retyped.payments)).exit_code == 0
    }
  })
}

test "--poet overlooks only direction marks, and offers any other spelling" with scenarios {
  with_tool(() => {
    expect run("statement --poet مريـم", pasted_final()) == CommandResult {
      exit_code: 1,
      stderr: `reaward: 'مريـم' didn't enter any round. Did you mean 'مريم\u200f'?` + "\n",
    }
  })
}

test "each semifinal that a poet makes the cut for compensates them, unless it's set to nothing"
    with scenarios {
  (second_compensation, total): (Amount, Str) = each((5000, "10,000.00"), (0, "5,000.00"))
  var rounds: List<Round> = [
    open_round("Heat", [], "A 9, B 8, C 7, D 6, E 5"),
    open_round("First", [], "A 9, C 8"),
    open_round("Second", [], "B 9, D 8"),
  ]
  top_four = Qualifying {
    from: [Source { round: "Heat", places: 4 }],
    tie_at_cut: :all_advance,
    compensation: 5000,
  }

  rounds[1].qualifying = top_four
  rounds[2].qualifying = Qualifying { ..top_four, compensation: second_compensation }

  file = case_of(rounds).with_appeal([corrected("Heat", "E", 6.5)])
  with_tool(() => {
    report = run("revise", file).stdout
    expect rows_under(report, "Should have advanced") == ["First E", "Second E"]
    expect cost_rows(report)[1] == "Compensation {total}"
  })
}
