// What `statement` prints, including its line about assumed payments.
import json
import random
import server/scenarios { CommandResult, run_command }
import ../cases {
  Case, case_of, forgiving_final, four_payments, khalid_back, noura_up, sample, sample_statement,
  small_final, there_and_back,
}
import ../generated { random_competition, random_rulings }
import ../main { run, statement_of, totals_of, with_tool }
import ../ranking { Score }
import ../samples { corrected, open_round, rows_under, settled }
import ../transactions { Transaction }

test "statement lists each poet whose money has changed, and the academy's totals" with scenarios {
  with_tool(() => {
    expect run_command("statement case.json") == CommandResult { stdout: sample_statement }
  })
}

test "the totals count what has been recorded, and settling a poet again changes nothing"
    with scenarios {
  file = sample(each(four_payments, four_payments + [four_payments[0]]))
  with_tool(() => {
    expect totals_of(file) == [
      "Paid 24,000.00",
      "Collected 10,000.00",
      "Written off 15,000.00",
      "To pay 51,000.00",
      "To collect 35,000.00",
      "Certificates 750.00",
      "Spent so far 14,750.00",
      "Cost once settled 30,750.00",
    ]
    expect statement_of(file) == statement_of(sample(four_payments))
  })
}

test "the statement follows later appeals, and drops a poet whose money has lapsed" with scenarios {
  with_tool(() => {
    second = sample(four_payments).with_appeal([khalid_back])
    expect rows_under(statement_of(second), "Khalid")[1]
      == "Final 25,000.00 20,000.00 0.00 45,000.00 50,000.00 0.00 0.00 5,000.00 0.00"
    expect totals_of(second).last() == "Cost once settled 6,050.00"

    third = second.with_appeal([noura_up])
    expect not statement_of(third).contains("Shamma")
    expect rows_under(statement_of(third), "Noura").last() == "Total 19,000.00 0.00"
    expect totals_of(third).last() == "Cost once settled 6,200.00"
  })
}

test "the statement lists nobody if nothing has changed, or there are no appeals" with scenarios {
  file = each(there_and_back([]), small_final(:keep))
  with_tool(() => {
    expect statement_of(file).starts_with("The academy's totals\n")
    expect totals_of(file).size == 8 and totals_of(file).all(row => row.ends_with(" 0.00"))
  })
}

test "the statement shows what's now forgiven, and not all that was written off" with scenarios {
  with_tool(() => {
    rows = [1, 2, 3].map(appeals => rows_under(statement_of(forgiving_final(appeals)), "Mariam")[0])
    expect rows == [
      "Final 1,000.00 0.00 100.00 900.00 500.00 100.00 300.00 0.00 0.00",
      "Final 1,000.00 0.00 100.00 900.00 750.00 100.00 50.00 0.00 0.00",
      "Final 1,000.00 0.00 100.00 900.00 0.00 0.00 300.00 0.00 600.00",
    ]
    expect rows_under(statement_of(forgiving_final(appeals: 3)), "Rashid")[1] == "Total 0.00 0.00"
  })
}

test "a limit on what's kept goes by what the poet holds now, and not what they first won"
    with scenarios {
  records =
    case_of([open_round("Final", [1000, 500], "Mariam 9, Rashid 8, Khalid 7")], :keep_up_to(100))
  to_third = corrected("Final", "Mariam", 6)
  to_second = corrected("Final", "Mariam", 7.5)
  with_tool(() => {
    in_two_appeals = statement_of(records.with_appeal([to_third]).with_appeal([to_second]))
    expect rows_under(in_two_appeals, "Mariam")[0]
      == "Final 1,000.00 0.00 900.00 100.00 500.00 0.00 0.00 400.00 0.00"

    in_one_appeal = statement_of(records.with_appeal([to_second]))
    expect rows_under(in_one_appeal, "Mariam")[0]
      == "Final 1,000.00 0.00 0.00 1,000.00 500.00 100.00 0.00 0.00 400.00"
  })
}

test "a poet's own statement has no other poet and no totals" with scenarios {
  noura = """
    Noura
      Round  First won  Paid  Collected  Holds  Due  Protected  Written off  To pay  To collect
      Total                                                                    0.00        0.00

    Amounts are in dirhams. "To pay" is what we owe you, and "To collect" is what you owe us.

    """
  with_tool(() => {
    expect run_command("statement case.json --poet Noura") == CommandResult { stdout: noura }
    expect run_command("statement case.json --poet Mariam").stdout
      == "{sample_statement.split_text("\n\n").list()[1]}\n\n{noura.lines()[4]}\n"
    expect run_command("statement case.json --poet Nora {each("", "--json")}")
      == CommandResult { exit_code: 1, stderr: "reaward: 'Nora' didn't enter any round\n" }
    expect run_command("revise case.json --poet Noura").exit_code == 2
  })
}

test "a statement can be printed as JSON" with scenarios {
  shamma = `{"poet":"Shamma","rounds":[`
    + `{"round":"Heat","first_won":0.00,"paid":0.00,"collected":0.00,"holds":0.00,"due":4000.00,`
    + `"protected":0.00,"written_off":0.00,"to_pay":4000.00,"to_collect":0.00},`
    + `{"round":"Final","first_won":0.00,"paid":0.00,"collected":0.00,"holds":0.00,"due":15000.00,`
    + `"protected":0.00,"written_off":0.00,"to_pay":15000.00,"to_collect":0.00}`
    + `],"to_pay":19000.00,"to_collect":0.00}`
  totals = `{"paid":0.00,"collected":0.00,"written_off":0.00,"to_pay":75000.00,`
    + `"to_collect":60000.00,"certificates":750.00,"spent_so_far":750.00,`
    + `"cost_once_settled":15750.00}`
  with_tool(() => {
    whole = json.parse(run_command("statement case.json --json").stdout)
    expect whole.at("poets").item(3).json() == shamma and whole.at("totals").json() == totals
    expect json.parse(run_command("statement case.json --poet Shamma --json").stdout).json()
      == shamma
  })
}

// Adds appeals that each raise Noura's score by one, too little to move her.
fn noura_creeps_up(take file: Case, appeals: Size, payments: List<Transaction>? = none) -> Case {
  for at in 0..appeals {
    file = file.with_appeal([corrected("Heat", "Noura", Score(80 + at))], payments)
  }

  file
}

test "a statement begins by saying which appeals' payments are assumed" with scenarios {
  (added, payments, which): (Size, List<Transaction>?, Str) = each(
    (1, none, "appeal 1"),
    (1, [], "appeal 1"),
    (2, none, "appeals 1 to 2"),
    (3, none, "appeals 1 to 3"),
  )
  assumed = noura_creeps_up(sample(), added, payments)
  recorded = noura_creeps_up(sample([settled()]), added, payments)
  with_tool(() => {
    for command in ["statement", "statement --poet Rashid", "statement --poet Noura"] {
      plain = run(command, recorded).stdout
      expect run(command, assumed)
        == CommandResult { stdout: "Payments for {which} are assumed, not recorded.\n\n{plain}" }
      expect run("{command} --json", assumed) == run("{command} --json", recorded)
    }
  })
}

test "a statement has no such line if no appeal is taken as settled" with scenarios {
  file = each(sample(), noura_creeps_up(sample(payments: []), 3))
  with_tool(() => {
    expect statement_of(file) == sample_statement
    expect run("statement --poet Rashid", file).stdout.starts_with("Rashid\n")
  })
}

test "a null for the payments, or for a settlement's poet, is the same as leaving it out"
    with scenarios {
  (payments, start) = each(
    ("null", "Payments for appeal 1 are assumed, not recorded.\n\nRashid\n"),
    (`[{"type": "settled", "poet": null}]`, "Rashid\n"),
  )
  file = small_final(:repay)
    .with_appeal([corrected("Final", "Rashid", 10)], payments: [])
    .with_appeal([])
    .text()
    .replace(`"payments":[]`, `"payments":` + payments)
  with_tool(() => {
    own = run("statement --poet Rashid", file).stdout
    expect own.starts_with(start)
    expect rows_under(own, "Rashid")[0]
      == "Final 500.00 500.00 0.00 1,000.00 1,000.00 0.00 0.00 0.00 0.00"
  })
}

test "every statement shows only recorded payments, apart from the appeals that it names"
    with scenarios {
  var rng = random.new(each(0..100))
  (awards, _) = random_competition(edit rng)
  poet = (rng.choice(awards.competition.poets().keys()) else return)
  count = rng.below(6)
  assumed = rng.below(max(count, 1))

  // The second file has the payments that the first leaves to be assumed, and no others.
  var written = Case { competition: awards.competition, policy: awards.policy }
  var spelled_out = copy written
  for at in 0..count {
    rulings = random_rulings(edit rng, awards.competition)
    may_lack_list = at > assumed or at == count - 1
    if at < assumed {
      written = written.with_appeal(rulings)
      spelled_out = spelled_out.with_appeal(rulings, [settled()])
    } else if may_lack_list and rng.below(2) == 0 {
      written = written.with_appeal(rulings)
      spelled_out = spelled_out.with_appeal(rulings, [])
    } else {
      payments: List<Transaction> = if rng.below(2) == 0 { [] } else { [settled(poet)] }
      written = written.with_appeal(rulings, payments)
      spelled_out = spelled_out.with_appeal(rulings, payments)
    }
  }

  which = if assumed == 1 { "appeal 1" } else { "appeals 1 to {assumed}" }
  warning = if assumed == 0 { "" } else { "Payments for {which} are assumed, not recorded.\n\n" }
  with_tool(() => {
    for command in ["statement", "statement --poet {poet}"] {
      recorded = run(command, spelled_out).stdout
      expect not recorded.contains("assumed")
      expect run(command, written) == CommandResult { stdout: warning + recorded }
    }
  })
}
