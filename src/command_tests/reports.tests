// What `revise` and `standings` print, for files with no payments.
import json
import server/scenarios { CommandResult, run_command }
import ../cases { Appeal, case_of, noura_up, sample, sample_report, sample_text }
import ../competition { Entry, Qualifying, Round, Source }
import ../main { cost_rows, run, with_tool }
import ../money { Amount }
import ../samples { corrected, disqualified, ineligible, open_round, rows_under }

const readme: Str = embed "../../README.md"
const readme_case: Str = embed "../../samples/final.json"

test "README.md shows its example's file and report as they are" with scenarios {
  with_tool(() => {
    expect readme.contains("```json\n{readme_case}```")
    expect readme.contains("```text\n{run("revise", readme_case).stdout}```")
  })
}

test "revise lists what the appeal changes" with scenarios {
  with_tool(() => {
    expect run_command("revise case.json") == CommandResult { stdout: sample_report }

    changes = json.parse(run_command("revise case.json --json").stdout)
    expect changes.at("cost").at("total").json() == "15750.00"
    expect changes.at("cost").at("brought_forward").json() == "0.00"
    expect changes.root().get("carries_forward") is none
    expect changes.at("compensation").item(0).json()
      == `{"round":"Final","poet":"Shamma","amount":15000.00,"paid":0.00,"due":15000.00}`
  })
}

test "revise takes earlier appeals as settled" with scenarios {
  file = sample().with_appeal([disqualified("Noura", at_fault: false)])
  expected = """
    Appeal 2 only. Earlier appeals are taken as paid, under the same policy.

    Placings
      Round  Place                Score  Poet
      Heat   4th -> disqualified  79     Noura

    Cost to the academy
      Item           AED
      Top-ups       0.00
      Compensation  0.00
      Certificates  0.00
      Repayments    0.00
      Total         0.00

    """
  with_tool(() => {
    expect run("revise", file) == CommandResult { stdout: expected }
  })
}

test "every appeal is heard in turn, and only the last is reported" with scenarios {
  // Khalid loses half of the final's pool but keeps the money, and is then found at fault.
  file = sample()
    .with_appeal([corrected("Final", "Khalid", 95)])
    .with_appeal([ineligible("Final", "Khalid", at_fault: true)])
  with_tool(() => {
    changes = json.parse(run("revise --json", file).stdout)
    expect changes.at("moves").item(0).at("before").at("score").json() == "95.0000"
    expect changes.at("repayments").json()
      == `[{"round":"Final","poet":"Khalid","amount":75000.00,"paid":75000.00,"due":0.00}]`
    expect changes.at("cost").at("total").json() == "-75000.00"
  })
}

test "the report says which appeal it covers once there are two" with scenarios {
  final = open_round("Final", [500, 500, 0], "Mariam 96, Rashid 93, Khalid 90")
  first = case_of([final], :repay).with_appeal([corrected("Final", "Khalid", 97)])
  second = first.with_appeal([corrected("Final", "Rashid", 96)])
  expected = """
    Appeal 2 only. Earlier appeals are taken as paid, under the same policy.

    Placings
      Round  Place             Score     Poet
      Final  2nd -> joint 2nd  96        Mariam
      Final  3rd -> joint 2nd  93 -> 96  Rashid

    Top-ups
      Round  Paid     Due     Pay  Poet
      Final  0.00  250.00  250.00  Rashid

    Repayments
      Round    Paid     Due   Repay  Poet
      Final  500.00  250.00  250.00  Mariam

    Certificates
      Round  Withdraw  Issue      Poet
      Final  2nd       joint 2nd  Mariam
      Final  3rd       joint 2nd  Rashid

    Cost to the academy
      Item              AED
      Top-ups        250.00
      Compensation     0.00
      Certificates     0.00
      Repayments    -250.00
      Total            0.00

    """
  with_tool(() => {
    expect run("revise", first).stdout.starts_with("Placings\n")
    expect run("revise", second) == CommandResult { stdout: expected }
  })
}

test "every appeal is counted, but not in JSON or the standings" with scenarios {
  added = each(1, 2, 11)
  var file = sample()
  for _ in 0..added { file.appeals.insert(0, Appeal { rulings: [] }) }
  line = "Appeal {added + 1} only. Earlier appeals are taken as paid, under the same policy."
  with_tool(() => {
    expect run("revise", file) == CommandResult { stdout: "{line}\n\n{sample_report}" }
    for command in ["revise --json", "standings", "standings --json"] {
      expect run(command, file)
        == CommandResult { stdout: run_command("{command} case.json").stdout }
    }
  })
}

test "each semifinal that a poet makes the cut for compensates them, unless it's set to nothing"
    with scenarios {
  (second_compensation, total): (Amount, Str) = each((5000, "10,000.00"), (0, "5,000.00"))
  var rounds: List<Round> = [
    open_round("Heat", [], "A 9, B 8, C 7, D 6, E 5"),
    open_round("First", [], "A 9, C 8"),
    open_round("Second", [], "B 9, D 8"),
  ]
  top_four = Qualifying {
    from: [Source { round: "Heat", places: 4 }],
    tie_at_cut: :all_advance,
    compensation: 5000,
  }

  rounds[1].qualifying = top_four
  rounds[2].qualifying = Qualifying { ..top_four, compensation: second_compensation }

  file = case_of(rounds).with_appeal([corrected("Heat", "E", 6.5)])
  with_tool(() => {
    report = run("revise", file).stdout
    expect rows_under(report, "Should have advanced") == ["First E", "Second E"]
    expect cost_rows(report)[1] == "Compensation {total}"
  })
}

test "a wild card can be listed as no longer qualified, though their result stands" with scenarios {
  var file = sample().with_appeal([noura_up])
  shamma = Entry { poet: "Shamma", score: 99, marks: Map.of_pairs([("metre", 9)]), wild_card: true }
  file.competition.rounds[1].entries.push(shamma)
  with_tool(() => {
    report = run("revise", file).stdout
    expect rows_under(report, "No longer qualified") == ["Final Shamma"]
    expect rows_under(report, "Should have advanced") == ["Final Noura"]
    expect cost_rows(report).last() == "Total 19,150.00"
    expect rows_under(run("standings", file).stdout, "Final")[0] == "1st 99 100,000.00 Shamma"
  })
}

test "standings lists every placing after the appeal" with scenarios {
  expected = """
    Heat
      Place       Score      Prize  Poet
      1st          91.5  10,000.00  Mariam
      2nd            88   6,000.00  Khalid
      3rd            84   4,000.00  Shamma
      4th            79       0.00  Noura
      ineligible     94       0.00  Rashid

    Final
      Place          Score      Prize  Poet
      joint 1st         96  75,000.00  Mariam
      joint 1st         96  75,000.00  Khalid
      not qualified     93       0.00  Rashid
      unawarded             25,000.00

    """
  with_tool(() => {
    expect run_command("standings case.json") == CommandResult { stdout: expected }
    expect run("standings", sample_text) == CommandResult { stdout: expected }
  })
}

test "standings can be printed as JSON" with scenarios {
  with_tool(() => {
    final = json.parse(run_command("standings case.json --json").stdout).root().item(1).json()
    expect final.contains(`"unawarded":25000.00`)
  })
}
