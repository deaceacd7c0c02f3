// How the command reads a file, and explains a mistake in its records or rulings.
import server/scenarios { CommandResult }
import ../cases { case_of, sample, sample_text, small_final }
import ../main { expect_all_to_refuse, run, statement_of, with_tool }
import ../policy { Overpayments }
import ../rulings { Ruling }
import ../samples {
  collected, corrected, disqualified, ineligible, open_round, paid, returned, settled, written_off,
}

// A Case is written by the library's own types, so it would follow a field that was renamed.
test "every ruling and payment is read as README.md spells it" with scenarios {
  by_hand = `{"competition": {"rounds": [{"name": "Final", "prizes": [1000, 500],`
    + `"entries": [{"poet": "Mariam", "score": 9}, {"poet": "Rashid", "score": 8}]}]},`
    + `"policy": {"overpayments": {"keep_up_to": 100}, "later_results": "stand"},`
    + `"appeals": [{"rulings": [`
    + `{"type": "correct_score", "round": "Final", "poet": "Rashid", "score": 7},`
    + `{"type": "rule_ineligible", "round": "Final", "poet": "Mariam", "at_fault": false},`
    + `{"type": "disqualify", "poet": "Mariam", "at_fault": false}`
    + `], "payments": [`
    + `{"type": "paid", "round": "Final", "poet": "Rashid", "amount": 400},`
    + `{"type": "collected", "round": "Final", "poet": "Mariam", "amount": 300},`
    + `{"type": "written_off", "round": "Final", "poet": "Mariam", "amount": 200},`
    + `{"type": "settled", "poet": "Mariam"}, {"type": "settled"},`
    + `{"type": "returned", "round": "Final", "poet": "Rashid", "amount": 50.5}]}]}`
  (overpayments, text): (Overpayments, Text) =
    each((:keep_up_to(100), by_hand), (:repay, by_hand.replace(`{"keep_up_to": 100}`, `"repay"`)))
  rulings: List<Ruling> = [
    corrected("Final", "Rashid", 7),
    ineligible("Final", "Mariam", at_fault: false),
    disqualified("Mariam", at_fault: false),
  ]
  file = small_final(overpayments).with_appeal(rulings, [
    paid("Final", "Rashid", 400),
    collected("Final", "Mariam", 300),
    written_off("Final", "Mariam", 200),
    settled("Mariam"),
    settled(),
    returned("Final", "Rashid", 50.5),
  ])
  with_tool(() => {
    expect run("statement", text) == CommandResult { stdout: statement_of(file) }
  })
}

// Makes a mistake that a Case can't hold in the sample's JSON, which has no white space, and
// expects it to be refused.
fn expect_refusal(right: Str, wrong: Str, message: Str) {
  expect_all_to_refuse(sample().text().replace(right, wrong), message)
}

test "a mistake in the file is explained" with scenarios {
  with_tool(() => {
    expect_all_to_refuse(
      sample_text.replace("at_fault", "at_falt"),
      `"appeals[0].rulings[0]": line 36: at_falt isn't allowed here. Did you mean at_fault?`,
    )
    expect_refusal("6000", "-6000", `"competition.rounds[0].prizes[1]": must be 0 to 1000000000`)
    expect_refusal(
      "6000.00",
      "6000.005",
      `"competition.rounds[0].prizes[1]": must have at most 2 digits after the point`,
    )
    expect_refusal("Noura", " ", `"competition.rounds[0].entries[4].poet": can't be blank`)
    expect_refusal(`"overpayments":"keep",`, "", `"policy.overpayments": is needed`)
    expect_refusal(
      "88",
      "8",
      "'Khalid' entered 'Final' without qualifying, so check the scores or mark a wild card",
    )
    expect_refusal(
      `"Final","poet":"Khalid"`,
      `"Final","poet":"Shamma"`,
      "appeal 1: 'Shamma' never entered 'Final', so there's no entry to rule on",
    )
  })
}

test "a choice that decides who gets money has no default" with scenarios {
  with_tool(() => {
    expect_refusal(`"later_results":"stand",`, "", `"policy.later_results": is needed`)
    expect_refusal(
      `"tie_at_cut":"all_advance",`,
      "",
      `"competition.rounds[1].qualifying.tie_at_cut": is needed`,
    )
    expect_refusal(
      `,"compensation":15000.00`,
      "",
      `"competition.rounds[1].qualifying.compensation": is needed`,
    )
    expect_refusal(`,"at_fault":true`, "", `"appeals[0].rulings[0].at_fault": is needed`)
    expect_refusal(
      `"rule_ineligible","round":"Heat","poet":"Rashid","at_fault":true`,
      `"disqualify","poet":"Rashid"`,
      `"appeals[0].rulings[0].at_fault": is needed`,
    )
  })
}

test "every command refuses a prize table that rises, and says where" with scenarios {
  (final, places) = each(
    (open_round("Final", [10_000, 50_000, 25_000], "Mariam 96, Rashid 93, Khalid 90"), "1 and 2"),
    (open_round("Final", [1000, 0, 0.01], "Rashid 93"), "2 and 3"),
  )
  file = case_of([final], :repay).with_appeal([corrected("Final", "Rashid", 97)])
  message = "the prizes in 'Final' rise between places {places}, so check the table"
  with_tool(() => expect_all_to_refuse(file, message))
}

test "a refusal says which appeal has the mistake" with scenarios {
  file = sample()
    .with_appeal([disqualified("Noura", at_fault: false)])
    .with_appeal([disqualified("Zayed", at_fault: false)])
  with_tool(() => expect_all_to_refuse(file, "appeal 3: 'Zayed' didn't enter any round"))
}

test "revise needs an appeal" with scenarios {
  file =
    `{"competition": {"rounds": []}, "policy": {"overpayments": "keep", "later_results": "stand"}}`
  with_tool(() => {
    expect run("revise", file) == CommandResult {
      exit_code: 1,
      stderr: "reaward: the file has no appeals, so there's nothing to revise\n",
    }
  })
}
