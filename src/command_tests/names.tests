// How the command refuses, prints and finds names.
import json
import random { Rng }
import server/scenarios { CommandResult, run_command }
import ../cases { Appeal, Case, case_of, sample, sample_text }
import ../main { cost_rows, expect_all_to_refuse, run, with_tool }
import ../samples {
  collected, corrected, disqualified, double_spellings, ineligible, nabati_and_fusha, open_round,
  paid, returned, rows_under, settled, written_off,
}

test "every command refuses one name in two spellings, and gives both" with scenarios {
  (first, second) = each(double_spellings)
  records = case_of(nabati_and_fusha(first, second))
  file = each(records, records.with_appeal([disqualified(first, at_fault: true)]))
  message = "'{first}' and '{second}' look like one poet, so spell them alike or tell them apart"
  with_tool(() => expect_all_to_refuse(file, message))
}

// Each round has one prize of 1,000 and one entrant, and Rashid is disqualified. The names are
// written as in JSON, and go into the text because a Case can't hold a blank one.
fn two_rounds(second_round: Str, second_poet: Str) -> Text {
  case_of([open_round("A", [1000], "Rashid 9"), open_round("ROUND", [1000], "POET 9")])
    .with_appeal([disqualified("Rashid", at_fault: true)])
    .text()
    .replace("ROUND", second_round)
    .replace("POET", second_poet)
}

test "a control character doesn't make a second poet or round, or a name" with scenarios {
  advice = "look like one poet, so spell them alike or tell them apart"
  with_tool(() => {
    expect_all_to_refuse(two_rounds("B", `Rashid\u007f`), `'Rashid' and 'Rashid\x7f' ` + advice)
    expect_all_to_refuse(two_rounds("B", `Ra\u0001shid`), `'Rashid' and 'Ra\x01shid' ` + advice)
    expect_all_to_refuse(two_rounds("B", `Rashid\u009d`), `'Rashid' and 'Rashid\xc2\x9d' ` + advice)
    expect_all_to_refuse(two_rounds(`A\u007f`, "Rashid"), `there are two rounds named 'A\x7f'`)
    expect_all_to_refuse(
      two_rounds("B", `\u001f`),
      `"competition.rounds[1].entries[0].poet": can't be blank`,
    )
    expect_all_to_refuse(
      two_rounds(`\u001f`, "Rashid"),
      `"competition.rounds[1].name": can't be blank`,
    )
  })
}

test "a character that only looks blank makes a second poet" with scenarios {
  file = case_of([open_round("A", [1000], "Ali 9"), open_round("B", [1000], "POET 9")])
    .with_appeal([disqualified("Ali", at_fault: true)])
    .text()
    .replace("POET", "Ali" + each(`\u2800`, `\ufff9`, `\ufffa`, `\ufffb`, `\ufffc`))
  with_tool(() => {
    report = run("revise", file).stdout
    expect rows_under(report, "Repayments") == ["A 1,000.00 0.00 1,000.00 Ali"]
    expect cost_rows(report).last() == "Total -1,000.00"
  })
}

test "a name is printed as it was written" with scenarios {
  name = each("أحمد", "مُحَمَّد", "Al-Falasi")
  file = case_of(nabati_and_fusha(name, name)).with_appeal([disqualified(name, at_fault: true)])
  with_tool(() => {
    expect run(each("revise", "standings"), file).stdout.contains(" {name}\n")
  })
}

test "a name can't send control characters to the terminal" with scenarios {
  hostile = sample_text.replace("Final", `Fi\u001bnal`).replace("Mariam", `Ma\u001briam`)
  with_tool(() => {
    output = run(each("revise", "standings", "statement"), hostile).stdout
    expect output.contains("riam") and not output.has(0x1b)
  })
}

test "an Arabic round name doesn't reverse the sums after it" with scenarios {
  with_tool(() => {
    output = run("revise", sample_text.replace("Final", "النهائي")).stdout
    expect output.contains("  \u{200e}النهائي\u{200e}  25,000.00  75,000.00  50,000.00  Khalid\n")
  })
}

// By Unicode's bidirectional rules, a line may take its direction from its first letter or mark,
// and a figure takes it from the last one before it.
fn is_shown_in_order(row: Str) -> Bool {
  var directions = List<Text>()
  for c in row.chars {
    if c is 'a'..='z' | 'A'..='Z' | '\u{200e}' { directions.push("left to right") }
    if c is '\u{590}'..='\u{6ff}' | '\u{200f}' { directions.push("right to left") }
    if c is '0'..='9' and directions.last() == "right to left" { return false }
  }

  directions.first() != "right to left"
}

test "every row is shown under its headings, whatever script its names are in" with scenarios {
  round = each("النهائي", "Final النهائي", "النهائي\u{200f}", "النهائي  ٢ ", "גמר", "1")
  command = each("revise", "standings", "statement")
  var file = sample_text.replace("Final", round).replace("Heat", "{round}{round}")
  if each(true, false) {
    file = file.replace("Mariam", "مريم").replace("Rashid", "راشد").replace("Shamma", "شمة")
  }

  with_tool(() => {
    output = run(command, file).stdout
    expect output.lines().filter(line => line.starts_with("  ")).all(is_shown_in_order)

    // No row is lost, and a harmless mark in a name isn't shown as a broken character.
    expect output.lines().size == run_command("{command} case.json").stdout.lines().size
    expect not output.contains("\u{fffd}")
  })
}

const hamad: Str = "\u{202b}حمد\u{202c}"

const maryam: Str = "مريم\u{200f}"

// A final whose two poets' names were pasted in with direction marks.
fn pasted_final() -> Case {
  case_of([open_round("Final", [1000, 500], "{hamad} 9, {maryam} 8")])
}

test "a name is printed without its direction marks, but JSON keeps them" with scenarios {
  with_tool(() => {
    expect rows_under(run("standings", pasted_final()).stdout, "Final")
      == ["1st 9 1,000.00 حمد", "2nd 8 500.00 مريم"]
    written = json.parse(run("standings --json", pasted_final()).stdout)
    expect written.root().item(0).at("standings").item(0).at("poet").json() == json.encode(hamad)
  })
}

const direction_marks: Str =
  "\u{61c}\u{200e}\u{200f}\u{202a}\u{202b}\u{202c}\u{202d}\u{202e}\u{2066}\u{2067}\u{2068}\u{2069}"

// Puts one or more of the extra characters anywhere in a name.
fn sprinkled(edit rng: Rng, name: Str, extras: Str) -> Text {
  var chars = name.char_list()
  for _ in 0..1 + rng.below(3) {
    extra = rng.choice(extras.char_list()) else panic("there are some")
    chars.insert(rng.below(chars.size + 1), extra)
  }

  chars.map(c => "{c}").join("")
}

test "direction marks in names change nothing that's printed" with scenarios {
  var rng = random.new(each(0..25))
  (heat, final, poet) = each(("Heat", "Final", "Khalid"), ("التصفيات", "النهائي", "خالد"))
  var plain = Text(sample_text), marked = Text(sample_text)
  for (original, name) in [("Heat", heat), ("Final", final), ("Khalid", poet)] {
    plain = plain.replace(original, name)
    marked = marked.replace(original, sprinkled(edit rng, name, direction_marks))
  }

  with_tool(() => {
    for command in ["revise", "standings", "statement", "statement --poet {poet}"] {
      expect run(command, marked) == CommandResult { stdout: run(command, plain).stdout }
    }
  })
}

test "--poet takes a name with or without its direction marks" with scenarios {
  (exact, printed) = each((hamad, "حمد"), (maryam, "مريم"))
  name = each(exact, printed, "\u{200e}{printed}")
  with_tool(() => {
    expect run("statement --poet {name}", pasted_final()).stdout.starts_with("{printed}\n")
    own = run("statement --poet {name} --json", pasted_final()).stdout
    expect json.parse(own).at("poet").json() == json.encode(exact)
  })
}

test "--poet overlooks only direction marks, and offers any other spelling" with scenarios {
  with_tool(() => {
    expect run("statement --poet مريـم", pasted_final()) == CommandResult {
      exit_code: 1,
      stderr: `reaward: 'مريـم' didn't enter any round. Did you mean 'مريم\u200f'?` + "\n",
    }
  })
}

test "a ruling needs a name's direction marks, and the refusal spells them out" with scenarios {
  with_tool(() => {
    expect_all_to_refuse(
      pasted_final().with_appeal([disqualified("مريم", at_fault: true)]),
      `appeal 1: 'مريم' didn't enter any round. Did you mean 'مريم\u200f'?`,
    )

    report = run("revise", pasted_final().with_appeal([disqualified(maryam, true)])).stdout
    expect rows_under(report, "Repayments") == ["Final 500.00 0.00 500.00 مريم"]
  })
}

// Appeals that follow the sample's, with each way to name a poet and a round.
fn appeals_that_name(round: Str, poet: Str) -> List<Appeal> {
  [
    Appeal { rulings: [corrected(round, poet, 1)] },
    Appeal { rulings: [ineligible(round, poet, at_fault: true)] },
    Appeal { rulings: [disqualified(poet, at_fault: true)] },
    Appeal { rulings: [], payments: [paid(round, poet, 1)] },
    Appeal { rulings: [], payments: [settled(poet)] },
    Appeal { rulings: [], payments: [settled(), returned(round, poet, 1)] },
    Appeal { rulings: [disqualified(poet, true)], payments: [collected(round, poet, 1)] },
    Appeal { rulings: [disqualified(poet, true)], payments: [written_off(round, poet, 1)] },
  ]
}

test "a name that's refused for what can't be seen is given as it has to be typed" with scenarios {
  var rng = random.new(each(0..20))
  name = each("Khalid", "Final")
  unseen = "{direction_marks}\u{0}\u{1b}\u{7f}\u{9d}\u{ad}\u{200b}\u{feff}\u{1d173}\u{e0100}"
  exact =
    sprinkled(edit rng, name, unseen) + "{rng.choice(["", "\t", "\u{a0}", "\u{2028}"]) else ""}"
  start =
    json.decode<Case>(sample(payments: []).text().replace(json.encode(name), json.encode(exact)))
  with_tool(() => {
    for misspelled in appeals_that_name("Final", "Khalid") {
      if not json.encode(misspelled).contains(name) { continue }
      refusal = run("revise", start.with_appeal(misspelled.rulings, misspelled.payments))
      expect refusal.exit_code == 1 and refusal.stderr.is_ascii()
      (_, some(typed)) = refusal.stderr.trim_suffix("'?\n").cut_text("Did you mean '")
        else panic("it gives no spelling: {refusal.stderr}")
      retyped = json.decode_strict<Appeal>(json.encode(misspelled).replace(name, typed))
      expect run("revise", start.with_appeal(retyped.rulings, retyped.payments)).exit_code == 0
    }
  })
}
