import ./samples { corrected, disqualified, ineligible, open_round, round_after }

fn sample() -> Competition {
  var heat = open_round("Heat", [], "Amna 9, Badr 8, Dana 7")
  heat.tie_breaks = ["metre", "rhyme"]
  for edit entry in heat.entries { entry.marks = Map.of_pairs([("metre", 1), ("rhyme", 2)]) }
  Competition { rounds: [heat, round_after("Heat", "Final", [], "Amna 5, Badr 6")] }
}

fn findings_of(rulings: [Ruling]) -> Findings { Findings.new().after(rulings, sample()) }

fn mark_corrected(mark: Str, value: Score) -> Ruling {
  marks = Map<Text, Score>.of_pairs([(mark, value)])
  :correct_score(Correction { round: "Heat", poet: "Amna", score: 9, marks })
}

test "a correction changes one entry" {
  findings = findings_of([corrected("Heat", "Amna", 3)])
  expect findings.current("Heat", sample().rounds[0].entries[0]).score == 3
  expect findings.current("Final", sample().rounds[1].entries[0]).score == 5
}

test "a later correction keeps the marks that it doesn't name" {
  findings =
    findings_of([mark_corrected("metre", 7)]).after([corrected("Heat", "Amna", 3)], sample())
  entry = findings.current("Heat", sample().rounds[0].entries[0])
  expect entry.score == 3 and entry.marks == Map.of_pairs([("metre", 7), ("rhyme", 2)])
}

test "only a ruling that finds fault blames a poet" {
  findings = findings_of([
    corrected("Heat", "Amna", 3),
    ineligible("Heat", "Badr", at_fault: true),
    disqualified("Dana", at_fault: false),
  ])
  expect findings.at_fault.keys() == ["Badr"]
  expect findings.disqualified.keys() == ["Dana"]
  expect findings.is_ineligible("Heat", "Badr") and not findings.is_ineligible("Final", "Badr")
}

test "a ruling can't give a score for a round that the poet never entered" {
  expect findings_of([corrected("Final", "Dana", 9)]) fails :never_entered("Final", "Dana", none)
}

test "a ruling has to name something that exists" {
  expect findings_of([ineligible("Final", "Dana", true)]) fails :never_entered(
    "Final",
    "Dana",
    none,
  )
  expect findings_of([corrected("Semi", "Amna", 9)]) fails :unknown_round("Semi", none)
  expect findings_of([disqualified("Zayed", true)]) fails :unknown_poet("Zayed", none)
  expect findings_of([mark_corrected("volume", 1)]) fails :unknown_mark("Heat", "Amna", "volume")
}

test "one appeal can't correct a score in two ways" {
  expect findings_of([
    corrected("Heat", "Amna", 1),
    corrected("Heat", "Amna", 2),
  ]) fails :corrected_twice("Heat", "Amna")
}
