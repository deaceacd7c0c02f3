import ./samples { open_round, round_after }

pub fn check_rounds(rounds: List<Round>) { Competition { rounds }.check() }

test "a heat and a final are accepted" {
  check_rounds([open_round("Heat", [], "Amna 9"), round_after("Heat", "Final", [], "Amna 8")])
}

test "each round has its own name" {
  heat = open_round("Heat", [], "Amna 9")
  expect check_rounds([heat, heat]) fails :repeated_round("Heat")
}

test "a round only takes poets from one that came before it" {
  source = each("Final", "Heat", "Nowhere")
  expect check_rounds([
    round_after(source, "Final", [], "Amna 8"),
    open_round("Heat", [], "Amna 9"),
  ]) fails :not_an_earlier_round("Final", _)
}

test "a poet enters a round once" {
  expect check_rounds([open_round("Heat", [], "Amna 9, Amna 8")]) fails :repeated_entry(
    "Heat",
    "Amna",
  )
}

test "every source of a round is checked" {
  var final = round_after("Heat", "Final", [], "Amna 8")
  if edit final.qualifying is some(qualifying) {
    qualifying.from.push(Source { round: "Semi", places: 1 })
  }

  expect check_rounds([open_round("Heat", [], "Amna 9"), final]) fails :not_an_earlier_round(
    "Final",
    "Semi",
  )
}

test "every mark of every entry is checked" {
  var heat = open_round("Heat", [], "Amna 9, Badr 8, Dana 7")
  heat.tie_breaks = ["rhyme", "metre"]
  for edit entry in heat.entries { entry.marks = Map.of_pairs([("metre", 1), ("rhyme", 2)]) }
  _ = heat.entries[each(0..3)].marks.swap_remove(each("metre", "rhyme"))
  expect check_rounds([heat]) fails :missing_mark("Heat", _, _)
}

test "an entry has exactly the marks that its round breaks ties by" {
  var heat = open_round("Heat", [], "Amna 9")
  heat.tie_breaks = ["metre"]
  expect check_rounds([heat]) fails :missing_mark("Heat", "Amna", "metre")

  heat.entries[0].marks["metre"] = 7
  check_rounds([heat])

  heat.entries[0].marks["rhyme"] = 7
  expect check_rounds([heat]) fails :unknown_mark("Heat", "Amna", "rhyme")
}
