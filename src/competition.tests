import ./samples { open_round, round_after }

fn check_rounds(rounds: List<Round>) { Competition { rounds }.check() }

test "a heat and a final are accepted" {
  check_rounds([open_round("Heat", [], "Amna 9"), round_after("Heat", "Final", [], "Amna 8")])
}

test "each round has its own name" {
  heat = open_round("Heat", [], "Amna 9")
  expect check_rounds([heat, heat]) fails :repeated_round("Heat")
}

test "a round only takes poets from one that came before it" {
  source = each("Final", "Heat", "Nowhere")
  expect check_rounds([
    round_after(source, "Final", [], "Amna 8"),
    open_round("Heat", [], "Amna 9"),
  ]) fails :not_an_earlier_round("Final", _)
}

test "a poet enters a round once" {
  expect check_rounds([open_round("Heat", [], "Amna 9, Amna 8")]) fails :repeated_entry(
    "Heat",
    "Amna",
  )
}

test "a poet's name is spelled one way" {
  expect check_rounds([
    open_round("A", [], "Amna 9"),
    open_round("B", [], "AMNA 8"),
  ]) fails :two_spellings("Amna", "AMNA")
}

test "an entry has exactly the marks that its round breaks ties by" {
  var heat = open_round("Heat", [], "Amna 9")
  heat.tie_breaks = ["metre"]
  expect check_rounds([heat]) fails :missing_mark("Heat", "Amna", "metre")

  heat.entries[0].marks["metre"] = 7
  check_rounds([heat])

  heat.entries[0].marks["rhyme"] = 7
  expect check_rounds([heat]) fails :unknown_mark("Heat", "Amna", "rhyme")
}
