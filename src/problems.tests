test "each problem names what to look for, in the right order" {
  expect Problem.repeated_round("Heat").text() == "there are two rounds named 'Heat'"
  expect Problem.not_an_earlier_round("Final", "Semi").text()
    == "'Final' takes poets from 'Semi', which isn't an earlier round"
  expect Problem.repeated_entry("Heat", "Amna").text() == "'Amna' has two entries in 'Heat'"
  expect Problem.two_spellings("Amna", "AMNA").text()
    == "'Amna' and 'AMNA' look like one poet, so spell them alike or tell them apart"
  expect Problem.missing_mark("Heat", "Amna", "metre").text()
    == "'Amna' has no mark for 'metre' in 'Heat'"
  expect Problem.unknown_mark("Heat", "Amna", "metre").text()
    == "'Amna' has a mark for 'metre', which isn't a tie-break in 'Heat'"
  expect Problem.unknown_round("Semi").text() == "there's no round named 'Semi'"
  expect Problem.unknown_poet("Amna").text() == "'Amna' didn't enter any round"
  expect Problem.corrected_twice("Heat", "Amna").text()
    == "the score of 'Amna' in 'Heat' is corrected twice"
}
