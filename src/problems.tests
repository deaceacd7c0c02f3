test "each problem names what to look for, in the right order" {
  expect Problem.repeated_round("Heat").text() == "there are two rounds named 'Heat'"
  expect Problem.not_an_earlier_round("Final", "Semi").text()
    == "'Final' takes poets from 'Semi', which isn't an earlier round"
  expect Problem.repeated_entry("Heat", "Amna").text() == "'Amna' has two entries in 'Heat'"
  expect Problem.two_spellings("Amna", "AMNA").text()
    == "'Amna' and 'AMNA' look like one poet, so spell them alike or tell them apart"
  expect Problem.missing_mark("Heat", "Amna", "metre").text()
    == "'Amna' has no mark for 'metre' in 'Heat'"
  expect Problem.unknown_mark("Heat", "Amna", "metre").text()
    == "'Amna' has a mark for 'metre', which isn't a tie-break in 'Heat'"
  expect Problem.unknown_round("Semi", none).text() == "there's no round named 'Semi'"
  expect Problem.unknown_poet("Amna", none).text() == "'Amna' didn't enter any round"
  expect Problem.corrected_twice("Heat", "Amna").text()
    == "the score of 'Amna' in 'Heat' is corrected twice"
}

test "a name that reads like the one given is offered, with what can't be seen in either" {
  expect Problem.unknown_round("\u{200e}Semi", "Semi").text()
    == `there's no round named '\u200eSemi'. Did you mean 'Semi'?`
  expect Problem.never_entered("Final", "Am\u{200b}na", "Amna\u{ad}").text()
    == `'Am\u200bna' never entered 'Final', so there's no entry to rule on. Did you mean 'Amna\u00ad'?`
}
