// Words the results for the secretary. A poet's name comes last on its line, so that a name in
// Arabic doesn't reverse the columns after it.
import printf
import unicode
import ./money { Aed }
import ./ranking { Score }
import ./results { Outcome, RoundResult }

pub fn standings_report(results: [RoundResult]) -> Text { results.map(round_section).join("\n") }

fn round_section(judged: RoundResult) -> Text {
  var rows: List<List<Text>> = judged.standings.map(standing => [
    outcome_text(standing.outcome),
    score_text(standing.score),
    dirhams(standing.prize()),
    standing.poet,
  ])
  if judged.unawarded > 0 { rows.push(["unawarded", "", dirhams(judged.unawarded)]) }
  section(judged.round, ["Place", "Score", "Prize", "Poet"], [:left, :right, :right], rows)
}

fn section(
  title: Str,
  headings: List<Text>,
  alignments: [unicode.Align],
  rows: List<List<Text>>,
) -> Text {
  var text = "{printf.replace_control_chars(title)}\n"
  for line in unicode.format_table([headings] + rows, alignments).lines() { text.add("  {line}\n") }
  text
}

fn outcome_text(outcome: Outcome) -> Text {
  match outcome {
    :placed(placed) => place_text(placed.place, joint: placed.tied > 1)
    :disqualified => "disqualified"
    :ineligible => "ineligible"
    :not_qualified => "not qualified"
  }
}

fn place_text(place: Int, joint: Bool) -> Text {
  ordinal = "{place}{ordinal_suffix(place % 100, place % 10)}"
  if joint { "joint {ordinal}" } else { ordinal }
}

table ordinal_suffix(last_two_digits: Int, last_digit: Int) -> Str {
  11..=13 | _ => "th"
  _       | 1 => "st"
  _       | 2 => "nd"
  _       | 3 => "rd"
  _       | _ => "th"
}

fn score_text(score: Score) -> Text { score.text().without_trailing_zeros() }

fn dirhams(amount: Aed) -> Text { amount.text().with_commas() }

expect [1, 2, 3, 4, 11, 13, 21, 112].map(place => place_text(place, joint: false)).join(" ")
  == "1st 2nd 3rd 4th 11th 13th 21st 112th"
