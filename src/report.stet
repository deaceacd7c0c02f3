// Words the results for the secretary. A poet's name comes last on its line, so that a name in
// Arabic doesn't reverse the columns after it.
import unicode
import ./certificates { Certificate, CertificateChange }
import ./ledger { Payment }
import ./money { dirhams }
import ./names { without_direction_marks }
import ./ranking { Score }
import ./results { Outcome, RoundResult }
import ./revision { Cost, Entitlement, Move, Revision, Unawarded }
import ./statement { PoetStatement, Statement, Totals }

pub fn standings_report(results: [RoundResult]) -> Text { results.map(round_section).join("\n") }

fn round_section(judged: RoundResult) -> Text {
  var rows: List<List<Text>> = judged.standings.map(standing => [
    outcome_text(standing.outcome),
    score_text(standing.score),
    dirhams(standing.prize()),
    standing.poet,
  ])
  if rows.is_empty() { rows.push(["no entries"]) }
  if judged.unawarded > 0 { rows.push(["unawarded", "", dirhams(judged.unawarded)]) }
  section(judged.round, ["Place", "Score", "Prize", "Poet"], [:left, :right, :right], rows)
}

// A section with nothing in it is left out, apart from the cost.
pub fn revision_report(changes: Revision, appeal_number: Size) -> Text {
  sections: List<Text> = [
    scope_section(appeal_number, changes.carries_forward),
    moves_section(changes.moves),
    entitlements_section("Should have advanced", changes.should_have_advanced),
    entitlements_section("No longer qualified", changes.no_longer_qualified),
    payments_section("Top-ups", "Pay", changes.top_ups),
    payments_section("Compensation for missed rounds", "Pay", changes.compensation),
    payments_section("Repayments", "Repay", changes.repayments),
    payments_section("Protected by the policy", "Keeps", changes.protected),
    unawarded_section(changes.unawarded),
    certificates_section(changes.certificates),
    cost_section(changes.cost, changes.carries_forward),
  ]
  sections.filter(text => not text.is_empty()).join("\n")
}

fn scope_section(appeal_number: Size, carries_forward: Bool) -> Text {
  if appeal_number < 2 { return "" }
  if carries_forward {
    return "Appeal {appeal_number}, with anything still outstanding from earlier appeals.\n"
  }

  "Appeal {appeal_number} only. Earlier appeals are taken as paid, under the same policy.\n"
}

fn moves_section(moves: [Move]) -> Text {
  rows: List<List<Text>> = moves.map(move => [
    move.round,
    change_text(outcome_text(move.before.outcome), outcome_text(move.after.outcome)),
    change_text(score_text(move.before.score), score_text(move.after.score)),
    move.after.poet,
  ])
  section("Placings", ["Round", "Place", "Score", "Poet"], [], rows)
}

fn entitlements_section(title: Str, entitlements: [Entitlement]) -> Text {
  rows: List<List<Text>> = entitlements.map(line => [line.round, line.poet])
  section(title, ["Round", "Poet"], [], rows)
}

fn payments_section(title: Str, action: Str, payments: [Payment]) -> Text {
  rows: List<List<Text>> = payments.map(line => [
    line.round,
    dirhams(line.paid),
    dirhams(line.due),
    dirhams(line.amount),
    line.poet,
  ])
  section(title, ["Round", "Paid", "Due", action, "Poet"], [:left, :right, :right, :right], rows)
}

fn unawarded_section(changes: [Unawarded]) -> Text {
  rows: List<List<Text>> =
    changes.map(line => [line.round, dirhams(line.before), dirhams(line.after)])
  section(
    "Prizes for places that nobody fills",
    ["Round", "Before", "Now"],
    [:left, :right, :right],
    rows,
  )
}

fn certificates_section(changes: [CertificateChange]) -> Text {
  rows: List<List<Text>> = changes.map(change => [
    change.round,
    certificate_text(change.withdrawn),
    certificate_text(change.issued),
    change.poet,
  ])
  section("Certificates", ["Round", "Withdraw", "Issue", "Poet"], [], rows)
}

fn cost_section(cost: Cost, carries_forward: Bool) -> Text {
  var rows: List<List<Text>> = [
    ["Top-ups", dirhams(cost.top_ups)],
    ["Compensation", dirhams(cost.compensation)],
    ["Certificates", dirhams(cost.certificates)],
    ["Repayments", dirhams(-cost.repayments)],
  ]
  if carries_forward {
    rows.push(["Brought forward", dirhams(-cost.brought_forward)])
  }

  rows.push(["Total", dirhams(cost.total)])
  section("Cost to the academy", ["Item", "AED"], [:left, :right], rows)
}

pub fn statement_report(whole: Statement, appeals_assumed: Size) -> Text {
  sections = whole.poets.map(poet_section) + [totals_section(whole.totals)]
  assumed_warning(appeals_assumed) + sections.join("\n")
}

// This is sent to the poet, who might otherwise read "To pay" as their own debt.
pub fn poet_report(own: PoetStatement, appeals_assumed: Size) -> Text {
  key = `Amounts are in dirhams. "To pay" is what we owe you, and "To collect" is what you owe us.`
  "{assumed_warning(appeals_assumed)}{poet_section(own)}\n{key}\n"
}

fn assumed_warning(appeals: Size) -> Text {
  match appeals {
    0 => ""
    1 => "Payments for appeal 1 are assumed, not recorded.\n\n"
    else => "Payments for appeals 1 to {appeals} are assumed, not recorded.\n\n"
  }
}

const statement_headings: List<Text> = [
  "Round", "First won", "Paid", "Collected", "Holds", "Due", "Protected", "Written off", "To pay",
  "To collect",
]

fn poet_section(own: PoetStatement) -> Text {
  var rows: List<List<Text>> = own.rounds.map(line => [
    line.round,
    dirhams(line.first_won),
    dirhams(line.paid),
    dirhams(line.collected),
    dirhams(line.holds),
    dirhams(line.due),
    dirhams(line.protected),
    dirhams(line.written_off),
    dirhams(line.to_pay),
    dirhams(line.to_collect),
  ])
  rows.push(["Total", "", "", "", "", "", "", "", dirhams(own.to_pay), dirhams(own.to_collect)])

  var alignments = List.filled(statement_headings.size, unicode.Align.right)
  alignments[0] = :left
  section(own.poet, statement_headings, alignments, rows)
}

fn totals_section(totals: Totals) -> Text {
  rows: List<List<Text>> = [
    ["Paid", dirhams(totals.paid)],
    ["Collected", dirhams(totals.collected)],
    ["Written off", dirhams(totals.written_off)],
    ["To pay", dirhams(totals.to_pay)],
    ["To collect", dirhams(totals.to_collect)],
    ["Certificates", dirhams(totals.certificates)],
    ["Spent so far", dirhams(totals.spent_so_far)],
    ["Cost once settled", dirhams(totals.cost_once_settled)],
  ]
  section("The academy's totals", ["Item", "AED"], [:left, :right], rows)
}

fn section(
  title: Str,
  headings: List<Text>,
  alignments: [unicode.Align],
  rows: List<List<Text>>,
) -> Text {
  if rows.is_empty() { return "" }

  // A table would show most direction marks as broken characters.
  var cells = [headings] + rows
  for edit row in cells {
    for edit cell in row {
      if not cell.bytes.is_ascii() { cell = without_direction_marks(cell) }
    }
  }

  var text = "{printable(without_direction_marks(title))}\n"
  for at, line in unicode.format_table(cells, alignments).lines() {
    text.add("  {left_to_right(line, first_cell: cells[at][0])}\n")
  }

  text
}

// Returns the text as a table prints it, with no control characters.
fn printable(text: Text) -> Text { unicode.format_table([[text]], []).trim_end() }

const left_to_right_mark: Str = "\u{200e}"

// A row that doesn't start with a Latin word can take its direction from an Arabic name, and show
// its sums backward, under the wrong headings. Marks around its first cell prevent that.
fn left_to_right(line: Str, first_cell: Text) -> Text {
  is_latin = first_cell.bytes.is_ascii() and first_cell.bytes.any(byte => byte.is_letter())
  if is_latin or line.bytes.is_ascii() { return line }

  start = printable(first_cell)
  rest = line.strip_prefix(start) else panic("the first column is aligned left")
  "{left_to_right_mark}{start}{left_to_right_mark}{rest}"
}

fn change_text(before: Str, after: Str) -> Text {
  if before == after { after } else { "{before} -> {after}" }
}

fn certificate_text(certificate: Certificate?) -> Text {
  if certificate is some(one) { place_text(one.place, one.joint) } else { "-" }
}

fn outcome_text(outcome: Outcome) -> Text {
  match outcome {
    :placed(placed) => place_text(placed.place, joint: placed.tied > 1)
    :disqualified => "disqualified"
    :ineligible => "ineligible"
    :not_qualified => "not qualified"
  }
}

fn place_text(place: Int, joint: Bool) -> Text {
  ordinal = "{place}{ordinal_suffix(place % 100, place % 10)}"
  if joint { "joint {ordinal}" } else { ordinal }
}

table ordinal_suffix(last_two_digits: Int, last_digit: Int) -> Str {
  11..=13 | _ => "th"
  _       | 1 => "st"
  _       | 2 => "nd"
  _       | 3 => "rd"
  _       | _ => "th"
}

fn score_text(score: Score) -> Text { score.text().without_trailing_zeros() }

expect [1, 2, 3, 4, 11, 13, 21, 112].map(place => place_text(place, joint: false)).join(" ")
  == "1st 2nd 3rd 4th 11th 13th 21st 112th"
