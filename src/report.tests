// Reads the reports of random competitions back, to see that no line is lost or put in the wrong
// section. Their sums are too small to need commas, and their scores are whole numbers.
import random
import ./generated { random_competition, random_rulings }
import ./results { Standing }
import ./samples { rows_under }

fn place_words(place: Int, joint: Bool) -> Text {
  ordinal = ["1st", "2nd", "3rd", "4th", "5th", "6th"][place - 1]
  if joint { "joint {ordinal}" } else { ordinal }
}

fn outcome_words(standing: Standing) -> Text {
  match standing.outcome {
    :placed(placed) => place_words(placed.place, placed.tied > 1)
    :disqualified => "disqualified"
    :ineligible => "ineligible"
    :not_qualified => "not qualified"
  }
}

fn score_words(standing: Standing) -> Text { "{standing.score.units / 10_000}" }

fn move_row(move: Move) -> Text {
  var places = [move.before, move.after].map(outcome_words)
  var scores = [move.before, move.after].map(score_words)
  places.dedup()
  scores.dedup()
  "{move.round} {places.join(" -> ")} {scores.join(" -> ")} {move.after.poet}"
}

fn certificate_row(change: CertificateChange) -> Text {
  both = [change.withdrawn, change.issued].map(
    one => one.map(it => place_words(it.place, it.joint)) else "-"
  )
  "{change.round} {both.join(" ")} {change.poet}"
}

fn payment_row(line: Payment) -> Text {
  "{line.round} {line.paid} {line.due} {line.amount} {line.poet}"
}

fn entitlement_row(line: Entitlement) -> Text { "{line.round} {line.poet}" }

test "a revision's report has each of its lines" {
  var rng = random.new(each(0..200))
  var (awards, _) = random_competition(edit rng)
  for appeal_number in 1..=3 {
    changes = awards.revise(random_rulings(edit rng, awards.competition))
    report = revision_report(changes, appeal_number)
    expect rows_under(report, "Placings") == changes.moves.map(move_row)
    expect rows_under(report, "Should have advanced")
      == changes.should_have_advanced.map(entitlement_row)
    expect rows_under(report, "No longer qualified")
      == changes.no_longer_qualified.map(entitlement_row)
    expect rows_under(report, "Top-ups") == changes.top_ups.map(payment_row)
    expect rows_under(report, "Compensation for missed rounds")
      == changes.compensation.map(payment_row)
    expect rows_under(report, "Repayments") == changes.repayments.map(payment_row)
    expect rows_under(report, "Protected by the policy") == changes.protected.map(payment_row)
    expect rows_under(report, "Prizes for places that nobody fills")
      == changes.unawarded.map(line => "{line.round} {line.before} {line.after}")
    expect rows_under(report, "Certificates") == changes.certificates.map(certificate_row)
    expect rows_under(report, "Cost to the academy") == [
      "Top-ups {changes.cost.top_ups}",
      "Compensation {changes.cost.compensation}",
      "Certificates {changes.cost.certificates}",
      "Repayments {-changes.cost.repayments}",
      "Total {changes.cost.total}",
    ]
  }
}

test "the standings show every round's entrants and unawarded money" {
  var rng = random.new(each(0..200))
  var (awards, _) = random_competition(edit rng)
  _ = awards.revise(random_rulings(edit rng, awards.competition))
  report = standings_report(awards.results)
  for judged in awards.results {
    var rows = judged.standings.map(
      one => "{outcome_words(one)} {score_words(one)} {one.prize()} {one.poet}"
    )
    if rows.is_empty() { rows.push("no entries") }
    if judged.unawarded != 0 { rows.push("unawarded {judged.unawarded}") }
    expect rows_under(report, judged.round) == rows
  }
}
