import ./competition { Entry, Round, Source, TieAtCut }
import ./ledger { Payment }
import ./results { Standing }
import ./revision { Cost, Entitlement, Move, Unawarded }
import ./samples {
  collected, corrected, disqualified, double_spellings, ineligible, nabati_and_fusha, open_round,
  paid, returned, round_after, settled, written_off,
}

const lenient = Policy { overpayments: :keep, later_results: :stand }
const strict = Policy { overpayments: :repay, later_results: :struck }

fn awards_for(rounds: List<Round>, policy: Policy = lenient) -> Awards {
  Awards.new(Competition { rounds }, policy)
}

fn Awards.prizes(self, round: Size) -> List<Text> {
  @results[round].standings.map(standing => "{standing.poet} {standing.prize()}")
}

fn amounts(payments: [Payment]) -> Text {
  payments.map(line => "{line.round} {line.poet} {line.amount}").join(", ")
}

fn names(entitlements: [Entitlement]) -> Text {
  entitlements.map(line => "{line.round} {line.poet}").join(", ")
}

fn heat_and_final() -> List<Round> {
  [
    open_round("Heat", [300, 200, 100], "Amna 90, Badr 80, Dana 70, Hind 60"),
    round_after("Heat", "Final", [5000, 3000], "Amna 85, Badr 95"),
  ]
}

test "each round awards its own prizes" {
  awards = awards_for(heat_and_final())
  expect awards.prizes(0) == ["Amna 300.00", "Badr 200.00", "Dana 100.00", "Hind 0.00"]
  expect awards.prizes(1) == ["Badr 5000.00", "Amna 3000.00"]
}

test "a prize for a place that nobody fills is listed as unawarded" {
  expect awards_for([open_round("Heat", [300, 200, 100], "Amna 90")]).results[0].unawarded == 300
}

test "a tie at the cut follows the round's rule" {
  (rule, through) = each((TieAtCut.all_advance, "Amna Badr Dana"), (TieAtCut.none_advance, "Amna"))
  var final = round_after("Heat", "Final", [], "Amna 1")
  if edit final.qualifying is some(qualifying) { qualifying.tie_at_cut = rule }
  awards = awards_for([open_round("Heat", [], "Amna 9, Badr 8, Dana 8, Hind 7"), final])
  expect awards.results[1].qualified.keys().join(" ") == through
}

test "several heats can feed one round" {
  var final = round_after("A", "Final", [], "Amna 1, Hind 2")
  if edit final.qualifying is some(qualifying) {
    qualifying.from.push(Source { round: "B", places: 1 })
  }

  awards = awards_for([open_round("A", [], "Amna 9"), open_round("B", [], "Dana 1, Hind 2"), final])
  expect awards.results[2].qualified.keys() == ["Amna", "Hind"]
}

test "every heat that feeds a final counts, each with its own number of places" {
  var final = round_after("A", "Final", [], "Amna 1")
  if edit final.qualifying is some(qualifying) {
    for heat in ["B", "C", "D"] { qualifying.from.push(Source { round: heat, places: 1 }) }
  }

  var awards = awards_for([
    open_round("A", [], "Amna 9, Badr 8, Dana 7"),
    open_round("B", [], "Hind 9, Khalid 8"),
    open_round("C", [], "Mariam 9, Noura 8"),
    open_round("D", [], "Rashid 9, Saif 8"),
    final,
  ])
  expect awards.results[4].qualified.keys() == ["Amna", "Badr", "Hind", "Mariam", "Rashid"]

  changes = awards.revise([disqualified("Badr", true), corrected("B", "Khalid", 10)])
  expect amounts(changes.compensation) == "Final Dana 75.00, Final Khalid 75.00"
}

test "marks count in the order of the round's tie-breaks, whatever order an entry has them in" {
  (tie_breaks, winner) = each((["rhyme", "metre"], "Badr"), (["metre", "rhyme"], "Amna"))
  var heat = open_round("Heat", [100], "Amna 9, Badr 9")
  heat.tie_breaks = tie_breaks.map(mark => Text(mark))
  heat.entries[0].marks = Map.of_pairs([("metre", 8), ("rhyme", 1)])
  heat.entries[1].marks = Map.of_pairs([("rhyme", 2), ("metre", 7)])
  expect awards_for([heat]).prizes(0)[0] == "{winner} 100.00"
}

test "an entrant who didn't qualify needs a wild card" {
  var rounds = heat_and_final()
  rounds[1].entries[0].poet = "Hind"
  expect awards_for(rounds) fails :never_qualified("Final", "Hind")

  rounds[1].entries[0].wild_card = true
  expect awards_for(rounds).prizes(1) == ["Badr 5000.00", "Hind 3000.00"]
}

test "a corrected score reranks its round, pools a new tie and moves nothing else" {
  var awards = awards_for(heat_and_final())
  changes = awards.revise([corrected("Heat", "Hind", 70)])
  expect awards.prizes(0) == ["Amna 300.00", "Badr 200.00", "Dana 50.00", "Hind 50.00"]
  expect changes.moves.map(move => "{move.round} {move.after.poet}") == ["Heat Dana", "Heat Hind"]
}

test "a corrected score is listed even if it changes no place or prize" {
  var awards = awards_for(heat_and_final())
  before = copy awards.results[0].standings[3]
  move = Move { round: "Heat", before, after: Standing { ..before, score: 61 } }
  expect awards.revise([corrected("Heat", "Hind", 61)]) == Revision { moves: [move] }
}

test "a later appeal doesn't reshuffle a tie that it leaves alone" {
  var awards = awards_for([open_round("Heat", [300, 200], "Amna 8, Badr 9")])
  _ = awards.revise([corrected("Heat", "Amna", 9)])
  expect awards.prizes(0) == ["Amna 250.00", "Badr 250.00"]
  _ = awards.revise([])
  expect awards.prizes(0) == ["Amna 250.00", "Badr 250.00"]
}

test "unawarded money is listed when it shrinks, as well as when it grows" {
  var awards = awards_for(heat_and_final(), strict)
  expect awards.revise([corrected("Heat", "Badr", 0)]).unawarded
    == [Unawarded { round: "Final", before: 0, after: 3000 }]
  expect awards.revise([corrected("Heat", "Badr", 80)]).unawarded
    == [Unawarded { round: "Final", before: 3000, after: 0 }]
}

test "a disqualification strikes the poet out of every round" {
  var awards = awards_for(heat_and_final())
  changes = awards.revise([disqualified("Badr", at_fault: each(true, false))])
  expect awards.prizes(0) == ["Amna 300.00", "Dana 200.00", "Hind 100.00", "Badr 0.00"]
  expect awards.prizes(1) == ["Amna 5000.00", "Badr 0.00"]
  expect awards.results[1].standings[1].outcome == :disqualified
  expect awards.results[1].unawarded == 3000
  expect changes.unawarded == [Unawarded { round: "Final", before: 0, after: 3000 }]
}

test "a later result stands only for an innocent poet, under a policy that lets it" {
  policy = each(lenient, strict)
  at_fault = each(true, false)
  var awards = awards_for(heat_and_final(), policy)
  _ = awards.revise([ineligible("Heat", "Badr", at_fault)])
  expect awards.results[0].standings[3].outcome == :ineligible
  if policy == lenient and not at_fault {
    expect awards.prizes(1) == ["Badr 5000.00", "Amna 3000.00"]
  } else {
    expect awards.prizes(1) == ["Amna 5000.00", "Badr 0.00"]
    expect awards.results[1].standings[1].outcome == :not_qualified
  }
}

test "a disqualification can bring back a struck result, and so cost another poet a prize" {
  var awards = awards_for(heat_and_final(), strict)
  _ = awards.revise([corrected("Heat", "Dana", 85)])
  changes = awards.revise([disqualified("Dana", at_fault: true)])
  expect amounts(changes.top_ups) == "Heat Badr 100.00, Heat Hind 100.00, Final Badr 5000.00"
  expect amounts(changes.repayments) == "Heat Dana 200.00, Final Amna 2000.00, Final Dana 75.00"
}

test "a wild card doesn't depend on an earlier round" {
  var rounds = heat_and_final()
  rounds[1].entries[1].wild_card = true
  var awards = awards_for(rounds, strict)
  _ = awards.revise([corrected("Heat", "Badr", 0)])
  expect awards.prizes(1) == ["Badr 5000.00", "Amna 3000.00"]
}

test "an appeal with a bad ruling changes nothing" {
  var awards = awards_for(heat_and_final())
  expect awards.revise([
    disqualified("Amna", true),
    corrected("Final", "Dana", 99),
  ]) fails :never_entered("Final", "Dana", none)
  expect awards.revise([]) == Revision {}
}

test "when two poets swap places, one is topped up and the other keeps or repays" {
  policy = each(lenient, strict)
  var awards = awards_for(heat_and_final(), policy)
  changes = awards.revise([corrected("Final", "Amna", 96)])
  expect amounts(changes.top_ups) == "Final Amna 2000.00"
  expect amounts(changes.protected) == if policy == lenient { "Final Badr 2000.00" } else { "" }
  expect amounts(changes.repayments) == if policy == strict { "Final Badr 2000.00" } else { "" }
}

test "protected money isn't set against a top-up in another round" {
  var awards = awards_for(heat_and_final())
  changes = awards.revise([corrected("Heat", "Amna", 75), corrected("Final", "Amna", 96)])
  expect amounts(changes.top_ups) == "Heat Badr 100.00, Final Amna 2000.00"
  expect amounts(changes.protected) == "Heat Amna 100.00, Final Badr 2000.00"
}

test "a poet who gets their place back isn't paid for it twice" {
  var awards = awards_for(heat_and_final())
  _ = awards.revise([corrected("Final", "Amna", 96)])
  changes = awards.revise([corrected("Final", "Amna", 85)])
  expect changes.top_ups.is_empty()
  expect amounts(changes.protected) == "Final Amna 2000.00"
}

test "a later finding of fault takes back what was protected, but not what's still earned" {
  var awards = awards_for(heat_and_final())
  _ = awards.revise([ineligible("Final", "Badr", at_fault: false)])
  changes = awards.revise([ineligible("Final", "Badr", at_fault: true)])
  expect amounts(changes.repayments) == "Final Badr 5000.00"
}

test "a later ruling of no fault, or a new score for a struck entry, clears nobody" {
  var awards = awards_for(heat_and_final())
  _ = awards.revise([ineligible("Final", "Badr", at_fault: true)])
  later = each(ineligible("Final", "Badr", at_fault: false), corrected("Final", "Badr", 99))
  expect awards.revise([later]).cost == Cost {}
  expect awards.findings.at_fault.has("Badr")
  expect awards.results[1].standings[1].outcome == :ineligible
}

test "a poet who should have advanced is compensated, and isn't placed in the round" {
  var awards = awards_for(heat_and_final())
  changes = awards.revise([corrected("Heat", "Dana", 85)])
  expect names(changes.should_have_advanced) == "Final Dana"
  expect names(changes.no_longer_qualified) == "Final Badr"
  expect amounts(changes.compensation) == "Final Dana 75.00"
  expect amounts(changes.top_ups) == "Heat Dana 100.00"
  expect awards.prizes(1) == ["Badr 5000.00", "Amna 3000.00"]
}

test "a struck result carries on to later rounds, but compensation covers only the round earned" {
  rounds = [
    open_round("Heat", [], "Amna 9, Badr 8, Dana 8, Hind 8, Saif 6"),
    round_after("Heat", "Semi", [], "Amna 9, Badr 8, Dana 7, Hind 6"),
    round_after("Semi", "Final", [900, 400], "Amna 9, Badr 8"),
  ]
  var awards = awards_for(rounds, strict)
  changes = awards.revise([corrected("Heat", "Amna", 1), corrected("Heat", "Saif", 10)])
  expect amounts(changes.compensation) == "Semi Saif 75.00, Final Dana 75.00"
  expect amounts(changes.top_ups) == "Final Badr 500.00"
  expect amounts(changes.repayments) == "Final Amna 900.00"
}

test "a poet who qualified at the time and stayed away isn't compensated" {
  var rounds = heat_and_final()
  _ = rounds[1].entries.pop()
  var awards = awards_for(rounds)
  expect awards.revise([corrected("Heat", "Badr", 99)]).compensation.is_empty()
}

test "a poet who took part by wild card missed nothing" {
  var rounds = heat_and_final()
  rounds[1].entries.push(Entry { poet: "Dana", score: 1, wild_card: true })
  var awards = awards_for(rounds)
  expect awards.revise([corrected("Heat", "Dana", 99)]).should_have_advanced.is_empty()
}

test "compensation is paid once, and is then protected like a prize" {
  var awards = awards_for(heat_and_final())
  expect amounts(awards.revise([corrected("Heat", "Hind", 99)]).compensation) == "Final Hind 75.00"
  expect awards.revise([corrected("Heat", "Hind", 98)]).compensation.is_empty()
  expect awards.revise([corrected("Heat", "Hind", 0)]).protected.any(line => line.amount == 75)

  regained = awards.revise([corrected("Heat", "Hind", 99)])
  expect names(regained.should_have_advanced) == "Final Hind" and regained.compensation.is_empty()
}

test "the cost is what goes out, less what comes back" {
  var awards = awards_for(heat_and_final(), Policy { ..lenient, certificate_cost: 10 })
  expect awards.revise([disqualified("Badr", at_fault: true)]).cost
    == Cost { top_ups: 2200, compensation: 75, certificates: 30, repayments: 5200, total: -2895 }
}

test "one name in two spellings is refused, whether they're in two rounds or in one" {
  (first, second) = each(double_spellings)
  rounds = each(nabati_and_fusha(first, second), [open_round("Heat", [], "{first} 9, {second} 8")])
  expect awards_for(rounds) fails :two_spellings(one, other) and one == first and other == second
}

test "a disqualification leaves a poet with a similar name alone" {
  (first, second) =
    each(("حسن", "حسين"), ("عمر", "عمرو"), ("علاء", "علا"), ("Mohammed", "Muhammad"))
  var awards = awards_for(nabati_and_fusha(first, second))
  fusha = copy awards.results[1]
  changes = awards.revise([disqualified(first, at_fault: true)])
  expect awards.results[1] == fusha
  expect amounts(changes.repayments) == "Nabati {first} 1000.00"
  expect amounts(changes.top_ups) == "Nabati Hind 500.00"
  expect changes.cost.total == -500
}

test "a disqualification reaches every round that has the poet's name" {
  (one, other) = each(("Nabati", "Fusha"), ("Heat 1-2", "Heat 12"))
  var rounds = nabati_and_fusha("أحمد", "أحمد")
  rounds[0].name = one
  rounds[1].name = other
  var awards = awards_for(rounds)
  changes = awards.revise([disqualified("أحمد", at_fault: true)])
  expect amounts(changes.repayments) == "{one} أحمد 1000.00, {other} أحمد 5000.00"
  expect amounts(changes.top_ups) == "{one} Hind 500.00, {other} Hind 3000.00"
  expect changes.cost.total == -2500
}

test "a ruling needs the poet's exact spelling" {
  (name, other) = each(double_spellings)
  var awards = awards_for(nabati_and_fusha(name, name))
  expect awards.revise([disqualified(other, true)]) fails :unknown_poet(_, some(exact))
    and exact == name
  expect awards.revise([ineligible("Fusha", other, true)]) fails :never_entered("Fusha", _, some(_))
  expect awards.revise([corrected("Fusha", other, 1)]) fails :never_entered("Fusha", _, some(_))
}

test "places can have equal prizes, or a prize of zero" {
  final = open_round("Final", [500, 500, 0], "Mariam 96, Rashid 93, Khalid 90")
  var awards = awards_for([final], strict)
  changes = awards.revise([corrected("Final", "Khalid", 97)])
  expect amounts(changes.top_ups) == "Final Khalid 500.00"
  expect amounts(changes.repayments) == "Final Rashid 500.00"
  expect changes.protected.is_empty() and changes.cost.total == 0
}

test "what's unpaid is listed again, but isn't the next appeal's cost, and nobody is named again" {
  var awards = awards_for(heat_and_final())
  first = awards.revise([disqualified("Badr", at_fault: true)])
  awards.track_payments()
  expect awards.revise([]) == Revision {
    top_ups: first.top_ups,
    compensation: first.compensation,
    repayments: first.repayments,
    cost: Cost { ..first.cost, brought_forward: -2925, total: 0 },
    carries_forward: true,
  }
}

test "an unpaid top-up or compensation lapses, and isn't protected" {
  var awards = awards_for(heat_and_final())
  _ = awards.revise([corrected("Heat", "Dana", 85)])
  awards.track_payments()
  changes = awards.revise([corrected("Heat", "Dana", 70)])
  expect amounts(changes.top_ups + changes.compensation + changes.protected) == ""
  expect changes.cost == Cost { brought_forward: 175, total: -175 }
}

test "a refused appeal doesn't settle the one before it" {
  var awards = awards_for(heat_and_final())
  _ = awards.revise([corrected("Heat", "Dana", 85)])
  expect awards.revise([disqualified("Nobody", at_fault: true)]) fails :unknown_poet(_, none)
  awards.track_payments()
  expect awards.revise([]).cost.brought_forward == 175
}

test "the next appeal starts from the payments that were recorded" {
  var awards = awards_for(heat_and_final())
  _ = awards.revise([disqualified("Badr", at_fault: true)])
  awards.record(settled("Dana"))
  awards.record(paid("Final", "Amna", 1500))
  awards.record(collected("Heat", "Badr", 200))
  awards.record(written_off("Final", "Badr", 1000))
  changes = awards.revise([])
  expect amounts(changes.top_ups) == "Heat Hind 100.00, Final Amna 500.00"
  expect amounts(changes.repayments) == "Final Badr 4000.00"
  expect changes.compensation.is_empty() and changes.cost.total == 0
}

test "a refused payment changes nothing, not even whether payments are tracked" {
  var awards = awards_for(heat_and_final())
  _ = awards.revise([disqualified("Badr", at_fault: true)])
  before = copy awards.books
  expect awards.record(paid("Final", "Amna", 2000.01)) fails :more_than_outstanding(:pay, _, left)
    and left == 2000
  expect awards.record(paid("Final", "Hind", 1)) fails :more_than_outstanding(:pay, _, nothing)
    and nothing == 0
  expect awards.record(collected("Final", "Amna", 1)) fails :more_than_outstanding(:collect, _, _)
  expect awards.record(written_off("Final", "Badr", each(0, -1))) fails :not_above_zero(_)
  expect awards.record(paid("Semi", "Amna", 1)) fails :unknown_round("Semi", none)
  expect awards.record(each(paid("Final", "Anna", 1), settled("Anna"))) fails :unknown_poet(
    "Anna",
    none,
  )
  expect awards.books == before and awards.revise([]) == Revision {}
}

test "a return can be for an earlier appeal's payment, and is then brought forward" {
  var awards = awards_for(heat_and_final())
  _ = awards.revise([disqualified("Badr", at_fault: true)])
  expect awards.record(returned("Final", "Dana", 75)) fails :more_than_recorded(_, _, false)
  awards.record(settled())
  _ = awards.revise([])
  awards.record(returned("Final", "Dana", 75))
  changes = awards.revise([])
  expect amounts(changes.compensation) == "Final Dana 75.00"
  expect changes.should_have_advanced.is_empty()
  expect changes.cost == Cost { compensation: 75, brought_forward: 75 }
}

test "a poet who repaid compensation that then comes back is shown as owed it, and is paid once" {
  var awards = awards_for(heat_and_final(), strict)
  _ = awards.revise([corrected("Heat", "Dana", 85)])
  awards.record(settled())
  _ = awards.revise([corrected("Heat", "Dana", 70)])
  awards.record(settled())
  awards.record(returned("Final", "Dana", 75))
  own = awards.statement_for("Dana")
  expect own.rounds[1].holds == -75 and own.to_pay == 75
  expect amounts(awards.revise([]).top_ups) == "Final Dana 75.00"

  awards.record(settled())
  line = awards.statement_for("Dana").rounds[1]
  expect (line.paid, line.collected, line.holds, line.to_pay) == (75, 75, 0, 0)
}
