// Tries the library on small random competitions, in which ties and odd fils are common.
import random { Rng }
import ./awards { Awards }
import ./certificates { Certificate }
import ./competition { Competition, Entry, Qualifying, Round, Source }
import ./ledger { Payment }
import ./model { Model, poets }
import ./money { Aed, Amount }
import ./policy { Policy }
import ./ranking { Score }
import ./results { Standing }
import ./revision { Revision }
import ./rulings { Correction, Ruling }
import ./samples {
  collected, corrected, disqualified, ineligible, paid, returned, settled, written_off,
}
import ./transactions { Transaction }

fn fils(edit rng: Rng, below: Int) -> Amount { Aed.units(rng.below(below)) }

fn random_round(edit rng: Rng, name: Text, model: Model) -> Round {
  var round = Round { name, entries: [] }
  for _ in 0..rng.below(5) { round.prizes.push(fils(edit rng, 40)) }
  round.prizes.sort_by(prize => -prize.units)
  if rng.below(3) == 0 { round.certificates = rng.below(5) }
  if rng.below(2) == 0 {
    round.tie_breaks = ["diction", "metre", "rhyme"]
    rng.shuffle(edit round.tie_breaks)
    round.tie_breaks.truncate(1 + rng.below(3))
  }

  var from = List<Source>()
  for earlier in model.rounds {
    if rng.below(3) > 0 {
      from.push(Source { round: earlier.name, places: rng.below(5) })
    }
  }

  rng.shuffle(edit from)
  if not from.is_empty() {
    round.qualifying = Qualifying {
      from,
      tie_at_cut: if rng.below(2) == 0 { :all_advance } else { :none_advance },
      compensation: fils(edit rng, 9),
    }
  }

  for poet in poets {
    wild_card = rng.below(10) == 0
    is_invited = round.qualifying is none or model.qualifies(round, poet)
    if not wild_card and (not is_invited or rng.below(8) == 0) { continue }
    var entry = Entry { poet, score: Score(rng.below(4)), wild_card }
    var marks = copy round.tie_breaks
    rng.shuffle(edit marks)
    for mark in marks { entry.marks[mark] = Score(rng.below(2)) }
    round.entries.push(entry)
  }

  rng.shuffle(edit round.entries)
  round
}

pub fn random_competition(edit rng: Rng) -> (Awards, Model) {
  policy = Policy {
    overpayments: match rng.below(3) {
      0 => :keep
      1 => :keep_up_to(fils(edit rng, 9))
      else => :repay
    },
    later_results: if rng.below(2) == 0 { :stand } else { :struck },
    certificate_cost: fils(edit rng, 5),
  }

  var model = Model { policy }
  var names: List<Text> = ["A", "B", "C", "D", "E", "F"]
  rng.shuffle(edit names)
  for name in names[..1 + rng.below(names.size)] { model.hold(random_round(edit rng, name, model)) }

  (Awards.new(Competition { rounds: model.rounds }, policy), model)
}

pub fn random_rulings(edit rng: Rng, competition: Competition) -> List<Ruling> {
  var rulings = List<Ruling>()
  for round in competition.rounds {
    for entry in round.entries {
      at_fault = rng.below(3) == 0
      match rng.below(40) {
        0 => rulings.push(disqualified(entry.poet, at_fault))
        1 | 2 => rulings.push(ineligible(round.name, entry.poet, at_fault))
        3..=7 => {
          var correction = Correction {
            round: round.name,
            poet: entry.poet,
            score: Score(rng.below(4)),
            at_fault,
          }

          for mark in round.tie_breaks {
            if rng.below(2) == 0 { correction.marks[mark] = Score(rng.below(2)) }
          }

          rulings.push(:correct_score(correction))
        }
        else => {}
      }
    }
  }

  rng.shuffle(edit rulings)
  rulings
}

// Many of these are for all or part of what's outstanding or paid, and many others must be refused.
pub fn random_transactions(edit rng: Rng, model: Model) -> List<Transaction> {
  var transactions = List<Transaction>()
  if rng.below(4) == 0 { return transactions }
  for round in model.rounds {
    for poet in poets {
      sent = model.paid.get((round.name, poet)) else 0
      if sent > 0 and rng.below(4) == 0 {
        transactions.push(returned(round.name, poet, Aed.units(sent)))
      }

      recorded = model.recorded.get((round.name, poet)) else 0
      if 0 < recorded < sent and rng.below(4) == 0 {
        transactions.push(returned(round.name, poet, Aed.units(recorded)))
      }

      if rng.below(4) == 0 {
        most = sent + model.to_pay((round.name, poet))
        transactions.push(returned(round.name, poet, Aed.units(rng.below(most + 3) - 1)))
      }

      outstanding = model.to_pay((round.name, poet)) + model.to_collect((round.name, poet))
      if outstanding == 0 and rng.below(10) > 0 { continue }
      for _ in 0..rng.below(4) {
        amount = Aed.units(rng.below(outstanding + 3) - 1)
        transactions.push(match rng.below(10) {
          0..=2 => paid(round.name, poet, amount)
          3..=5 => collected(round.name, poet, amount)
          6..=8 => written_off(round.name, poet, amount)
          else => settled(poet)
        })
      }
    }
  }

  if rng.below(6) == 0 { transactions.push(settled()) }
  rng.shuffle(edit transactions)
  transactions
}

// Offers the same transactions to both, and returns those that were accepted.
pub fn record_some(edit rng: Rng, edit awards: Awards, edit model: Model) -> List<Transaction> {
  var accepted = List<Transaction>()
  for transaction in random_transactions(edit rng, model) {
    if model.record(transaction) {
      awards.record(transaction)
      accepted.push(transaction)
    } else {
      expect awards.record(transaction) fails _
    }
  }

  accepted
}

fn payment_lines(kind: Str, payments: [Payment]) -> List<Text> {
  payments.map(
    line => "{kind} {line.round} {line.poet} {line.amount.units} {line.paid.units} {line.due.units}"
  )
}

fn wording(certificate: Certificate?) -> Text {
  if certificate is some(one) { "{one.place} {one.joint}" } else { "none" }
}

fn standing_words(standing: Standing) -> Text {
  outcome: Text = match standing.outcome {
    :placed(at) => "placed {at.place} {at.tied} {at.prize.units}"
    :disqualified => "disqualified"
    :ineligible => "ineligible"
    :not_qualified => "not qualified"
  }

  "{standing.poet} {standing.score} {outcome}"
}

fn result_lines(awards: Awards) -> List<Text> {
  var lines = List<Text>()
  for judged in awards.results {
    lines += judged.standings.map(standing => "{judged.round} {standing_words(standing)}")
    lines += judged.qualified.keys().sorted().map(poet => "{judged.round} qualified {poet}")
    lines.push("{judged.round} unawarded {judged.unawarded.units}")
  }

  lines
}

fn revision_lines(changes: Revision) -> List<Text> {
  cost = changes.cost
  var lines: List<Text> = [
    "cost {cost.total.units}",
    "cost of top-ups {cost.top_ups.units}",
    "cost of compensation {cost.compensation.units}",
    "cost of certificates {cost.certificates.units}",
    "cost of repayments {cost.repayments.units}",
    "brought forward {cost.brought_forward.units}",
  ]
  lines += changes.moves.map(
    one => "move {one.round} {standing_words(one.before)} to {standing_words(one.after)}"
  )
  lines += changes.unawarded.map(
    one => "unawarded {one.round} {one.before.units} to {one.after.units}"
  )
  lines += changes.certificates.map(
    one => "certificate {one.round} {one.poet} {wording(one.withdrawn)} to {wording(one.issued)}"
  )
  lines += changes.should_have_advanced.map(one => "should have advanced {one.round} {one.poet}")
  lines += changes.no_longer_qualified.map(one => "no longer qualified {one.round} {one.poet}")
  lines += payment_lines("top-up", changes.top_ups)
  lines += payment_lines("compensation", changes.compensation)
  lines += payment_lines("repayment", changes.repayments)
  lines += payment_lines("protected", changes.protected)
  lines.sorted()
}

test "a series of appeals matches the model" {
  var rng = random.new(each(0..1000))
  var (awards, model) = random_competition(edit rng)
  expect result_lines(awards) == model.results()
  for _ in 0..4 {
    rulings = random_rulings(edit rng, awards.competition)
    expect revision_lines(awards.revise(rulings)) == model.appeal(rulings)
    expect result_lines(awards) == model.results()
  }
}

test "a series of appeals matches the model when payments are tracked" {
  var rng = random.new(each(0..1000))
  var (awards, model) = random_competition(edit rng)
  first_tracked = rng.below(3)
  for at in 0..5 {
    rulings = random_rulings(edit rng, awards.competition)
    expect revision_lines(awards.revise(rulings)) == model.appeal(rulings)
    expect result_lines(awards) == model.results()
    if at >= first_tracked { _ = record_some(edit rng, edit awards, edit model) }
    if at == first_tracked and rng.below(2) == 0 {
      awards.track_payments()
      model.is_tracking = true
    }
  }
}

test "any entrant who needs a wild card is refused without it" {
  var rng = random.new(each(0..200))
  (awards, model) = random_competition(edit rng)
  for at, round in model.rounds {
    for number, entry in round.entries {
      if round.qualifying is none or model.qualifies(round, entry.poet) { continue }
      var rounds = copy model.rounds
      rounds[at].entries[number].wild_card = false
      expect Awards.new(Competition { rounds }, awards.policy) fails :never_qualified(name, poet)
        and name == round.name
        and poet == entry.poet
    }
  }
}

test "a prize table is refused exactly when it rises, at the first place where it does" {
  var rng = random.new(each(0..500))
  (awards, model) = random_competition(edit rng)
  var rounds = copy model.rounds
  at = rng.below(rounds.size)
  prizes = List<Amount>.filled_by(rng.below(7), _ => fils(edit rng, 3))
  rounds[at].prizes = prizes

  // This is how many places from the top are in order.
  in_order = List.filled_by(prizes.size, n => prizes[..=n].reversed()).count(top => top.is_sorted())
  if in_order == prizes.size {
    _ = Awards.new(Competition { rounds }, awards.policy)
  } else {
    expect Awards.new(Competition { rounds }, awards.policy) fails :rising_prizes(name, place)
      and name == rounds[at].name
      and place == in_order
  }
}

test "an appeal with no rulings, or one that's heard again, changes nothing" {
  var rng = random.new(each(0..500))
  var (awards, _) = random_competition(edit rng)
  expect awards.revise([]) == Revision {}
  for _ in 0..3 {
    rulings = random_rulings(edit rng, awards.competition)
    _ = awards.revise(rulings)
    settled = copy awards.results
    expect awards.revise(rulings) == Revision {} and awards.results == settled
  }
}

test "one poet's disqualification costs no other poet a place or a fils" {
  var rng = random.new(each(0..500))
  var (awards, _) = random_competition(edit rng)
  cheat = (awards.competition.rounds[0].entries.first() else return).poet
  changes = awards.revise([disqualified(cheat, at_fault: true)])
  expect (changes.repayments + changes.protected).all(line => line.poet == cheat)
  expect changes.no_longer_qualified.all(line => line.poet == cheat)
  for move in changes.moves {
    if move.after.poet == cheat { continue }
    expect move.before.outcome is :placed(was)
      and move.after.outcome is :placed(now)
      and now.place <= was.place
  }
}

test "an appeal moves nothing in a round that it doesn't reach" {
  var rng = random.new(each(0..500))
  var (awards, _) = random_competition(edit rng)
  _ = awards.revise(random_rulings(edit rng, awards.competition))
  rounds = copy awards.competition.rounds
  round = rounds[rng.below(rounds.size)]
  poet = (rng.choice(round.entries) else return).poet

  var reached = Set<Text>.of([round.name])
  for later in rounds {
    if later.qualifying is some(qualifying)
        and qualifying.from.any(source => reached.has(source.round)) {
      reached.add(later.name)
    }
  }

  before = copy awards.results
  changes = awards.revise([corrected(round.name, poet, Score(rng.below(4)))])
  payments = changes.top_ups + changes.compensation + changes.repayments + changes.protected
  expect payments.all(line => reached.has(line.round))
  for at, was in before { expect reached.has(was.round) or awards.results[at] == was }
}
