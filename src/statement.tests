// Tries the statements of random competitions, as appeals are heard and payments are recorded.
import random
import ./awards { Awards }
import ./generated { random_competition, random_rulings, record_some }
import ./model { Model, poets }
import ./samples { paid, returned, settled }

fn Line.sums(self) -> List<Aed> {
  [@first_won, @paid, @collected, @holds, @due, @protected, @written_off, @to_pay, @to_collect]
}

fn Totals.sums(self) -> List<Aed> {
  [
    @paid,
    @collected,
    @written_off,
    @to_pay,
    @to_collect,
    @certificates,
    @spent_so_far,
    @cost_once_settled,
  ]
}

fn PoetStatement.words(self) -> List<Text> {
  @rounds.map(line => "{line.round} {line.sums().map(sum => sum.units)}")
    + ["{@poet} +{@to_pay.units} -{@to_collect.units}"]
}

fn expect_to_match(awards: Awards, model: Model) {
  whole = awards.statement()
  expect whole.poets.map(one => one.words())
    == model.changed_poets().map(poet => model.statement_for(poet))
  expect whole.totals.sums().map(sum => sum.units) == model.totals()
  for poet in poets {
    if model.has_poet(poet) {
      expect awards.statement_for(poet).words() == model.statement_for(poet)
    } else {
      expect awards.statement_for(poet) fails :unknown_poet(_, none)
    }
  }
}

test "the statements match the model before and after each appeal's payments" {
  var rng = random.new(each(0..500))
  var (awards, model) = random_competition(edit rng)
  expect_to_match(awards, model)
  for _ in 0..5 {
    rulings = random_rulings(edit rng, awards.competition)
    _ = awards.revise(rulings)
    _ = model.appeal(rulings)
    expect_to_match(awards, model)
    _ = record_some(edit rng, edit awards, edit model)
    expect_to_match(awards, model)
  }
}

// It also falls by any protected or forgiven money that's returned.
test "the cost once settled is the appeals' totals and the write-offs, and settling spends it" {
  var rng = random.new(each(0..500))
  var (awards, model) = random_competition(edit rng)
  var cost: Aed = 0
  for _ in 0..5 {
    rulings = random_rulings(edit rng, awards.competition)
    cost += awards.revise(rulings).cost.total
    _ = model.appeal(rulings)
    var replay = copy model
    for transaction in record_some(edit rng, edit awards, edit model) {
      kept = replay.kept()
      expect replay.record(transaction)
      if transaction is :written_off(sum) { cost += sum.amount }
      if transaction is :returned(_) { cost -= Aed.units(kept - replay.kept()) }
    }

    expect awards.statement().totals.cost_once_settled == cost
  }

  awards.record(settled())
  totals = awards.statement().totals
  expect totals.spent_so_far == cost and totals.to_pay == 0 and totals.to_collect == 0
}

test "settling after each appeal is the same as recording nothing" {
  var rng = random.new(each(0..300))
  var (untracked, _) = random_competition(edit rng)
  var tracked = copy untracked
  for _ in 0..4 {
    rulings = random_rulings(edit rng, tracked.competition)
    var changes = tracked.revise(rulings)
    changes.carries_forward = false
    expect changes == untracked.revise(rulings) and tracked.statement() == untracked.statement()
    tracked.record(settled())
  }
}

test "paying a sum and recording its return leaves the statement as it was" {
  var rng = random.new(each(0..300))
  var (awards, model) = random_competition(edit rng)
  for _ in 0..4 {
    rulings = random_rulings(edit rng, awards.competition)
    _ = awards.revise(rulings)
    _ = model.appeal(rulings)
    _ = record_some(edit rng, edit awards, edit model)
    before = awards.statement()
    for own in before.poets {
      for line in own.rounds.filter(one => one.to_pay > 0) {
        amount = Aed.units(1 + rng.below(line.to_pay.units))
        var after = copy awards
        after.record(paid(line.round, own.poet, amount))
        after.record(returned(line.round, own.poet, amount))
        expect after.statement() == before
      }
    }
  }
}
