// Tries returns on random competitions, in which some appeals are taken as settled. These tests go
// by the statements alone, since the model would share a mistake in the rule for returns.
import random { Rng }
import ./awards { Awards }
import ./generated { random_competition, random_rulings }
import ./money { Aed }
import ./samples { paid, returned, settled }

// What the statement shows as paid, for each round and poet.
fn shown_as_paid(awards: Awards) -> Map<(Text, Text), Aed> {
  var sums = Map<(Text, Text), Aed>()
  for own in awards.statement().poets {
    for line in own.rounds { sums[(line.round, own.poet)] = line.paid }
  }

  sums
}

fn part_of(edit rng: Rng, amount: Aed) -> Aed { Aed.units(1 + rng.below(amount.units)) }

// Half of the time, this records nothing.
fn pay_some(edit rng: Rng, edit awards: Awards) {
  if rng.below(2) == 0 { return }
  for own in awards.statement().poets {
    if rng.below(2) == 0 {
      awards.record(settled(own.poet))
      continue
    }

    for line in own.rounds.filter(one => one.to_pay > 0) {
      awards.record(paid(line.round, own.poet, part_of(edit rng, line.to_pay)))
    }
  }
}

test "exactly the money that was recorded as paid can be returned, and only once" {
  var rng = random.new(each(0..300))
  var (awards, _) = random_competition(edit rng)
  var recorded = Map<(Text, Text), Aed>()
  for _ in 0..5 {
    _ = awards.revise(random_rulings(edit rng, awards.competition))
    before = shown_as_paid(awards)
    pay_some(edit rng, edit awards)
    for (round, poet), shown in shown_as_paid(awards) {
      edit limit = recorded.get_or_insert((round, poet), 0)
      limit += shown - (before.get((round, poet)) else 0)
      expect awards.record(returned(round, poet, limit + 0.01)) fails _
      if limit == 0 { continue }

      amount = part_of(edit rng, limit)
      awards.record(returned(round, poet, amount))
      limit -= amount
    }
  }
}

fn expect_same_for_others(one: Awards, other: Awards, poet: Text) {
  expect one.statement().poets.filter(own => own.poet != poet)
    == other.statement().poets.filter(own => own.poet != poet)
}

test "a return changes no other poet's statement, then or after any later appeal" {
  var rng = random.new(each(0..300))
  var (awards, _) = random_competition(edit rng)
  for _ in 0..1 + rng.below(4) {
    _ = awards.revise(random_rulings(edit rng, awards.competition))
    pay_some(edit rng, edit awards)
  }

  for (round, poet), shown in shown_as_paid(awards) {
    if shown == 0 { continue }
    var after = copy awards, without = copy awards
    after.record(returned(round, poet, part_of(edit rng, shown))) catch _ { continue }
    expect_same_for_others(after, without, poet)
    for _ in 0..3 {
      rulings = random_rulings(edit rng, awards.competition)
      _ = after.revise(rulings)
      _ = without.revise(rulings)
      expect_same_for_others(after, without, poet)
      if rng.below(2) == 0 {
        after.record(settled())
        without.record(settled())
      }
    }
  }
}
