// What the academy and the poets have really done about the money that was outstanding.
import json { Json }
import ./account { Account }
import ./money { Aed }

pub type Transaction =
  | paid(Sum)         // The academy paid a top-up or compensation.
  | collected(Sum)    // The poet repaid.
  | written_off(Sum)  // The academy gave up collecting this much.
  | returned(Sum)     // The bank sent back a top-up or compensation.
  | settled(Whose)    // Everything outstanding was paid or collected.

pub Transaction is Json { tag = :member("type") }

// Any amount can be read, so that a wrong one is refused along with its limit.
pub data Sum { round: Text, poet: Text, amount: Aed }

// With no poet, it's everyone's.
pub data Whose { poet: Text? = none }

// Whether `after` is just what the transaction makes of a poet's account for a round.
pub spec fn Transaction.turns(
  self,
  round: Text,
  poet: Text,
  before: Account,
  after: Account,
) -> Bool {
  match self {
    :paid(sum) => after.follows(before, sum.fils_for(round, poet), 0, 0)
    :collected(sum) => after.follows(before, 0, sum.fils_for(round, poet), 0)
    :written_off(sum) => after.follows(before, 0, 0, sum.fils_for(round, poet))
    :returned(sum) if sum.round != round or sum.poet != poet => after == before
    :returned(sum) => after.follows(before, -sum.amount.units, 0, 0)
    :settled(whose) if whose.poet is some(other) and other != poet => after == before
    :settled(_) =>
      after.settles(before, is_assumed: false) and after.to_pay == 0 and after.to_collect == 0
  }
}

pub spec fn Sum.fils_for(self, round: Text, poet: Text) -> Int {
  if @round == round and @poet == poet { @amount.units } else { 0 }
}
