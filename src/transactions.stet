// What the academy and the poets have really done about the money that was outstanding.
import json { Json }
import ./account { Account, Flow }
import ./money { Aed }

pub type Transaction =
  | paid(Sum)         // The academy paid a top-up or compensation.
  | collected(Sum)    // The poet repaid.
  | written_off(Sum)  // The academy gave up collecting this much.
  | returned(Sum)     // The bank sent back a top-up or compensation.
  | settled(Whose)    // Everything outstanding was paid or collected.

pub Transaction is Json { tag = :member("type") }

// Any amount can be read, so that a wrong one is refused along with its limit.
pub data Sum { round: Text, poet: Text, amount: Aed }

// With no poet, it's everyone's.
pub data Whose { poet: Text? = none }

// Whether `after` is just what the transaction makes of a poet's account for a round.
pub spec fn Transaction.turns(
  self,
  round: Text,
  poet: Text,
  before: Account,
  after: Account,
) -> Bool {
  flow = after.flow_since(before)
  match self {
    :paid(sum) => flow == Flow { paid: sum.fils_for(round, poet) }
    :collected(sum) => flow == Flow { collected: sum.fils_for(round, poet) }
    :written_off(sum) => flow == Flow { written_off: sum.fils_for(round, poet) }
    :returned(sum) if sum.round != round or sum.poet != poet => after == before
    :returned(sum) => flow == Flow { paid: -sum.amount.units }
    :settled(whose) if whose.poet is some(other) and other != poet => after == before
    :settled(_) => after.only_settled_since(before, is_assumed: false)
      and after.to_pay == 0
      and after.to_collect == 0
  }
}

pub spec fn Sum.fils_for(self, round: Text, poet: Text) -> Int {
  if @round == round and @poet == poet { @amount.units } else { 0 }
}
