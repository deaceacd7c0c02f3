// Everything that one appeal changes.
import json { Json }
import ./ledger { Payment }
import ./results { RoundResult, Standing }

pub data Revision is Json {
  moves: List<Move> = [],
  should_have_advanced: List<Entitlement> = [],
  no_longer_qualified: List<Entitlement> = [],
  top_ups: List<Payment> = [],
  compensation: List<Payment> = [],  // This is for missed rounds.
  repayments: List<Payment> = [],
  protected: List<Payment> = [],  // What innocent poets keep beyond their due.
}

// A change to a poet's score, place or prize in one round.
pub data Move { round: Text, before: Standing, after: Standing }

// A poet's right to a place in a later round.
pub data Entitlement { round: Text, poet: Text }

pub fn moves_between(before: RoundResult, after: RoundResult) -> List<Move> {
  earlier = before.by_poet()
  after.standings.filter_map(standing => {
    was = earlier.get(standing.poet) else panic("a round's entrants never change")
    if was == standing { none } else { Move { round: after.round, before: was, after: standing } }
  })
}
