// Everything that one appeal changes.
import json { Json }
import ./ledger { Payment }
import ./results { RoundResult, Standing }

pub data Revision is Json {
  moves: List<Move> = [],
  top_ups: List<Payment> = [],
  repayments: List<Payment> = [],
  protected: List<Payment> = [],  // What innocent poets keep beyond their due.
}

// A change to a poet's score, place or prize in one round.
pub data Move { round: Text, before: Standing, after: Standing }

pub fn moves_between(before: RoundResult, after: RoundResult) -> List<Move> {
  earlier = before.by_poet()
  after.standings.filter_map(standing => {
    was = earlier.get(standing.poet) else panic("a round's entrants never change")
    if was == standing { none } else { Move { round: after.round, before: was, after: standing } }
  })
}
