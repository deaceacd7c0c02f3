// Who was wrongly left out of a round, and what each poet is due for it.
import ./competition { Round }
import ./money { Aed }
import ./payment_rules { fils_won }
import ./results { RoundResult }

// `invited` has the poets who qualified when the round was held. One of those who stayed away had
// their chance, so they didn't miss it.
pub fn missed_by(round: Round, qualified: Set<Text>, invited: Set<Text>) -> Set<Text> {
  claim every poet: Text {
    result.has(poet)
      == (qualified.has(poet)
        and not invited.has(poet)
        and not round.entries.any(entry => entry.poet == poet))
  }

  entrants = Set.of(round.entries.map(entry => Text(entry.poet)))
  qualified.difference(invited).difference(entrants)
}

// An entrant is due their prize, and a poet who missed the round is due its compensation.
pub fn dues(round: Round, judged: RoundResult, missed: Set<Text>) -> Map<Text, Aed> {
  proved require judged.standings.all_distinct(standing => standing.poet)
  claim every poet: Text {
    (result.get(poet) else 0).units
      == if round.qualifying is some(qualifying) and missed.has(poet) {
        qualifying.compensation.units
      } else {
        fils_won(poet, judged)
      }
  }

  var amounts = Map<Text, Aed>()
  for at, standing in judged.standings {
    invariant every poet: Text {
      (amounts.get(poet) else 0).units
        == judged.standings[..at].sum(one => if one.poet == poet { one.prize().units } else { 0 })
    }

    amounts[standing.poet] = standing.prize()
  }

  if round.qualifying is some(qualifying) {
    for poet in missed { amounts[poet] = qualifying.compensation }
  }

  amounts
}
