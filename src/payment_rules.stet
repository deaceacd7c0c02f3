// What each poet is due and may keep for a round, in fils. Only claims use this, and it shares no
// decision with the code that it checks.
import ./account { Account }
import ./competition { Round }
import ./ledger { Payment }
import ./policy { Overpayments }
import ./results { RoundResult }

// Whether a poet has earned a place in a round that they weren't invited to and didn't enter.
pub spec fn has_missed(poet: Text, round: Round, judged: RoundResult, invited: Set<Text>) -> Bool {
  judged.qualified.has(poet)
    and not invited.has(poet)
    and every entry in round.entries { entry.poet != poet }
}

pub spec fn fils_due(poet: Text, round: Round, judged: RoundResult, invited: Set<Text>) -> Int {
  if round.qualifying is some(qualifying) and has_missed(poet, round, judged, invited) {
    return qualifying.compensation.units
  }

  fils_won(poet, judged)
}

pub spec fn fils_won(poet: Text, judged: RoundResult) -> Int {
  judged.standings.sum(standing => if standing.poet == poet { standing.prize().units } else { 0 })
}

// What the policy leaves with a poet who held `held`, once they're due `due`.
pub spec fn fair_holding(held: Int, due: Int, at_fault: Bool, overpayments: Overpayments) -> Int {
  if held <= due or at_fault { return due }
  match overpayments {
    :keep => held
    :keep_up_to(limit) => min(held, due + limit.units)
    :repay => due
  }
}

// How one poet's money for one round stands just after an appeal's rulings.
pub spec data Balance { poet: Text, was_due: Int, now: Account }

// Whether the balance has one true line for `amount`, or none if that isn't positive.
pub spec fn is_listed(lines: [Payment], balance: Balance, amount: Int) -> Bool {
  own = lines.filter(line => line.poet == balance.poet)
  if amount <= 0 { return own.size == 0 }
  own.size == 1
    and own[0].amount.units == amount
    and own[0].paid == balance.now.holds
    and own[0].due == balance.now.due
}

// Protected money is only news if what's due has changed.
pub spec fn Balance.newly_protected(self) -> Int {
  if @now.due.units == @was_due { 0 } else { @now.protected.units }
}
