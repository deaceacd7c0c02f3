// What Awards.revise claims of an appeal, in the order of its claims. `before` and `after` are the
// awards on each side of the appeal, and `changes` is what it returned. Only claims use this.
part of awards

// Everything that's outstanding is listed once, with the true sums, and nothing else is.
spec fn lists_outstanding(changes: Revision, before: Awards, after: Awards) -> Bool {
  every at, round in after.competition.rounds {
    every poet: Text {
      changes.in_round(round.name)
        .lists(after.balance(before, at, poet), after.has_missed(at, poet))
    }
  }
}

// The other rules look at a round at a time, so they'd miss a line about one that doesn't exist.
spec fn lists_only_real_rounds(changes: Revision, competition: Competition) -> Bool {
  every name: Text {
    competition.rounds.any(round => round.name == name)
      or identical(changes.in_round(name), Revision {})
  }
}

// A poet is named once, by the appeal that earns them a place that they missed or takes one away.
spec fn lists_entitlements(changes: Revision, before: Awards, after: Awards) -> Bool {
  before.results.size == after.results.size and every at, round in after.competition.rounds {
    every poet: Text {
      times_named(changes.in_round(round.name).should_have_advanced, poet)
          == Int(after.has_missed(at, poet) and not before.has_missed(at, poet))
        and times_named(changes.in_round(round.name).no_longer_qualified, poet) == Int(
          before.results[at].qualified.has(poet) and not after.results[at].qualified.has(poet)
        )
    }
  }
}

// Exactly the standings, certificates and unawarded sums that have changed are listed.
spec fn lists_changed_results(changes: Revision, before: Awards, after: Awards) -> Bool {
  before.results.size == after.results.size and every at, round in after.competition.rounds {
    changes.in_round(round.name).lists_moves(round, before.results[at], after.results[at])
  }
}

// Each subtotal is the sum of its lines, and the total leaves out what was brought forward.
spec fn cost_matches_lines(changes: Revision, policy: Policy) -> Bool {
  has_true_subtotals(changes.cost, changes, policy.certificate_cost)
    and changes.cost.total.units
      == fils_spent(changes, policy.certificate_cost) - changes.cost.brought_forward.units
}

// The total is the change in what the poets will hold, and the price of the new certificates. What
// was outstanding is brought forward, unless it's taken as settled.
spec fn cost_matches_accounts(changes: Revision, before: Awards, after: Awards) -> Bool {
  issued = changes.certificates.count(change => change.issued is not none)
  printing = after.policy.certificate_cost.units * issued
  brought_forward = if after.is_tracking { before.fils_outstanding() } else { 0 }
  changes.cost.total.units == after.total_once_settled() - before.total_once_settled() + printing
    and changes.cost.brought_forward.units == brought_forward
}

// An appeal moves no money itself, apart from settling the one before if nothing is tracked. Nor
// does it change who was invited to a round.
spec fn carries_books_over(before: Awards, after: Awards) -> Bool {
  every at in 0..after.results.size {
    every poet: Text {
      is_carried_over(before, after, at, poet)
        and after.was_invited(at, poet) == before.was_invited(at, poet)
    }
  }
}

spec fn is_carried_over(before: Awards, after: Awards, at: Int, poet: Text) -> Bool {
  was = before.account(at, poet)
  if before.is_tracking {
    after.account(at, poet).no_money_moved_since(was)
  } else {
    after.account(at, poet).flow_since(was) == was.flow_to_settle(is_assumed: true)
  }
}

// Each poet ends up with their due, and with what the policy protects of what the appeal before
// left them.
spec fn starts_from_settled(before: Awards, after: Awards) -> Bool {
  every at in 0..after.results.size {
    every poet: Text {
      after.account(at, poet).once_settled() == fair_holding(
        before.account(at, poet).once_settled(),
        after.due(at, poet),
        after.findings.at_fault.has(poet),
        after.policy.overpayments,
      )
    }
  }
}
