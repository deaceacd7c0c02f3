// The library's entry point: what a finished competition has awarded, and how an appeal revises it.
import ./certificates { certificate_change }
import ./competition { Competition }
import ./entitlements { dues, missed_by }
import ./ledger { Ledger, is_allowed }
import ./policy { Policy }
import ./problems { Problem }
import ./results { RoundResult, is_admitted, judge }
import ./revision { Entitlement, Revision, fils_spent, moves_between }
import ./rulings { Findings, Ruling }

pub type Awards {
  pub readonly competition: Competition,
  pub readonly policy: Policy,
  pub readonly findings: Findings,
  pub readonly results: List<RoundResult>,  // There's one for each round, as it stands now.
  books: List<Book>,                        // There's one for each round.
}

// What the academy has done about a round: whom it let in, and whom it has paid.
type Book { invited: Set<Text>, ledger: Ledger }

// Works out what was awarded and paid when the competition ended.
pub fn Awards.new(competition: Competition, policy: Policy) -> Awards fails Problem {
  competition.check()

  findings = Findings.new()
  var judged = List<RoundResult>(), books = List<Book>()
  for round in competition.rounds {
    first_result = judge(round, judged, findings, policy)

    // An entrant who didn't qualify may be a mistyped score, which would make every sum wrong.
    for entry in round.entries {
      if not is_admitted(round, entry, first_result.qualified) {
        fail :never_qualified(round.name, entry.poet)
      }
    }

    ledger = Ledger.paid_in_full(round.name, dues(round, first_result, missed: Set()))
    books.push(Book { invited: first_result.qualified, ledger })
    judged.push(first_result)
  }

  Awards { competition, policy, findings, results: judged, books }
}

// Applies one appeal's rulings, and returns what they change. A later appeal starts from there,
// as if these payments had all been made.
pub fn Awards.revise(edit self, rulings: [Ruling]) -> Revision fails Problem {
  claim if fails { identical(self, old self) }

  // Nobody is asked for money that the policy protects.
  claim @policy == old @policy
  claim if succeeds {
    every line in result.repayments { is_allowed(line, @findings.at_fault, @policy.overpayments) }
  }

  claim if succeeds {
    result.cost.total.units == fils_spent(result, @policy.certificate_cost)
  }

  @findings = @findings.after(rulings, @competition)

  var changes = Revision {}, judged = List<RoundResult>()
  for at, round in @competition.rounds {
    before = @results[at]
    after = judge(round, judged, @findings, @policy, before.by_poet())
    moves = moves_between(before, after)
    changes.certificates += moves.filter_map(
      move => certificate_change(round, move.before, move.after)
    )
    changes.moves += moves

    edit book = @books[at]
    missed = missed_by(round, after.qualified, book.invited)
    for poet in missed.difference(before.qualified) {
      changes.should_have_advanced.push(Entitlement { round: round.name, poet })
    }

    for poet in before.qualified.difference(after.qualified) {
      changes.no_longer_qualified.push(Entitlement { round: round.name, poet })
    }

    payments =
      book.ledger.reconcile(dues(round, after, missed), @findings.at_fault, @policy.overpayments)
    changes.top_ups += payments.top_ups.filter(line => not missed.has(line.poet))
    changes.compensation += payments.top_ups.filter(line => missed.has(line.poet))
    changes.repayments += payments.repayments
    changes.protected += payments.protected
    judged.push(after)
  }

  @results = judged
  changes.cost = changes.add_up(@policy.certificate_cost)
  changes
}
