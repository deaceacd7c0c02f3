// The library's entry point: what a finished competition has awarded, and how an appeal revises it.
part lemmas/harms

import ./competition { Competition, Round }
import ./entitlements { dues, missed_by }
import ./judging_rules {
  Merit, counts, is_better, is_judged_rightly, is_qualified_rightly, is_right_place, merit,
  pays_whole_pools, stands_rightly,
}
import ./ledger { Ledger, is_allowed }
import ./payment_rules { Balance, fair_holding, fils_due, fils_won, has_missed }
import ./policy { Overpayments, Policy }
import ./problems { Problem }
import ./results {
  Place, RoundResult, Standing, has_each_entrant_once, is_admitted, is_true_to, judge,
}
import ./revision { Cost, Revision, fils_spent, times_named }
import ./rulings { Findings, Ruling, blames_by_ruling }

pub type Awards {
  pub readonly competition: Competition,
  pub readonly policy: Policy,
  pub readonly findings: Findings,
  pub readonly results: List<RoundResult>,  // There's one for each round, as it stands now.
  books: List<Book>,                        // There's one for each round.
}
  // No score or prize is invented, however many appeals there have been.
  claim @results.size == @competition.rounds.size
  claim every i in 0..@results.size { is_true_to(@results[i], @competition.rounds[i], @findings) }
  claim every i in 0..@results.size { has_each_entrant_once(@results[i], @competition.rounds[i]) }
  claim every i in 0..@results.size {
    is_judged_rightly(@results[i], @competition.rounds[i], @findings, @policy)
  }
  claim every i in 0..@results.size {
    is_qualified_rightly(@results[i].qualified, @competition.rounds[i], @results[..i])
  }
  claim every i in 0..@results.size {
    pays_whole_pools(@results[i].standings, @competition.rounds[i])
  }
  claim @competition.has_no_repeats() and @findings.scores_by_ruling(@competition)
  // Nobody ever holds less than they're due.
  claim @books.size == @results.size
  claim every i in 0..@books.size { @books[i].covers(@competition.rounds[i], @results[i]) }
  // Nor does anyone hold more than the policy lets them keep.
  claim every i in 0..@books.size {
    @books[i].is_settled(@findings.at_fault, @policy.overpayments)
  }

// What the academy has done about a round: whom it let in, and whom it has paid.
type Book { invited: Set<Text>, ledger: Ledger }

spec fn Book.covers(self, round: Round, judged: RoundResult) -> Bool {
  @ledger.round == round.name and every poet: Text {
    @ledger.held(poet) >= @ledger.due(poet)
      and @ledger.due(poet) == fils_due(poet, round, judged, @invited)
  }
}

spec fn Book.is_settled(self, at_fault: Set<Text>, overpayments: Overpayments) -> Bool {
  every poet: Text {
    @ledger.held(poet)
      == fair_holding(@ledger.held(poet), @ledger.due(poet), at_fault.has(poet), overpayments)
  }
}

// What a poet has been paid for the round at `at`, less what they've repaid, in fils.
pub spec fn Awards.held(self, at: Int, poet: Text) -> Int {
  if @books.get(at) is some(book) { book.ledger.held(poet) } else { 0 }
}

// What all of the poets hold for all of the rounds.
pub spec fn Awards.total_held(self) -> Int { @books.sum(book => book.ledger.total_held()) }

// What a poet is due for the round at `at`, going by its standings.
pub spec fn Awards.due(self, at: Int, poet: Text) -> Int {
  if not (0 <= at < @books.size) { return 0 }
  fils_due(poet, @competition.rounds[at], @results[at], @books[at].invited)
}

// The poets who qualified for that round when it was held.
pub spec fn Awards.was_invited(self, at: Int, poet: Text) -> Bool {
  @books.get(at) is some(book) and book.invited.has(poet)
}

// Whether they've earned a place in it, but had no chance to take part.
pub spec fn Awards.has_missed(self, at: Int, poet: Text) -> Bool {
  0 <= at < @books.size
    and has_missed(poet, @competition.rounds[at], @results[at], @books[at].invited)
}

// How their money for it has changed since `before`.
pub spec fn Awards.balance(self, before: Awards, at: Int, poet: Text) -> Balance {
  Balance {
    poet,
    held: before.held(at, poet),
    holds: @held(at, poet),
    was_due: before.due(at, poet),
    due: @due(at, poet),
  }
}

// Works out what was awarded and paid when the competition ended.
pub fn Awards.new(competition: Competition, policy: Policy) -> Awards fails Problem {
  claim if succeeds {
    result.policy == policy and identical(result.competition, competition)
  }

  claim if succeeds {
    result.findings.at_fault.is_empty() and result.findings.heard.size == 0
  }

  // Each poet starts with the prize that they won, and those who qualified were invited.
  claim if succeeds {
    every at in 0..competition.rounds.size {
      every poet: Text {
        result.held(at, poet) == fils_won(poet, result.results[at])
          and result.was_invited(at, poet) == result.results[at].qualified.has(poet)
      }
    }
  }

  competition.check()

  findings = Findings.new()
  var judged = List<RoundResult>(), books = List<Book>()
  for at, round in competition.rounds {
    invariant judged.size == at

    first_result = judge(round, judged, findings, policy)

    // An entrant who didn't qualify may be a mistyped score, which would make every sum wrong.
    for entry in round.entries {
      if not is_admitted(round, entry, first_result.qualified) {
        fail :never_qualified(round.name, entry.poet)
      }
    }

    ledger = Ledger.paid_in_full(round.name, dues(round, first_result, missed: Set()))
    books.push(Book { invited: first_result.qualified, ledger })
    judged.push(first_result)
  }

  Awards { competition, policy, findings, results: judged, books }
}

// Applies one appeal's rulings, and returns what they change. A later appeal starts from there,
// as if these payments had all been made.
pub fn Awards.revise(edit self, rulings: [Ruling]) -> Revision fails Problem {
  claim if fails { identical(self, old self) }

  // Nobody is asked for money that the policy protects, or blamed without a ruling.
  claim @policy == old @policy and identical(@competition, old @competition)
  claim if succeeds {
    every line in result.repayments { is_allowed(line, @findings.at_fault, @policy.overpayments) }
  }

  claim if succeeds { blames_by_ruling(old @findings, rulings, @findings) }
  claim if succeeds { identical(@findings.heard, old @findings.heard + rulings) }

  claim if succeeds {
    result.cost.total.units == fils_spent(result, @policy.certificate_cost)
  }

  // Each poet ends up with their due, and with what the policy protects of what they held before.
  claim if succeeds {
    every at in 0..@results.size {
      every poet: Text {
        @held(at, poet) == fair_holding(
          (old self).held(at, poet),
          @due(at, poet),
          @findings.at_fault.has(poet),
          @policy.overpayments,
        ) and @was_invited(at, poet) == (old self).was_invited(at, poet)
      }
    }
  }

  // Each change in what a poet holds is listed once, with the true sums, and nothing else is
  // listed.
  claim if succeeds {
    every at, round in @competition.rounds {
      every poet: Text {
        result.in_round(round.name).lists(@balance(old self, at, poet), @has_missed(at, poet))
      }
    }
  }

  claim if succeeds {
    every name: Text {
      @competition.rounds.any(round => round.name == name)
        or identical(result.in_round(name), Revision {})
    }
  }

  // A poet is named once, by the appeal that earns them a place that they missed or takes one away.
  claim if succeeds {
    every at, round in @competition.rounds {
      every poet: Text {
        times_named(result.in_round(round.name).should_have_advanced, poet)
            == Int(@has_missed(at, poet) and not (old self).has_missed(at, poet))
          and times_named(result.in_round(round.name).no_longer_qualified, poet)
            == Int((old @results)[at].qualified.has(poet) and not @results[at].qualified.has(poet))
      }
    }
  }

  // The cost is the change in what the poets hold, and the price of the new certificates.
  claim if succeeds {
    result.cost.total.units
      == @total_held()
        - (old self).total_held()
        + @policy.certificate_cost.units * result.certificates.count(
          change => change.issued is not none
        )
  }

  // Exactly the standings, certificates and unawarded sums that have changed are listed.
  claim if succeeds {
    every at, round in @competition.rounds {
      result.in_round(round.name).lists_moves(round, (old @results)[at], @results[at])
    }
  }

  // No poet is wronged, and no money moves unless what they're due or their fault has changed.
  claim if succeeds {
    every at in 0..@results.size {
      every poet: Text { is_harmless(old self, self, at, poet) }
    }
  }

  claim if succeeds {
    every at in 0..@results.size {
      every poet: Text {
        @held(at, poet) == (old self).held(at, poet)
          or @due(at, poet) != (old self).due(at, poet)
          or rulings.any(ruling => ruling.blames(poet))
      }
    }
  }

  @findings = @findings.after(rulings, @competition)

  var changes = Revision {}, judged = List<RoundResult>()
  for at, round in @competition.rounds {
    invariant every line in changes.repayments {
      is_allowed(line, @findings.at_fault, @policy.overpayments)
    }

    invariant judged.size == at and @books.size == @results.size
    invariant every i in at..@books.size { identical(@books[i], (old @books)[i]) }
    invariant every name: Text {
      identical(changes.in_round(name), Revision {})
        or any i in 0..at { @competition.rounds[i].name == name }
    }

    invariant every i in 0..at {
      lists_round(
        changes.in_round(@competition.rounds[i].name),
        @competition.rounds[i],
        judged[i],
        (old @books)[i],
        @books[i],
      )
    }

    invariant every i in 0..at {
      names_rightly(
        changes.in_round(@competition.rounds[i].name),
        @competition.rounds[i],
        @results[i],
        judged[i],
        @books[i].invited,
      )
    }

    invariant changes.net()
      == @books.sum(book => book.ledger.total_held()) - (old self).total_held()
    invariant every i in 0..at {
      changes.in_round(@competition.rounds[i].name)
        .lists_moves(@competition.rounds[i], @results[i], judged[i])
    }

    before = @results[at]
    after = judge(round, judged, @findings, @policy, before.by_poet())
    changes.append(
      @books[at].revise(round, before, after, @findings.at_fault, @policy.overpayments)
    )
    judged.push(after)
  }

  @results = judged
  changes.cost = changes.add_up(@policy.certificate_cost)
  changes
}

// Settles the round's accounts, and returns what has changed in that round.
fn Book.revise(
  edit self,
  round: Round,
  before: RoundResult,
  after: RoundResult,
  at_fault: Set<Text>,
  overpayments: Overpayments,
) -> Revision {
  proved require has_each_entrant_once(before, round) and has_each_entrant_once(after, round)
  proved require @covers(round, before)
  claim result.is_only_about(round.name) and result.cost == Cost {}
  claim names_rightly(result, round, before, after, @invited)
  claim result.net() == @ledger.total_held() - (old @ledger).total_held()
  claim result.lists_moves(round, before, after)
  claim @is_settled(at_fault, overpayments)
  claim lists_round(result, round, after, old self, self)
  claim identical(@invited, old @invited) and @covers(round, after)
  claim every line in result.repayments { is_allowed(line, at_fault, overpayments) }
  claim every poet: Text {
    @ledger.held(poet)
      == fair_holding((old @ledger).held(poet), @ledger.due(poet), at_fault.has(poet), overpayments)
  }

  missed = missed_by(round, after.qualified, @invited)
  payments = @ledger.reconcile(dues(round, after, missed), at_fault, overpayments)

  var changes = Revision {}
  changes.add_moves(round, before, after)
  changes.add_entitlements(before, after, missed)
  changes.add_payments(payments, missed)
  changes
}

spec fn lists_round(
  changes: Revision,
  round: Round,
  judged: RoundResult,
  before: Book,
  after: Book,
) -> Bool {
  every poet: Text {
    changes.lists(
      after.ledger.balance(before.ledger, poet),
      has_missed(poet, round, judged, after.invited),
    )
  }
}

spec fn names_rightly(
  changes: Revision,
  round: Round,
  before: RoundResult,
  after: RoundResult,
  invited: Set<Text>,
) -> Bool {
  every poet: Text {
    times_named(changes.should_have_advanced, poet) == Int(
      has_missed(poet, round, after, invited) and not has_missed(poet, round, before, invited)
    )
      and times_named(changes.no_longer_qualified, poet)
        == Int(before.qualified.has(poet) and not after.qualified.has(poet))
  }
}
