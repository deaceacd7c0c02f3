// The library's entry point: what a finished competition has awarded, and how an appeal revises it.
part appeal_rules, awards_rules, lemmas/awards

import ./account { Account, Movement }
import ./book { Book, describes }
import ./competition { Competition, Round, unknown_poet, unknown_round }
import ./judging_rules {
  Merit, counts, is_better, is_judged_rightly, is_qualified_rightly, is_right_place, is_right_share,
  merit, pays_whole_pools, stands_rightly,
}
import ./ledger { Ledger }
import ./money { Aed }
import ./payment_rules { Balance, fair_holding, fils_due, fils_won, has_missed }
import ./policy { Policy }
import ./pooling { fils_for_top }
import ./problems { Problem }
import ./results {
  Place, RoundResult, Standing, has_each_entrant_once, is_admitted, is_true_to, judge,
}
import ./revision { Revision, fils_spent, has_true_subtotals, times_named }
import ./rulings { Findings, Ruling, blames_by_ruling }
import ./statement { PoetStatement, Statement, Totals, has_changed_in }
import ./transactions { Sum, Transaction }

pub type Awards {
  pub readonly competition: Competition,
  pub readonly policy: Policy,
  pub readonly findings: Findings,
  pub readonly results: List<RoundResult>,  // There's one for each round, as it stands now.
  books: List<Book>,                        // There's one for each round.
  poets: Set<Text>,                         // They're in order of first appearance in the records.
  pub readonly spent_on_certificates: Aed = 0,
  pub readonly is_tracking: Bool = false,  // A payment now counts only if it's recorded.
  pub readonly appeals_heard: Size = 0,
  pub readonly appeals_assumed: Size = 0,  // This many, from the first, were taken as settled.
}
  claim @results.size == @competition.rounds.size and @books.size == @results.size
  claim every poet: Text { @poets.has(poet) == @competition.has_entrant(poet) }
  // No score or prize is invented, however many appeals there have been.
  claim @competition.has_no_repeats() and @findings.scores_by_ruling(@competition)
  claim every i in 0..@results.size { is_true_to(@results[i], @competition.rounds[i], @findings) }
  claim every i in 0..@results.size { has_each_entrant_once(@results[i], @competition.rounds[i]) }
  // No prize table gives more for a worse place.
  claim every round in @competition.rounds { round.has_no_rising_prize() }
  // Every place and share is right, and so is the list of those who qualify.
  claim every i in 0..@results.size {
    is_judged_rightly(@results[i], @competition.rounds[i], @findings, @policy)
  }
  claim every i in 0..@results.size {
    pays_whole_pools(@results[i].standings, @competition.rounds[i])
  }
  claim every i in 0..@results.size {
    is_qualified_rightly(@results[i].qualified, @competition.rounds[i], @results[..i])
  }
  // Each account has the poet's true due, and protects exactly what the policy says.
  claim every i in 0..@books.size { @books[i].covers(@competition.rounds[i], @results[i]) }
  claim every i in 0..@books.size { @books[i].obeys(@findings.at_fault, @policy.overpayments) }
  // Until payments are tracked, nothing is written off, and there's nothing to return.
  claim @is_tracking or every book in @books {
    every poet: Text {
      account = book.ledger.account(poet)
      account.ever_written_off == 0 and account.fils_on_record() == 0
    }
  }

// Works out what was awarded and paid when the competition ended.
pub fn Awards.new(competition: Competition, policy: Policy) -> Awards fails Problem {
  claim if succeeds {
    result.policy == policy and identical(result.competition, competition)
  }

  claim if succeeds {
    result.findings.at_fault.is_empty()
      and result.findings.heard.size == 0
      and not result.is_tracking
  }

  claim if succeeds {
    result.spent_on_certificates == 0 and result.appeals_heard == 0 and result.appeals_assumed == 0
  }

  // A ruling on a poet can't miss an entry under a spelling that reads alike.
  claim if succeeds { competition.spells_poets_one_way() }

  // Each poet starts with the prize that they won, and those who qualified were invited.
  claim if succeeds {
    every at in 0..competition.rounds.size {
      every poet: Text {
        result.account(at, poet).has_only_won(fils_won(poet, result.results[at]))
          and result.was_invited(at, poet) == result.results[at].qualified.has(poet)
      }
    }
  }

  competition.check()

  findings = Findings.new()
  var judged = List<RoundResult>(), books = List<Book>()
  for at, round in competition.rounds {
    invariant judged.size == at

    first_result = judge(round, judged, findings, policy)

    // An entrant who didn't qualify may be a mistyped score, which would make every sum wrong.
    for entry in round.entries {
      if not is_admitted(round, entry, first_result.qualified) {
        fail :never_qualified(round.name, entry.poet)
      }
    }

    books.push(Book.new(round, first_result))
    judged.push(first_result)
  }

  Awards { competition, policy, findings, results: judged, books, poets: competition.poets() }
}

// Applies one appeal's rulings, and returns what they change and everything that's then
// outstanding. Unless payments are being tracked, the appeal before it is first taken as settled.
pub fn Awards.revise(edit self, rulings: [Ruling]) -> Revision fails Problem {
  // Each group of claims begins with the name of its rule in README.md.

  // Protected money: nobody is wronged, or blamed without a ruling, and the sums listed are true.
  claim if succeeds { blames_by_ruling(old @findings, rulings, @findings) }
  claim if succeeds { lists_outstanding(result, old self, self) }
  claim if succeeds { lists_only_real_rounds(result, @competition) }
  claim if succeeds {
    every at in 0..@results.size {
      every poet: Text { is_harmless(old self, self, at, poet) }
    }
  } by {
    appeal_is_harmless(old self, self, at, poet)
  }

  // Nothing is invented: the claims of Awards go by these, and an appeal adds only its rulings.
  claim @policy == old @policy and identical(@competition, old @competition)
  claim if succeeds { identical(@findings.heard, old @findings.heard + rulings) }

  // Missed rounds: those who gain or lose a place in one are named.
  claim if succeeds { lists_entitlements(result, old self, self) }

  // Changes: each is listed, and a poet's money changes only with their due or their fault.
  claim if fails { identical(self, old self) }
  claim if succeeds { lists_changed_results(result, old self, self) }
  claim if succeeds {
    every at in 0..@results.size {
      every poet: Text {
        @account(at, poet).once_settled() == (old self).account(at, poet).once_settled()
          or @due(at, poet) != (old self).due(at, poet)
          or rulings.any(ruling => ruling.blames(poet))
      }
    }
  } by {
    appeal_is_harmless(old self, self, at, poet)
  }

  // Cost: it's right both by the lines that are listed and by the poets' accounts.
  claim if succeeds { cost_matches_lines(result, @policy) }
  claim if succeeds { cost_matches_accounts(result, old self, self) }
  claim if succeeds {
    @spent_on_certificates == old @spent_on_certificates + result.cost.certificates
  }

  // Assumed payments: the appeal before is taken as settled exactly when nothing is tracked.
  claim @is_tracking == old @is_tracking
  claim if succeeds { result.carries_forward == @is_tracking }
  claim if succeeds { carries_books_over(old self, self) }
  claim if succeeds and not @is_tracking { starts_from_settled(old self, self) } by {
    untracked_appeal_starts_from_settled(old self, self)
  }

  claim if succeeds {
    @appeals_heard == old @appeals_heard + 1
      and @appeals_assumed == if @is_tracking { old @appeals_assumed } else { old @appeals_heard }
  }

  findings = @findings.after(rulings, @competition)
  if not @is_tracking {
    @settle(whom: none, is_assumed: true)
    @appeals_assumed = @appeals_heard
  }

  @appeals_heard += 1
  spec opening = self
  brought_forward = @books.sum(book => book.ledger.outstanding())
  prove brought_forward.units == opening.fils_outstanding()
  @findings = findings

  var changes = Revision {}, judged = List<RoundResult>()
  for at, round in @competition.rounds {
    invariant judged.size == at and @books.size == @results.size
    invariant every i in at..@books.size { identical(@books[i], opening.books[i]) }
    invariant every i in 0..at { @books[i].covers(@competition.rounds[i], judged[i]) }
    invariant every i in 0..at { identical(@books[i].invited, opening.books[i].invited) }
    invariant every i in 0..at {
      every poet: Text {
        @books[i].ledger.account(poet).no_money_moved_since(opening.books[i].ledger.account(poet))
      }
    }

    invariant changes.net() == @books[..at].sum(book => book.ledger.fils_outstanding())
    invariant @books.sum(book => book.ledger.total_held()) == opening.total_held()
    invariant every name: Text {
      identical(changes.in_round(name), Revision {})
        or any i in 0..at { @competition.rounds[i].name == name }
    }

    invariant every i, done in @competition.rounds[..at] {
      describes(
        changes.in_round(done.name),
        done,
        @results[i],
        judged[i],
        opening.books[i],
        @books[i],
      )
    }

    before = @results[at]
    after = judge(round, judged, @findings, @policy, before.by_poet())
    changes.append(
      @books[at].revise(round, before, after, @findings.at_fault, @policy.overpayments)
    )
    judged.push(after)
  }

  @results = judged
  changes.cost = changes.add_up(@policy.certificate_cost, brought_forward)
  changes.carries_forward = @is_tracking
  @spent_on_certificates += changes.cost.certificates
  changes
}

// From the latest appeal on, nothing is taken as paid or collected unless it's recorded.
//
// Recording a payment calls this after its checks, since a refused one changes nothing. It has to
// come before any money moves, since Awards claims that nothing is on record until it's tracking.
pub fn Awards.track_payments(edit self) {
  claim identical(self, Awards { ..old self, is_tracking: true })

  @is_tracking = true
}

// Records something that has happened since the latest appeal, and tracks payments from then on.
pub fn Awards.record(edit self, transaction: Transaction) fails Problem {
  claim succeeds == (old self).allows(transaction)
  claim if fails { identical(self, old self) }

  // Nothing changes but the accounts that it names, and those by just its amount.
  claim if succeeds {
    identical(self, Awards { ..old self, books: @books, is_tracking: true })
  }

  claim if succeeds {
    every at, round in @competition.rounds {
      every poet: Text {
        transaction.turns(round.name, poet, (old self).account(at, poet), @account(at, poet))
          and @was_invited(at, poet) == (old self).was_invited(at, poet)
      }
    }
  }

  // A return changes nothing but accounts, so it can't alter what's taken as paid to other poets.
  claim if transaction is :returned(_) { identical(self, Awards { ..old self, books: @books }) }

  // Recording a sum opens no account, and leaves them all in their order.
  claim transaction is :settled(_) or every at in 0..@books.size {
    @books[at].ledger.has_poets_of((old @books)[at].ledger)
      and identical(@books[at].invited, (old @books)[at].invited)
  }

  // No payment takes a poet past their due. Only a return takes money that's protected or forgiven,
  // since that never reached them.
  claim every at in 0..@results.size {
    every poet: Text {
      was = (old self).account(at, poet)
      if transaction is :returned(_) {
        is_harmless_return(was, @account(at, poet))
      } else {
        is_harmless_payment(was, @account(at, poet))
      }
    }
  }

  match transaction {
    :paid(sum) => @record_sum(:pay, sum)
    :collected(sum) => @record_sum(:collect, sum)
    :written_off(sum) => @record_sum(:write_off, sum)
    :returned(sum) => @record_sum(:send_back, sum)
    :settled(whose) => @record_settlement(whose.poet)
  }
}

fn Awards.record_sum(edit self, movement: Movement, sum: Sum) fails Problem {
  claim succeeds
    == (@poets.has(sum.poet) and any i, round in @competition.rounds {
      round.name == sum.round and 0 < sum.amount <= (old self).account(i, sum.poet).limit(movement)
    })

  claim if fails { identical(self, old self) }
  claim if succeeds {
    identical(self, Awards { ..old self, books: @books, is_tracking: true })
  }

  claim if succeeds {
    every i, round in @competition.rounds {
      identical(@books[i].invited, (old @books)[i].invited) and every poet: Text {
        @account(i, poet).only_recorded_since(
          (old self).account(i, poet),
          movement,
          sum.fils_for(round.name, poet),
        )
      }
    }
  }

  claim every i in 0..@books.size { @books[i].ledger.has_poets_of((old @books)[i].ledger) }

  at = @competition.rounds.find_where(round => round.name == sum.round)
    else fail unknown_round(@competition.rounds, sum.round)
  @check_poet(sum.poet)
  @check_amount(movement, sum, @books[at].ledger.account(sum.poet).limit(movement))

  @track_payments()
  @books[at].record(sum.poet, movement, sum.amount)
}

fn Awards.check_amount(self, movement: Movement, sum: Sum, limit: Aed) fails Problem {
  claim succeeds == (0 < sum.amount <= limit)

  if sum.amount <= 0 { fail :not_above_zero(sum.amount) }
  if sum.amount > limit {
    if movement is :send_back {
      fail :more_than_recorded(sum, limit, any_assumed: @appeals_assumed > 0)
    }

    fail :more_than_outstanding(movement, sum, limit)
  }
}

fn Awards.record_settlement(edit self, whom: Text?) fails Problem {
  claim succeeds == if whom is some(poet) { @poets.has(poet) } else { true }
  claim if fails { identical(self, old self) }
  claim if succeeds {
    identical(self, Awards { ..old self, books: @books, is_tracking: true })
  }

  claim if succeeds {
    every i in 0..@books.size {
      @books[i].only_settled_since((old @books)[i], whom, is_assumed: false)
    }
  }

  if whom is some(poet) { @check_poet(poet) }

  @track_payments()
  @settle(whom, is_assumed: false)
}

// Pays or collects everything that's outstanding, for `whom` or else for everyone. If `is_assumed`,
// that's only taken as done, so none of it can be returned.
fn Awards.settle(edit self, whom: Text?, is_assumed: Bool) {
  proved require is_assumed or @is_tracking
  claim identical(self, Awards { ..old self, books: @books })
  claim every i in 0..@books.size {
    @books[i].only_settled_since((old @books)[i], whom, is_assumed)
  }

  claim if whom is none {
    @fils_outstanding() == 0 and @total_held() == (old self).total_once_settled()
  }

  for at in 0..@books.size {
    invariant @books.size == @results.size
    invariant every i in 0..at {
      @books[i].only_settled_since((old @books)[i], whom, is_assumed)
    }

    invariant every i in at..@books.size { identical(@books[i], (old @books)[i]) }
    invariant if whom is none {
      @books[..at].sum(book => book.ledger.fils_outstanding()) == 0
    }

    invariant if whom is none {
      @books.sum(book => book.ledger.total_held())
          + @books.sum(book => book.ledger.fils_outstanding())
        == (old self).total_once_settled()
    }

    @books[at].settle(whom, is_assumed)
  }
}

// Returns how things stand for each poet whose money has changed, and for the academy.
pub fn Awards.statement(self) -> Statement {
  claim result.poets.map(one => one.poet)
    == @poets.keys().filter(poet => has_changed_in(@books, poet))
  claim every one in result.poets { one.is_true_to(@books) }
  claim every one in result.poets {
    every line in one.rounds { line.adds_up() }
  }

  claim result.totals.certificates == @spent_on_certificates and result.totals.is_true_to(@books)

  everyone = @poets.keys()
  var changed = List<PoetStatement>()
  for name in everyone {
    own = PoetStatement.new(name, @books)
    if own.has_changed() { changed.push(own) }
  }

  Statement { poets: changed, totals: Totals.new(@books, @spent_on_certificates) }
}

// Returns how things stand for one entrant, whether or not anything has changed.
pub fn Awards.statement_for(self, poet: Text) -> PoetStatement fails Problem {
  claim succeeds == @competition.has_entrant(poet)
  claim if succeeds { result.poet == poet and result.is_true_to(@books) }
  claim if succeeds {
    every line in result.rounds { line.adds_up() }
  }

  @check_poet(poet)
  PoetStatement.new(poet, @books)
}

fn Awards.check_poet(self, poet: Text) fails Problem {
  if not @poets.has(poet) { fail unknown_poet(@competition.rounds, poet) }
}
