// What one appeal changes, and everything that's then outstanding, even from earlier appeals.
part revision_rules, lemmas/revision

import json { Json }
import ./certificates { CertificateChange, certificate_change, replaces_rightly, true_certificate }
import ./competition { Round }
import ./ledger { Payment, Payments }
import ./money { Aed, Amount }
import ./payment_rules { Balance, is_listed }
import ./results { RoundResult, Standing }

pub data Revision {
  moves: List<Move> = [],
  should_have_advanced: List<Entitlement> = [],
  no_longer_qualified: List<Entitlement> = [],
  top_ups: List<Payment> = [],
  compensation: List<Payment> = [],  // This is for missed rounds.
  repayments: List<Payment> = [],
  protected: List<Payment> = [],  // What innocent poets keep beyond their due.
  unawarded: List<Unawarded> = [],
  certificates: List<CertificateChange> = [],
  cost: Cost = Cost {},
  carries_forward: Bool = false,  // The earlier appeals weren't simply taken as settled.
}

pub Revision is Json { skip carries_forward }

// The total is this appeal's own cost, and is negative if more comes back than goes out.
pub data Cost {
  top_ups: Aed = 0,
  compensation: Aed = 0,
  certificates: Aed = 0,
  repayments: Aed = 0,
  brought_forward: Aed = 0,  // What was to pay, less what was to collect, before the rulings.
  total: Aed = 0,
}

// A change to a poet's score, place or prize in one round.
pub data Move { round: Text, before: Standing, after: Standing }

// A change to the total of a round's prizes for places that nobody fills.
pub data Unawarded { round: Text, before: Aed, after: Aed }

// A poet's right to a place in a later round.
pub data Entitlement { round: Text, poet: Text }

pub fn Revision.add_moves(edit self, round: Round, before: RoundResult, after: RoundResult) {
  proved require @moves.is_empty() and @certificates.is_empty() and @unawarded.is_empty()
  proved require before.standings.all_distinct(one => one.poet)
    and after.standings.all_distinct(one => one.poet)
  claim if (old self).is_only_about(round.name) { @is_only_about(round.name) }
  claim @lists_moves(round, before, after)

  earlier = before.by_poet()
  for at, standing in after.standings {
    invariant @lists_standings(round, before.standings, after.standings[..at])

    was = earlier.get(standing.poet) else panic("a round's entrants never change")
    if was == standing { continue }
    @moves.push(Move { round: round.name, before: was, after: standing })
    if certificate_change(round, was, standing) is some(change) { @certificates.push(change) }
  }

  if before.unawarded != after.unawarded {
    @unawarded.push(Unawarded {
      round: round.name,
      before: before.unawarded,
      after: after.unawarded,
    })
  }
}

pub fn Revision.add_entitlements(
  edit self,
  before: RoundResult,
  after: RoundResult,
  missed: Set<Text>,
) {
  proved require @should_have_advanced.is_empty() and @no_longer_qualified.is_empty()
  claim if (old self).is_only_about(after.round) { @is_only_about(after.round) }
  claim every poet: Text {
    times_named(@should_have_advanced, poet)
      == Int(missed.has(poet) and not before.qualified.has(poet))
  }

  claim every poet: Text {
    times_named(@no_longer_qualified, poet)
      == Int(before.qualified.has(poet) and not after.qualified.has(poet))
  }

  newly_missed = missed.difference(before.qualified)
  for poet in newly_missed {
    invariant every other: Text {
      times_named(@should_have_advanced, other)
        == Int(newly_missed.has(other) and not _rest.has(other))
    }

    invariant if (old self).is_only_about(after.round) { @is_only_about(after.round) }

    @should_have_advanced.push(Entitlement { round: after.round, poet })
  }

  dropped = before.qualified.difference(after.qualified)
  for poet in dropped {
    invariant every other: Text {
      times_named(@no_longer_qualified, other) == Int(dropped.has(other) and not _rest.has(other))
    }

    @no_longer_qualified.push(Entitlement { round: after.round, poet })
  }
}

pub fn Revision.add_payments(edit self, payments: Payments, missed: Set<Text>) {
  proved require (@top_ups + @compensation + @repayments + @protected).size == 0
  claim identical(@repayments, payments.repayments) and @net() == payments.net()
  claim every round: Text {
    if (old self).is_only_about(round) and payments.are_for(round) { @is_only_about(round) }
  }

  claim every balance: Balance {
    if payments.lists(balance) { @lists(balance, missed.has(balance.poet)) }
  } by {
    splits_by_poet(payments.top_ups, missed, balance.poet)
  }

  @top_ups += payments.top_ups.filter(line => not missed.has(line.poet))
  @compensation += payments.top_ups.filter(line => missed.has(line.poet))
  @repayments += payments.repayments
  @protected += payments.protected
}

// Adds another round's lines. It leaves the cost to `add_up`.
pub fn Revision.append(edit self, take other: Revision) {
  claim @net() == (old self).net() + (old other).net()
  claim every round: Text {
    if (old other).is_only_about(round) and identical((old self).in_round(round), Revision {}) {
      identical(@in_round(round), Revision { ..old other, cost: Cost {}, carries_forward: false })
    }
  }

  claim every round: Text {
    every another: Text {
      if (old other).is_only_about(round) and another != round {
        identical(@in_round(another), (old self).in_round(another))
      }
    }
  }

  @moves += take other.moves
  @should_have_advanced += take other.should_have_advanced
  @no_longer_qualified += take other.no_longer_qualified
  @top_ups += take other.top_ups
  @compensation += take other.compensation
  @repayments += take other.repayments
  @protected += take other.protected
  @unawarded += take other.unawarded
  @certificates += take other.certificates
}

pub fn Revision.add_up(self, certificate_cost: Amount, brought_forward: Aed) -> Cost {
  claim result.total.units == fils_spent(self, certificate_cost) - brought_forward.units
  claim result.brought_forward == brought_forward
  claim has_true_subtotals(result, self, certificate_cost)

  top_ups = @top_ups.sum(line => line.amount)
  compensation = @compensation.sum(line => line.amount)
  printing = certificate_cost * @certificates.count(change => change.issued is not none)
  repayments = @repayments.sum(line => line.amount)
  total = top_ups + compensation + printing - repayments - brought_forward
  Cost { top_ups, compensation, certificates: printing, repayments, brought_forward, total }
}
