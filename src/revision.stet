// Everything that one appeal changes.
import json { Json }
import ./certificates { CertificateChange, certificate_change }
import ./competition { Round }
import ./ledger { Payment, Payments }
import ./money { Aed, Amount }
import ./results { RoundResult, Standing }

pub data Revision is Json {
  moves: List<Move> = [],
  should_have_advanced: List<Entitlement> = [],
  no_longer_qualified: List<Entitlement> = [],
  top_ups: List<Payment> = [],
  compensation: List<Payment> = [],  // This is for missed rounds.
  repayments: List<Payment> = [],
  protected: List<Payment> = [],  // What innocent poets keep beyond their due.
  unawarded: List<Unawarded> = [],
  certificates: List<CertificateChange> = [],
  cost: Cost = Cost {},
}

// The total is negative if more comes back to the academy than goes out.
pub data Cost {
  top_ups: Aed = 0,
  compensation: Aed = 0,
  certificates: Aed = 0,
  repayments: Aed = 0,
  total: Aed = 0,
}

// A change to a poet's score, place or prize in one round.
pub data Move { round: Text, before: Standing, after: Standing }

// A change to the total of a round's prizes for places that nobody fills.
pub data Unawarded { round: Text, before: Aed, after: Aed }

// A poet's right to a place in a later round.
pub data Entitlement { round: Text, poet: Text }

pub fn Revision.add_moves(edit self, round: Round, before: RoundResult, after: RoundResult) {
  earlier = before.by_poet()
  for standing in after.standings {
    was = earlier.get(standing.poet) else panic("a round's entrants never change")
    if was == standing { continue }
    @moves.push(Move { round: round.name, before: was, after: standing })
    if certificate_change(round, was, standing) is some(change) { @certificates.push(change) }
  }

  if before.unawarded != after.unawarded {
    @unawarded.push(Unawarded {
      round: round.name,
      before: before.unawarded,
      after: after.unawarded,
    })
  }
}

pub fn Revision.add_entitlements(
  edit self,
  before: RoundResult,
  after: RoundResult,
  missed: Set<Text>,
) {
  for poet in missed.difference(before.qualified) {
    @should_have_advanced.push(Entitlement { round: after.round, poet })
  }

  for poet in before.qualified.difference(after.qualified) {
    @no_longer_qualified.push(Entitlement { round: after.round, poet })
  }
}

pub fn Revision.add_payments(edit self, payments: Payments, missed: Set<Text>) {
  @top_ups += payments.top_ups.filter(line => not missed.has(line.poet))
  @compensation += payments.top_ups.filter(line => missed.has(line.poet))
  @repayments += payments.repayments
  @protected += payments.protected
}

// Adds another round's lines. It leaves the cost to `add_up`.
pub fn Revision.append(edit self, take other: Revision) {
  @moves += take other.moves
  @should_have_advanced += take other.should_have_advanced
  @no_longer_qualified += take other.no_longer_qualified
  @top_ups += take other.top_ups
  @compensation += take other.compensation
  @repayments += take other.repayments
  @protected += take other.protected
  @unawarded += take other.unawarded
  @certificates += take other.certificates
}

pub fn Revision.add_up(self, certificate_cost: Amount) -> Cost {
  claim result.total.units == fils_spent(self, certificate_cost)

  top_ups = @top_ups.sum(line => line.amount)
  compensation = @compensation.sum(line => line.amount)
  printing = certificate_cost * @certificates.count(change => change.issued is not none)
  repayments = @repayments.sum(line => line.amount)
  total = top_ups + compensation + printing - repayments
  Cost { top_ups, compensation, certificates: printing, repayments, total }
}

// What a revision's lines take from the academy, less what they bring back.
pub spec fn fils_spent(changes: Revision, certificate_cost: Amount) -> Int {
  (changes.top_ups + changes.compensation).sum(line => line.amount.units)
    + certificate_cost.units * changes.certificates.count(change => change.issued is not none)
    - changes.repayments.sum(line => line.amount.units)
}
