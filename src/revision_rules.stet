// What it means for a revision's lines to be right. Only claims use this.
part of revision

// The lines that are about one round.
pub spec fn Revision.in_round(self, round: Text) -> Revision {
  Revision {
    moves: @moves.filter(line => line.round == round),
    should_have_advanced: @should_have_advanced.filter(line => line.round == round),
    no_longer_qualified: @no_longer_qualified.filter(line => line.round == round),
    top_ups: @top_ups.filter(line => line.round == round),
    compensation: @compensation.filter(line => line.round == round),
    repayments: @repayments.filter(line => line.round == round),
    protected: @protected.filter(line => line.round == round),
    unawarded: @unawarded.filter(line => line.round == round),
    certificates: @certificates.filter(line => line.round == round),
  }
}

pub spec fn Revision.is_only_about(self, round: Text) -> Bool {
  @moves.all(line => line.round == round)
    and @should_have_advanced.all(line => line.round == round)
    and @no_longer_qualified.all(line => line.round == round)
    and @top_ups.all(line => line.round == round)
    and @compensation.all(line => line.round == round)
    and @repayments.all(line => line.round == round)
    and @protected.all(line => line.round == round)
    and @unawarded.all(line => line.round == round)
    and @certificates.all(line => line.round == round)
}

// Whether one round's lines say exactly what's outstanding for a poet. What's to pay is
// compensation if they missed the round, and otherwise a top-up.
pub spec fn Revision.lists(self, balance: Balance, has_missed: Bool) -> Bool {
  is_listed(@top_ups, balance, if has_missed { 0 } else { balance.now.to_pay.units })
    and is_listed(@compensation, balance, if has_missed { balance.now.to_pay.units } else { 0 })
    and is_listed(@repayments, balance, balance.now.to_collect.units)
    and is_listed(@protected, balance, balance.newly_protected())
}

// Whether one round's lines have each standing that has changed, once, and no others. The same goes
// for its certificates, and for its unawarded money.
pub spec fn Revision.lists_moves(
  self,
  round: Round,
  before: RoundResult,
  after: RoundResult,
) -> Bool {
  opaque

  @lists_standings(round, before.standings, after.standings)
    and if before.unawarded == after.unawarded {
      @unawarded.size == 0
    } else {
      @unawarded
        == [Unawarded { round: round.name, before: before.unawarded, after: after.unawarded }]
    }
}

spec fn Revision.lists_standings(
  self,
  round: Round,
  before: [Standing],
  after: [Standing],
) -> Bool {
  every poet: Text {
    moves = @moves.filter(move => move.after.poet == poet)
    certificates = @certificates.filter(change => change.poet == poet)
    if after.any(now => now.poet == poet) {
      every now in after {
        every was in before {
          now.poet != poet
            or was.poet != poet
            or lists_standing(moves, certificates, round, was, now)
        }
      }
    } else {
      moves.size == 0 and certificates.size == 0
    }
  }
}

spec fn lists_standing(
  moves: [Move],
  certificates: [CertificateChange],
  round: Round,
  was: Standing,
  now: Standing,
) -> Bool {
  moves.size == Int(was != now)
    and moves.all(move => move.before == was and move.after == now)
    and certificates.size == Int(true_certificate(round, was) != true_certificate(round, now))
    and certificates.all(change => replaces_rightly(change, round, was, now))
}

// How many of the lines name the poet.
pub spec fn times_named(lines: [Entitlement], poet: Text) -> Int {
  lines.count(line => line.poet == poet)
}

// What its payments would add to the money that the poets hold, in fils.
pub spec fn Revision.net(self) -> Int {
  @top_ups.sum(line => line.amount.units)
    + @compensation.sum(line => line.amount.units)
    - @repayments.sum(line => line.amount.units)
}

// What a revision's lines take from the academy, less what they bring back.
pub spec fn fils_spent(changes: Revision, certificate_cost: Amount) -> Int {
  (changes.top_ups + changes.compensation).sum(line => line.amount.units)
    + certificate_cost.units * changes.certificates.count(change => change.issued is not none)
    - changes.repayments.sum(line => line.amount.units)
}

// Whether each of a cost's four parts is the sum of its own lines.
pub spec fn has_true_subtotals(cost: Cost, changes: Revision, certificate_cost: Amount) -> Bool {
  issued = changes.certificates.count(change => change.issued is not none)
  cost.top_ups.units == changes.top_ups.sum(line => line.amount.units)
    and cost.compensation.units == changes.compensation.sum(line => line.amount.units)
    and cost.repayments.units == changes.repayments.sum(line => line.amount.units)
    and cost.certificates.units == certificate_cost.units * issued
}
