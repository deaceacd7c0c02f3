// A slow and obvious version of the rules in README.md. It shares only the input types with the
// library, counts money in fils, and describes a revision as lines of text.
import ./competition { Entry, Round }
import ./policy { Policy }
import ./rulings { Ruling }
import ./transactions { Transaction }

type Seat = (Text, Text)  // This is a round and a poet.

data Row { place: Int, tied: Int, prize: Int }

pub data Model {
  policy: Policy,
  rounds: List<Round> = [],
  ineligible: Set<Seat> = Set(),
  disqualified: Set<Text> = Set(),
  at_fault: Set<Text> = Set(),
  invited: Set<Seat> = Set(),
  qualified: Set<Seat> = Set(),
  rows: Map<Seat, Row> = Map(),
  due: Map<Seat, Int> = Map(),
  held: Map<Seat, Int> = Map(),
  first_won: Map<Seat, Int> = Map(),
  paid: Map<Seat, Int> = Map(),
  recorded: Map<Seat, Int> = Map(),  // What `paid` and `settled` have paid, less returns.
  collected: Map<Seat, Int> = Map(),
  written_off: Map<Seat, Int> = Map(),
  printing: Int = 0,
  is_tracking: Bool = false,
}

pub const poets: List<Text> = ["Amna", "Badr", "Dana", "Hind", "Saif", "Zayed"]

pub fn Model.qualifies(self, round: Round, poet: Text) -> Bool {
  qualifying = round.qualifying else return false
  qualifying.from.any(source => {
    row = @rows.get((source.round, poet)) else return false
    last_place = row.place + row.tied - 1
    (if qualifying.tie_at_cut is :all_advance { row.place } else { last_place }) <= source.places
  })
}

fn Model.counts(self, round: Round, entry: Entry) -> Bool {
  if @disqualified.has(entry.poet) or @ineligible.has((round.name, entry.poet)) { return false }
  if round.qualifying is none or entry.wild_card or @qualifies(round, entry.poet) { return true }
  @policy.later_results is :stand and not @at_fault.has(entry.poet)
}

fn merit(round: Round, entry: Entry) -> List<Int> {
  marks = round.tie_breaks.map(mark => (entry.marks.get(mark) else panic("it's marked")).units)
  [entry.score.units] + marks
}

fn Model.place_entrants(edit self, round: Round, last: Map<Seat, Row>) {
  counted = round.entries.filter(entry => @counts(round, entry))
  for entry in counted {
    place = 1 + counted.count(other => merit(round, other) > merit(round, entry))
    tie = counted
      .filter(other => merit(round, other) == merit(round, entry))
      .sorted_by(other => -(last.get((round.name, other.poet))?.prize else 0))

    // The pool is dealt out like cards, a fils at a time.
    var pool = 0, prize = 0
    for at, amount in round.prizes {
      if place <= at + 1 < place + tie.size { pool += amount.units }
    }

    for fils in 0..pool {
      if tie[fils % tie.size].poet == entry.poet { prize += 1 }
    }

    @rows[(round.name, entry.poet)] = Row { place, tied: tie.size, prize }
  }
}

fn Model.standing(self, round: Round, entry: Entry) -> Text {
  who = "{entry.poet} {entry.score}"
  if @rows.get((round.name, entry.poet)) is some(row) {
    return "{who} placed {row.place} {row.tied} {row.prize}"
  }

  if @disqualified.has(entry.poet) { return "{who} disqualified" }
  if @ineligible.has((round.name, entry.poet)) { "{who} ineligible" } else { "{who} not qualified" }
}

// Whatever the poets don't get of the prize table.
fn Model.unawarded(self, round: Round) -> Int {
  awarded = poets.sum(poet => @rows.get((round.name, poet))?.prize else 0)
  round.prizes.sum(prize => prize.units) - awarded
}

// Describes every round as it now stands, with the best poet first and those struck out last.
pub fn Model.results(self) -> List<Text> {
  var lines = List<Text>()
  for round in @rounds {
    in_order = round.entries.sorted_by(entry => {
      if @rows.get((round.name, entry.poet)) is some(row) {
        (row.place, -row.prize)
      } else {
        (99, 0)
      }
    })

    lines += in_order.map(entry => "{round.name} {@standing(round, entry)}")
    for poet in poets {
      if @qualifies(round, poet) { lines.push("{round.name} qualified {poet}") }
    }

    lines.push("{round.name} unawarded {@unawarded(round)}")
  }

  lines
}

// Holds a round, and pays its prizes.
pub fn Model.hold(edit self, round: Round) {
  @rounds.push(round)
  @place_entrants(round, Map())
  for poet in poets {
    seat: Seat = (round.name, poet)
    if @qualifies(round, poet) {
      @invited.add(seat)
      @qualified.add(seat)
    }

    @due[seat] = @rows.get(seat)?.prize else 0
    @held[seat] = @rows.get(seat)?.prize else 0
    @first_won[seat] = @rows.get(seat)?.prize else 0
  }
}

fn Model.apply(edit self, ruling: Ruling) {
  match ruling {
    :correct_score(correction) => {
      if correction.at_fault { @at_fault.add(correction.poet) }
      edit round = @rounds.first_where(one => one.name == correction.round) else panic("it exists")
      edit entry =
        round.entries.first_where(one => one.poet == correction.poet) else panic("it exists")
      entry.score = correction.score
      for mark, value in correction.marks { entry.marks[mark] = value }
    }
    :rule_ineligible(finding) => {
      if finding.at_fault { @at_fault.add(finding.poet) }
      @ineligible.add((finding.round, finding.poet))
    }
    :disqualify(finding) => {
      if finding.at_fault { @at_fault.add(finding.poet) }
      @disqualified.add(finding.poet)
    }
  }
}

fn certificate(round: Round, row: Row?) -> Text {
  placed = row else return "none"
  if placed.place > (round.certificates else round.prizes.size) { return "none" }
  "{placed.place} {placed.tied > 1}"
}

fn Model.may_keep(self, poet: Text, excess: Int) -> Int {
  if excess <= 0 or @at_fault.has(poet) { return 0 }
  match @policy.overpayments {
    :keep => excess
    :keep_up_to(limit) => min(excess, limit.units)
    :repay => 0
  }
}

fn Model.seats(self) -> List<Seat> { @due.keys() }

fn Model.excess(self, seat: Seat) -> Int { (@held.get(seat) else 0) - (@due.get(seat) else 0) }

pub fn Model.to_pay(self, seat: Seat) -> Int { max(-@excess(seat), 0) }

fn Model.protected(self, seat: Seat) -> Int { @may_keep(seat.1, @excess(seat)) }

pub fn Model.to_collect(self, seat: Seat) -> Int {
  max(@excess(seat) - @protected(seat) - (@written_off.get(seat) else 0), 0)
}

fn Model.outstanding(self) -> Int { @seats().sum(seat => @to_pay(seat) - @to_collect(seat)) }

fn Model.transfer(edit self, seat: Seat, change: Int) {
  @held.get_or_insert(seat, 0) += change
  @paid.get_or_insert(seat, 0) += max(change, 0)
  @collected.get_or_insert(seat, 0) += max(-change, 0)
}

fn Model.settle(edit self, seat: Seat) { @transfer(seat, @to_pay(seat) - @to_collect(seat)) }

pub fn Model.has_poet(self, poet: Text) -> Bool {
  @rounds.any(round => round.entries.any(entry => entry.poet == poet))
}

// Returns false if the transaction is refused.
pub fn Model.record(edit self, transaction: Transaction) -> Bool {
  match transaction {
    :paid(sum) => {
      seat: Seat = (sum.round, sum.poet)
      if not (0 < sum.amount.units <= @to_pay(seat)) { return false }
      @transfer(seat, sum.amount.units)
      @recorded.get_or_insert(seat, 0) += sum.amount.units
    }
    :collected(sum) => {
      seat: Seat = (sum.round, sum.poet)
      if not (0 < sum.amount.units <= @to_collect(seat)) { return false }
      @transfer(seat, -sum.amount.units)
    }
    :written_off(sum) => {
      seat: Seat = (sum.round, sum.poet)
      if not (0 < sum.amount.units <= @to_collect(seat)) { return false }
      @written_off.get_or_insert(seat, 0) += sum.amount.units
    }
    :returned(sum) => {
      seat: Seat = (sum.round, sum.poet)
      if not (0 < sum.amount.units <= (@recorded.get(seat) else 0)) { return false }
      @recorded.get_or_insert(seat, 0) -= sum.amount.units
      @paid.get_or_insert(seat, 0) -= sum.amount.units
      @held.get_or_insert(seat, 0) -= sum.amount.units
    }
    :settled(whose) => {
      if whose.poet is some(poet) and not @has_poet(poet) { return false }
      for seat in @seats() {
        if whose.poet is none or whose.poet == seat.1 {
          @recorded.get_or_insert(seat, 0) += @to_pay(seat)
          @settle(seat)
        }
      }
    }
  }

  @is_tracking = true
  true
}

pub fn Model.appeal(edit self, rulings: [Ruling]) -> List<Text> {
  if not @is_tracking {
    for seat in @seats() { @settle(seat) }
  }

  before = copy self
  for ruling in rulings { @apply(ruling) }
  @rows = Map()
  @qualified = Set()

  var lines = List<Text>(), printing = 0, top_ups = 0, compensation = 0, repayments = 0
  for at, round in copy @rounds {
    @place_entrants(round, before.rows)
    for number, entry in round.entries {
      was = before.standing(round, before.rounds[at].entries[number])
      now = @standing(round, entry)
      if was != now { lines.push("move {round.name} {was} to {now}") }
    }

    if before.unawarded(round) != @unawarded(round) {
      lines.push("unawarded {round.name} {before.unawarded(round)} to {@unawarded(round)}")
    }

    for poet in poets {
      seat: Seat = (round.name, poet)
      who = "{round.name} {poet}"
      had = certificate(round, before.rows.get(seat))
      has = certificate(round, @rows.get(seat))
      if had != has { lines.push("certificate {who} {had} to {has}") }
      if had != has and has != "none" { printing += @policy.certificate_cost.units }

      qualifies = @qualifies(round, poet)
      if qualifies { @qualified.add(seat) }
      missed =
        qualifies and not @invited.has(seat) and round.entries.all(entry => entry.poet != poet)
      if missed and not before.qualified.has(seat) { lines.push("should have advanced {who}") }
      if not qualifies and before.qualified.has(seat) { lines.push("no longer qualified {who}") }

      var due = @rows.get(seat)?.prize else 0
      if missed and round.qualifying is some(qualifying) { due = qualifying.compensation.units }
      paid = @held.get(seat) else 0
      kept = @may_keep(poet, paid - due)
      kind = if missed { "compensation" } else { "top-up" }
      if due > paid {
        lines.push("{kind} {who} {due - paid} {paid} {due}")
        if missed { compensation += due - paid } else { top_ups += due - paid }
      }

      repayment = paid - due - kept - (@written_off.get(seat) else 0)
      if repayment > 0 {
        repayments += repayment
        lines.push("repayment {who} {repayment} {paid} {due}")
      }

      if kept > 0 and @due.get(seat) != due { lines.push("protected {who} {kept} {paid} {due}") }
      @due[seat] = due
    }
  }

  @printing += printing
  lines.push("cost of top-ups {top_ups}")
  lines.push("cost of compensation {compensation}")
  lines.push("cost of certificates {printing}")
  lines.push("cost of repayments {repayments}")
  lines.push("brought forward {before.outstanding()}")

  // The total comes from what's outstanding, and not from the lines above.
  lines.push("cost {@outstanding() - before.outstanding() + printing}")
  lines.sorted()
}

fn Model.forgiven(self, seat: Seat) -> Int {
  max(@excess(seat), 0) - @protected(seat) - @to_collect(seat)
}

// What all of the poets keep beyond their due.
pub fn Model.kept(self) -> Int { @seats().sum(seat => @protected(seat) + @forgiven(seat)) }

// Describes each of the poet's rounds that isn't all zeros, and then their two sums.
pub fn Model.statement_for(self, poet: Text) -> List<Text> {
  seats = @seats().filter(seat => seat.1 == poet)
  var lines = List<Text>()
  for seat in seats {
    sums: List<Int> = [
      @first_won.get(seat) else 0,
      @paid.get(seat) else 0,
      @collected.get(seat) else 0,
      @held.get(seat) else 0,
      @due.get(seat) else 0,
      @protected(seat),
      @forgiven(seat),
      @to_pay(seat),
      @to_collect(seat),
    ]
    if sums.any(sum => sum != 0) { lines.push("{seat.0} {sums}") }
  }

  lines + ["{poet} +{seats.sum(seat => @to_pay(seat))} -{seats.sum(seat => @to_collect(seat))}"]
}

pub fn Model.changed_poets(self) -> List<Text> {
  var changed = List<Text>()
  for round in @rounds {
    for entry in round.entries {
      has_changed = @seats().any(
        seat => seat.1 == entry.poet
          and ((@paid.get(seat) else 0) + (@collected.get(seat) else 0) > 0 or @excess(seat) != 0)
      )
      if has_changed and not changed.has(entry.poet) { changed.push(entry.poet) }
    }
  }

  changed
}

pub fn Model.totals(self) -> List<Int> {
  spent = @held.values().sum() - @first_won.values().sum() + @printing
  [
    @paid.values().sum(),
    @collected.values().sum(),
    @seats().sum(seat => @forgiven(seat)),
    @seats().sum(seat => @to_pay(seat)),
    @seats().sum(seat => @to_collect(seat)),
    @printing,
    spent,
    spent + @outstanding(),
  ]
}
