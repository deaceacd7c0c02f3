// What an appeal can decide, and the sum of what has been decided so far.
import json { Json }
import ./competition { Competition, Entry, Round, unknown_poet }
import ./problems { Problem }
import ./ranking { Score }
import ./roster { Roster }

pub type Ruling =
  | correct_score(Correction)
  | rule_ineligible(Ineligibility)
  | disqualify(Disqualification)

pub Ruling is Json { tag = :member("type") }

// A mark that isn't named stays as it was.
pub data Correction {
  round: Text,
  poet: Text,
  score: Score,
  marks: Map<Text, Score> = Map(),
  at_fault: Bool = false,
}

// This strikes out one entry.
pub data Ineligibility { round: Text, poet: Text, at_fault: Bool }

// This strikes out all of a poet's entries.
pub data Disqualification { poet: Text, at_fault: Bool }

pub spec fn Ruling.blames(self, poet: Str) -> Bool {
  match self {
    :correct_score(ruling) => ruling.at_fault and ruling.poet == poet
    :rule_ineligible(ruling) => ruling.at_fault and ruling.poet == poet
    :disqualify(ruling) => ruling.at_fault and ruling.poet == poet
  }
}

spec fn Ruling.disqualifies(self, poet: Text) -> Bool {
  self is :disqualify(ruling) and ruling.poet == poet
}

spec fn Ruling.makes_ineligible(self, round: Text, poet: Text) -> Bool {
  self is :rule_ineligible(ruling) and ruling.round == round and ruling.poet == poet
}

// The score that the latest correction gave an entry, or else its original one.
pub spec fn score_after(rulings: [Ruling], round: Text, entry: Entry) -> Score {
  latest = rulings.last() else return entry.score
  if latest is :correct_score(ruling) and ruling.round == round and ruling.poet == entry.poet {
    return ruling.score
  }

  score_after(rulings[..rulings.size - 1], round, entry)
}

// The same for one of its marks.
pub spec fn mark_after(rulings: [Ruling], round: Text, entry: Entry, mark: Text) -> Score? {
  latest = rulings.last() else return entry.marks.get(mark)
  if latest is :correct_score(ruling)
      and ruling.round == round
      and ruling.poet == entry.poet
      and ruling.marks.has(mark) {
    return ruling.marks.get(mark)
  }

  mark_after(rulings[..rulings.size - 1], round, entry, mark)
}

data EntryKey { round: Text, poet: Text }

pub type Findings {
  corrected: Map<EntryKey, Entry> = Map(),
  ineligible: Set<EntryKey> = Set(),
  pub readonly disqualified: Set<Text> = Set(),
  pub readonly at_fault: Set<Text> = Set(),
  pub readonly heard: ProofOnly<List<Ruling>> = proof_only([]),  // Every ruling, oldest first.
}
  // A poet is at fault, disqualified or ineligible exactly when a ruling has said so.
  claim every poet: Text {
    @at_fault.has(poet) == @heard.any(ruling => ruling.blames(poet))
  }
  claim every poet: Text {
    @disqualified.has(poet) == @heard.any(ruling => ruling.disqualifies(poet))
  }
  claim every key: EntryKey {
    @ineligible.has(key) == @heard.any(ruling => ruling.makes_ineligible(key.round, key.poet))
  }

pub fn Findings.new() -> Findings { Findings {} }

// Returns the entry with any corrections made.
pub fn Findings.current(self, round: Str, entry: Entry) -> Entry {
  claim result.poet == entry.poet

  fixed = @corrected.get(EntryKey { round, poet: entry.poet }) else return entry
  Entry { ..entry, score: fixed.score, marks: fixed.marks }
}

pub fn Findings.is_ineligible(self, round: Str, poet: Str) -> Bool {
  claim result == @heard.any(ruling => ruling.makes_ineligible(round, poet))

  @ineligible.has(EntryKey { round, poet })
}

// Returns the findings with one appeal's rulings added.
pub fn Findings.after(self, rulings: [Ruling], competition: Competition) -> Findings fails Problem {
  claim if succeeds { blames_by_ruling(self, rulings, result) }
  claim if succeeds { identical(result.heard, @heard + rulings) }
  claim if succeeds and competition.has_no_repeats() and @scores_by_ruling(competition) {
    result.scores_by_ruling(competition)
  }

  roster = Roster.new(competition)
  var findings = copy self, corrected_now = Set<EntryKey>()
  for at, ruling in rulings {
    invariant identical(findings.heard, @heard + rulings[..at])
    invariant every key: EntryKey {
      corrected_now.has(key) or identical(findings.corrected.get(key), @corrected.get(key))
    }

    invariant if competition.has_no_repeats() and @scores_by_ruling(competition) {
      findings.scores_by_ruling(competition)
    }

    match ruling {
      :correct_score(correction) => {
        (round, entry) = roster.find_entry(correction.round, correction.poet)
        key = EntryKey { round: round.name, poet: entry.poet }
        if not corrected_now.add(key) { fail :corrected_twice(key.round, key.poet) }
        findings.corrected[key] = correct(round, @current(round.name, entry), correction)
        if correction.at_fault { findings.at_fault.add(correction.poet) }
      }
      :rule_ineligible(ineligibility) => {
        (round, entry) = roster.find_entry(ineligibility.round, ineligibility.poet)
        findings.ineligible.add(EntryKey { round: round.name, poet: entry.poet })
        if ineligibility.at_fault { findings.at_fault.add(ineligibility.poet) }
      }
      :disqualify(disqualification) => {
        poet = disqualification.poet
        if not roster.has_poet(poet) { fail unknown_poet(competition.rounds, poet) }
        findings.disqualified.add(poet)
        if disqualification.at_fault { findings.at_fault.add(poet) }
      }
    }

    findings.heard = proof_only(findings.heard + [ruling])
  }

  findings
}

// Whether every score and mark is the one that the latest ruling on it gave, or else the original.
pub spec fn Findings.scores_by_ruling(self, competition: Competition) -> Bool {
  every round in competition.rounds { @scores_round_by_ruling(round) }
}

pub spec fn Findings.scores_round_by_ruling(self, round: Round) -> Bool {
  every entry in round.entries { @is_scored_by_ruling(round.name, entry) }
}

spec fn Findings.is_scored_by_ruling(self, round: Text, entry: Entry) -> Bool {
  now = @current(round, entry)
  now.score == score_after(@heard, round, entry) and every mark: Text {
    now.marks.get(mark) == mark_after(@heard, round, entry, mark)
  }
}

// Whether the only poets who are newly at fault are those that the rulings blame.
pub spec fn blames_by_ruling(before: Findings, rulings: [Ruling], after: Findings) -> Bool {
  every poet: Text {
    after.at_fault.has(poet)
      == (before.at_fault.has(poet) or rulings.any(ruling => ruling.blames(poet)))
  }
}

fn correct(round: Round, take entry: Entry, correction: Correction) -> Entry fails Problem {
  claim if succeeds { result.score == correction.score }
  claim if succeeds {
    every mark: Text {
      result.marks.get(mark) == (correction.marks.get(mark) else (old entry).marks.get(mark))
    }
  }

  entry.score = correction.score
  for mark, value in correction.marks { entry.marks[mark] = value }
  round.check_marks(entry)
  entry
}
