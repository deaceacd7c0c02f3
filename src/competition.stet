// A finished competition, as the secretary describes it.
import json { Json }
import ./money { Amount }
import ./names { Name, poet_alike, poet_key, printed_alike, round_alike, round_key }
import ./problems { Problem }
import ./ranking { Score }

// The rounds are in the order that they were held.
pub data Competition is Json { rounds: List<Round> }

pub data Round {
  name: Name,
  qualifying: Qualifying? = none,  // A round without this is open to anyone.
  prizes: List<Amount> = [],       // The first is for first place.
  certificates: Size? = none,      // How many places get one. By default, it's those with a prize.
  tie_breaks: List<Text> = [],     // The marks that separate equal scores, most important first.
  entries: List<Entry>,
}

pub data Qualifying {
  from: List<Source>,
  tie_at_cut: TieAtCut,
  compensation: Amount,  // This is paid to each poet who was wrongly left out of the round.
}

// The top `places` of an earlier round go through.
pub data Source { round: Text, places: Size }

// What happens when more poets tie than there are places left for them.
pub type TieAtCut = all_advance | none_advance

pub data Entry {
  poet: Name,
  score: Score,
  marks: Map<Text, Score> = Map(),
  wild_card: Bool = false,  // The poet was let in without having to qualify.
}

// Fails if the records contradict themselves, have a prize table that rises, or leave out a mark
// that a tie could depend on.
pub fn Competition.check(self) fails Problem {
  claim if succeeds { @has_no_repeats() and @spells_poets_one_way() }
  claim if succeeds {
    every round in @rounds { round.has_no_rising_prize() }
  }

  var earlier_rounds = Set<Text>()
  for at, round in @rounds {
    invariant every i in 0..at { earlier_rounds.has(@rounds[i].name) }

    for source in round.sources() {
      if not earlier_rounds.has(source.round) {
        fail :not_an_earlier_round(round.name, source.round)
      }
    }

    if not earlier_rounds.add(round.name) { fail :repeated_round(round.name) }
    round.check_prizes()
    round.check_entries()
  }

  @check_spellings()
}

// Returns everyone who entered a round, in order of first appearance.
pub fn Competition.poets(self) -> Set<Text> {
  claim every poet: Text { result.has(poet) == @has_entrant(poet) }

  var poets = Set<Text>()
  for round in @rounds {
    for entry in round.entries { poets.add(entry.poet) }
  }

  poets
}

// Returns the entrant whose name is the same as this one, apart from any direction marks.
pub fn Competition.poet_printed_as(self, name: Str) -> Text? {
  printed_alike(name, entrants(@rounds))
}

// These three refuse a name that isn't in the records, and offer any that reads like it.
pub fn unknown_round(rounds: [Round], round: Str) -> Problem {
  :unknown_round(round, round_alike(round, rounds.map(one => one.name[..])))
}

pub fn unknown_poet(rounds: [Round], poet: Str) -> Problem {
  :unknown_poet(poet, poet_alike(poet, entrants(rounds)))
}

pub fn never_entered(rounds: [Round], round: Str, poet: Str) -> Problem {
  :never_entered(round, poet, poet_alike(poet, entrants(rounds)))
}

// Returns the name on each entry, so a poet comes once for each of their rounds.
fn entrants(rounds: [Round]) -> List<Str> {
  var poets = List<Str>()
  for round in rounds {
    for entry in round.entries { poets.push(entry.poet) }
  }

  poets
}

pub spec fn Competition.has_entrant(self, poet: Text) -> Bool {
  any round in @rounds {
    any entry in round.entries { entry.poet == poet }
  }
}

// Whether a round's name and a poet's name are enough to tell which entry is meant.
pub spec fn Competition.has_no_repeats(self) -> Bool {
  @rounds.all_distinct(round => round.name) and every round in @rounds { round.has_no_repeats() }
}

pub spec fn Round.has_no_repeats(self) -> Bool { @entries.all_distinct(entry => entry.poet) }

// Whether entries whose names read alike, in one round or in two, have the very same name.
pub spec fn Competition.spells_poets_one_way(self) -> Bool {
  every round in @rounds, other in @rounds {
    every a in round.entries, b in other.entries {
      a.poet == b.poet or poet_key(a.poet) != poet_key(b.poet)
    }
  }
}

pub spec fn Round.has_no_rising_prize(self) -> Bool {
  every lower in 0..@prizes.size {
    every higher in 0..lower { @prizes[higher] >= @prizes[lower] }
  }
}

fn Round.sources(self) -> [Source] {
  if @qualifying is some(qualifying) { qualifying.from } else { [] }
}

fn Round.check_prizes(self) fails Problem {
  claim succeeds == @has_no_rising_prize()

  for at in 1..@prizes.size {
    if @prizes[at] > @prizes[at - 1] { fail :rising_prizes(@name, at) }
  }
}

fn Round.check_entries(self) fails Problem {
  claim if succeeds { @has_no_repeats() }

  var poets = Set<Text>()
  for entry in @entries {
    if not poets.add(entry.poet) { fail :repeated_entry(@name, entry.poet) }
    @check_marks(entry)
  }
}

pub fn Round.check_marks(self, entry: Entry) fails Problem {
  for mark, _ in entry.marks {
    if not @tie_breaks.has(mark) { fail :unknown_mark(@name, entry.poet, mark) }
  }

  for mark in @tie_breaks {
    if not entry.marks.has(mark) { fail :missing_mark(@name, entry.poet, mark) }
  }
}

// A ruling finds a round or a poet by its exact name, so it would miss one with another spelling.
fn Competition.check_spellings(self) fails Problem {
  claim if succeeds { @spells_poets_one_way() }

  var round_keys = Set<Text>(), spellings = Map<Text, Text>()
  for at, round in @rounds {
    if not round_keys.add(round_key(round.name)) { fail :repeated_round(round.name) }
    for number, entry in round.entries {
      invariant every done in @rounds[..at] { are_spelled_as(done.entries, spellings) }
      invariant are_spelled_as(round.entries[..number], spellings)

      first = spellings.get_or_insert(poet_key(entry.poet), entry.poet)
      if first != entry.poet { fail :two_spellings(first, entry.poet) }
    }
  }
}

spec fn are_spelled_as(entries: [Entry], spellings: Map<Text, Text>) -> Bool {
  every entry in entries { spellings.get(poet_key(entry.poet)) == Text(entry.poet) }
}
