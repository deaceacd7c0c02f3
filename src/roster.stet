// Finds the entry that a ruling names, without searching through a round's entries each time.
import ./competition { Competition, Entry, Round, never_entered, unknown_round }
import ./problems { Problem }

// For each round, `numbers` says where each poet comes in its entries.
pub type Roster { pub readonly rounds: [Round], numbers: List<Map<Text, Size>> }
  claim @numbers.size == @rounds.size
  claim every at in 0..@rounds.size { is_numbered(@rounds[at], @numbers[at]) }

spec fn is_numbered(round: Round, numbers: Map<Text, Size>) -> Bool {
  every poet: Text {
    if numbers.get(poet) is some(number) {
      number < round.entries.size and round.entries[number].poet == poet
    } else {
      every entry in round.entries { entry.poet != poet }
    }
  }
}

pub fn Roster.new(competition: Competition) -> Roster {
  claim identical(result.rounds, competition.rounds)

  Roster { rounds: competition.rounds, numbers: competition.rounds.map(entry_numbers) }
}

fn entry_numbers(round: Round) -> Map<Text, Size> {
  claim is_numbered(round, result)

  var numbers = Map<Text, Size>()
  for at, entry in round.entries { numbers[entry.poet] = at }
  numbers
}

pub fn Roster.find_entry(self, round_name: Str, poet: Str) -> (read Round, read Entry)
    fails Problem {
  claim if succeeds { result.0.name == round_name and result.1.poet == poet }
  claim if succeeds {
    any round in @rounds {
      identical(round, result.0) and any entry in round.entries { identical(entry, result.1) }
    }
  }

  at = @rounds.find_where(round => round.name == round_name)
    else fail unknown_round(@rounds, round_name)
  number = @numbers[at].get(poet) else fail never_entered(@rounds, round_name, poet)
  (@rounds[at], @rounds[at].entries[number])
}

pub fn Roster.has_poet(self, poet: Str) -> Bool {
  claim result == @rounds.any(round => round.entries.any(entry => entry.poet == poet))

  @numbers.any(numbers => numbers.has(poet))
}
