// Short ways for tests to write a competition and its rulings.
import ./competition { Entry, Qualifying, Round, Source }
import ./money { Amount }
import ./ranking { Score }
import ./rulings { Correction, Disqualification, Ineligibility, Ruling }

// Reads entries such as "Amna 90, Badr 80".
pub fn entries(text: Str) -> List<Entry> {
  text.split_text(", ").map(item => {
    (poet, some(score)) = item.cut(' ') else panic("an entry has a name and a score")
    Entry { poet, score: Score.read(score) else panic("a score is a number") }
  })
}

pub fn open_round(name: Str, prizes: List<Amount>, scores: Str) -> Round {
  Round { name, prizes, entries: entries(scores) }
}

// A round for the top two of an earlier one. Missing it is worth 75 dirhams.
pub fn round_after(source: Str, name: Str, prizes: List<Amount>, scores: Str) -> Round {
  qualifying = Qualifying {
    from: [Source { round: source, places: 2 }],
    tie_at_cut: :all_advance,
    compensation: 75,
  }

  Round { name, qualifying, prizes, entries: entries(scores) }
}

pub fn corrected(round: Str, poet: Str, score: Score) -> Ruling {
  :correct_score(Correction { round, poet, score })
}

pub fn ineligible(round: Str, poet: Str, at_fault: Bool) -> Ruling {
  :rule_ineligible(Ineligibility { round, poet, at_fault })
}

pub fn disqualified(poet: Str, at_fault: Bool) -> Ruling {
  :disqualify(Disqualification { poet, at_fault })
}
