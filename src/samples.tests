// Short ways for tests to write a competition and its rulings.
import ./competition { Entry, Qualifying, Round, Source }
import ./money { Aed, Amount }
import ./ranking { Score }
import ./rulings { Correction, Disqualification, Ineligibility, Ruling }
import ./transactions { Sum, Transaction, Whose }

// Reads entries such as "Amna 90, Badr 80".
pub fn entries(text: Str) -> List<Entry> {
  text.split_text(", ").map(item => {
    (poet, some(score)) = item.cut_last(' ') else panic("an entry has a name and a score")
    Entry { poet, score: Score.read(score) else panic("a score is a number") }
  })
}

pub fn open_round(name: Str, prizes: List<Amount>, scores: Str) -> Round {
  Round { name, prizes, entries: entries(scores) }
}

// A round for the top two of an earlier one. Missing it is worth 75 dirhams.
pub fn round_after(source: Str, name: Str, prizes: List<Amount>, scores: Str) -> Round {
  qualifying = Qualifying {
    from: [Source { round: source, places: 2 }],
    tie_at_cut: :all_advance,
    compensation: 75,
  }

  Round { name, qualifying, prizes, entries: entries(scores) }
}

// Two open rounds that Hind loses, first to one poet and then to another.
pub fn nabati_and_fusha(first: Str, second: Str) -> List<Round> {
  [
    open_round("Nabati", [1000, 500], "{first} 90, Hind 80"),
    open_round("Fusha", [5000, 2000], "{second} 90, Hind 80"),
  ]
}

// Each pair is one name, as two people might type it.
pub const double_spellings: List<(Text, Text)> = [
  ("أحمد", "احمد"),
  ("إبراهيم", "ابراهيم"),
  ("آمنة", "امنه"),
  ("محمد", "مُحَمَّد"),
  ("علي", "على"),
  ("علي", "عل\u{6cc}"),
  ("كريم", "\u{6a9}ريم"),
  ("عبد الله", "عبدالله"),
  ("Al-Falasi", "al falasi"),
]

pub fn every_char() -> List<Char> {
  List.filled_by(0x110000, code => u32(code)).filter_map(code => Char.of(code))
}

pub fn corrected(round: Str, poet: Str, score: Score) -> Ruling {
  :correct_score(Correction { round, poet, score })
}

pub fn ineligible(round: Str, poet: Str, at_fault: Bool) -> Ruling {
  :rule_ineligible(Ineligibility { round, poet, at_fault })
}

pub fn disqualified(poet: Str, at_fault: Bool) -> Ruling {
  :disqualify(Disqualification { poet, at_fault })
}

pub fn paid(round: Str, poet: Str, amount: Aed) -> Transaction {
  :paid(Sum { round, poet, amount })
}

pub fn collected(round: Str, poet: Str, amount: Aed) -> Transaction {
  :collected(Sum { round, poet, amount })
}

pub fn written_off(round: Str, poet: Str, amount: Aed) -> Transaction {
  :written_off(Sum { round, poet, amount })
}

pub fn returned(round: Str, poet: Str, amount: Aed) -> Transaction {
  :returned(Sum { round, poet, amount })
}

pub fn settled(poet: Text? = none) -> Transaction { :settled(Whose { poet }) }

// Returns a section's rows without its headings, and with one space between their words.
pub fn rows_under(report: Str, title: Str) -> List<Text> {
  lines = (report.split_text("\n\n").first_where(text => text.starts_with("{title}\n"))
    else return []).lines()
  lines[2..].map(line => line.words().list().join(" "))
}
