import json
import random { Rng }
import ./competition { Entry, Round, check_rounds }
import ./samples { double_spellings, every_char, open_round }

test "a poet's name is spelled one way" {
  expect check_rounds([
    open_round("A", [], "Amna 9"),
    open_round("B", [], "AMNA 8"),
  ]) fails :two_spellings("Amna", "AMNA")
}

test "spaces and Unicode forms don't make a second poet" {
  // The last pair writes one Arabic letter as one character, and then as two.
  (first, second) = each(("Amna", " Amna"), ("Amna", "Amna "), ("\u{622}منة", "\u{627}\u{653}منة"))
  entries: List<Entry> = [Entry { poet: first, score: 9 }, Entry { poet: second, score: 8 }]
  expect check_rounds([Round { name: "Heat", entries }]) fails :two_spellings(_, _)
}

test "a direction mark that was pasted in with a name doesn't make a second poet" {
  expect check_rounds([
    open_round("Nabati", [], "مريم 9"),
    open_round("Fusha", [], "مريم\u{200f} 9"),
  ]) fails :two_spellings(_, _)
}

// Each row has ways to write one character that a reader would take for the same.
const letters: List<List<Text>> = [
  ["a", "A", "\u{ff41}"],
  ["\u{e9}", "e\u{301}", "\u{c9}"],
  ["م", "\u{fee1}", "\u{fee3}", "م\u{640}\u{640}"],  // Its joined shapes, and one drawn out.
  ["ر", "\u{feae}"],
  ["\u{622}", "\u{627}\u{653}", "\u{fe81}"],
  ["ا"],
]

const spaces: List<Text> = [" ", "  ", "\t", "\u{a0}", "\u{202f}", " \u{200f} "]

const invisibles: Str = "\u{1}\u{1f}\u{7f}\u{9d}\u{ad}\u{61c}\u{200b}\u{200c}\u{200d}\u{200e}\u{200f}\u{202b}\u{202c}\u{2067}\u{feff}"

fn pick(edit rng: Rng, choices: [Text]) -> Text { choices[rng.below(choices.size)] }

fn clutter(edit rng: Rng, with_spaces: Bool) -> Text {
  var text = ""
  if rng.below(4) == 0 {
    text.add(pick(edit rng, invisibles.char_list().map(c => "{c}")))
  }

  if with_spaces and rng.below(4) == 0 { text.add(pick(edit rng, spaces)) }
  text
}

// Types a name in a random way. Each of its words is one of `letters`.
fn typed(edit rng: Rng, words: [Size]) -> Text {
  var text = clutter(edit rng, with_spaces: true)
  for at, letter in words {
    if at > 0 { text.add(pick(edit rng, spaces)) }
    text.add(pick(edit rng, letters[letter]))
    text.add(clutter(edit rng, with_spaces: false))
  }

  text + clutter(edit rng, with_spaces: true)
}

fn round_for(name: Str, poet: Str) -> Round { Round { name, entries: [Entry { poet, score: 9 }] } }

test "two rounds are refused exactly when their names read alike" {
  var rng = random.new(each(0..1000))
  one = List<Size>.filled_by(2, _ => rng.below(letters.size))
  var other = copy one
  if rng.below(2) == 0 { other[rng.below(2)] = rng.below(letters.size) }
  first = typed(edit rng, one)
  second = typed(edit rng, other)

  rounds: List<Round> = [round_for(first, "Amna"), round_for(second, "Amna")]
  if one == other {
    expect check_rounds(rounds) fails :repeated_round(_)
  } else {
    check_rounds(rounds)
  }
}

test "a spelling that's too close for two poets still tells two rounds apart" {
  (first, second) = each(double_spellings)
  check_rounds([round_for(first, "Amna"), round_for(second, "Amna")])
}

// Each row has the ways to write one letter of a poet's name.
const poets_letters: List<List<Text>> = letters[..4] + [
  letters[4] + ["ا", "أ", "إ", "ٱ", "\u{fb50}", "\u{fe87}"],
  ["و", "ؤ", "\u{fe85}"],
  ["ي", "ئ", "ى", "\u{6cc}", "\u{feef}", "\u{fbfe}", "\u{fe8b}"],
  ["ك", "\u{6a9}", "\u{fb90}"],
  ["ه", "ة", "\u{fe94}"],
  ["ء", "\u{fe80}"],
  ["ت"],
]

const marks: Str =
  "\u{64b}\u{64c}\u{64d}\u{64e}\u{64f}\u{650}\u{651}\u{652}\u{653}\u{654}\u{655}\u{670}"

const hyphens: Str = "-\u{2010}\u{2011}"

// Types a poet's name in a random way, with or without marks, hyphens and spaces.
fn typed_poet(edit rng: Rng, name: [Size]) -> Text {
  // The last two are a fatha and a hyphen in other Unicode forms.
  extras: List<Text> = "{marks}{hyphens}\u{fe76}\u{ff0d}".char_list().map(c => "{c}")
  var text = clutter(edit rng, with_spaces: true)
  for letter in name {
    text.add(pick(edit rng, poets_letters[letter]))
    for _ in 0..rng.below(3) {
      text.add(pick(edit rng, extras))
      text.add(clutter(edit rng, with_spaces: true))
    }

    text.add(clutter(edit rng, with_spaces: true))
  }

  text
}

test "two poets are refused exactly when their names read alike, wherever they're entered" {
  var rng = random.new(each(0..2000))
  one = List<Size>.filled_by(1 + rng.below(4), _ => rng.below(poets_letters.size))
  var other = copy one
  match rng.below(4) {
    0 => other[rng.below(one.size)] = rng.below(poets_letters.size)
    1 => other.insert(rng.below(one.size + 1), rng.below(poets_letters.size))
    else => {}
  }

  first = typed_poet(edit rng, one)
  second = typed_poet(edit rng, other)
  var rounds = List.filled_by(3, at => open_round("Heat {at}", [], "Hind 9, Saif 8"))
  for poet in [first, second] {
    edit entries = rounds[rng.below(3)].entries
    if entries.all(entry => entry.poet != poet) {
      entries.insert(rng.below(entries.size + 1), Entry { poet, score: 7 })
    }
  }

  if one == other and first != second {
    expect check_rounds(rounds) fails :two_spellings(a, b)
      and [a, b].sorted() == [first, second].sorted()
  } else {
    check_rounds(rounds)
  }
}

fn are_refused(first: Str, second: Str) -> Bool {
  check_rounds([round_for("Nabati", first), round_for("Fusha", second)]) catch problem {
    return problem is :two_spellings(_, _)
  }

  false
}

fn chars_in(first: Int, last: Int) -> List<Char> {
  List.filled_by(last - first + 1, at => Char.of(u32(first + at)) else panic("it's a character"))
}

test "of all Arabic characters and dashes, a poet's name ignores only those in the rule" {
  candidates = chars_in(0x20, 0x7e) + chars_in(0x600, 0x6ff) + chars_in(0x2010, 0x2027)
  expect candidates.filter(c => are_refused("عمر", "عم{c}ر"))
    == " {hyphens}\u{61c}\u{640}{marks}".char_list().sorted()
}

test "of all Arabic letters, only those in the rule stand for one another" {
  alphabet = chars_in(0x621, 0x63f) + chars_in(0x641, 0x64a) + chars_in(0x671, 0x6bf) + ['\u{6cc}']
  letter = each(alphabet)
  alike =
    ["اآأإٱ", "وؤ", "يئى\u{6cc}", "ك\u{6a9}", "هة"].first_where(row => row.contains("{letter}"))
  expect alphabet.filter(c => c == letter or are_refused("عم{letter}", "عم{c}"))
    == (alike else "{letter}").char_list().sorted()
}

test "a name with nothing to see is blank" {
  expect Name.of("{each(invisibles.char_list())}{each("", " ", "\u{a0}")}") is none
}

// This goes by Unicode's own tables, so that no character is overlooked.
fn is_unseen(c: Char) -> Bool {
  not c.is_space() and (unicode.category(c) is :control or unicode.is_default_ignorable(c))
}

test "no unseen character, anywhere in a name, makes a second poet or round" {
  for c in every_char().filter(is_unseen) {
    for name in ["{c}Amna", "Am{c}na", "Amna{c}"] {
      expect are_refused("Amna", name)
      expect check_rounds([
        round_for("Amna", "Hind"),
        round_for(name, "Hind"),
      ]) fails :repeated_round(_)
    }
  }
}

test "of all characters, only white space and the unseen ones leave a name blank" {
  for c in every_char() {
    expect (Name.of("{c}") is none) == (c.is_space() or is_unseen(c))
  }
}

test "the invisible characters are just those that README.md lists" {
  ranges = [
    (0x0, 0x8),
    (0xe, 0x1f),
    (0x7f, 0x84),
    (0x86, 0x9f),
    (0xad, 0xad),
    (0x34f, 0x34f),
    (0x61c, 0x61c),
    (0x115f, 0x1160),
    (0x17b4, 0x17b5),
    (0x180b, 0x180f),
    (0x200b, 0x200f),
    (0x202a, 0x202e),
    (0x2060, 0x206f),
    (0x3164, 0x3164),
    (0xfe00, 0xfe0f),
    (0xfeff, 0xfeff),
    (0xffa0, 0xffa0),
    (0xfff0, 0xfff8),
    (0x1bca0, 0x1bca3),
    (0x1d173, 0x1d17a),
    (0xe0000, 0xe0fff),
  ]
  expect every_char().filter(is_invisible)
    == ranges.flat_map(((first, last)) => chars_in(first, last))
}

test "a control character that's white space still parts the words of a round's name" {
  name = "Heat 1{each("\t\n\u{b}\u{c}\r\u{85}".char_list())}2"
  expect check_rounds([
    round_for("Heat 1 2", "Amna"),
    round_for(name, "Amna"),
  ]) fails :repeated_round(_)
  check_rounds([round_for("Heat 12", "Amna"), round_for(name, "Amna")])
}

test as_typed {
  "Al Falasi"       => "Al Falasi"
  "مريم\u{200f}"    => `مريم\u200f`
  "Ra\u{1}shid"     => `Ra\u0001shid`
  "Al\u{a0}Falasi"  => `Al\u00a0Falasi`
  "Amna\u{e0100}"   => `Amna\udb40\udd00`
  `Amna "Umm Saif"` => `Amna \"Umm Saif\"`
}

test "every character reads back from the way that it's typed" {
  all = every_char().map(c => "{c}").join("")
  expect json.decode<Text>("\"{as_typed(all)}\"") == all
}

test "only the direction marks are left out of a printed name" {
  expect every_char()
      .filter(c => without_direction_marks("{c}") != "{c}")
      .map(c => Int(c).hex(4))
      .join(" ")
    == "061c 200e 200f 202a 202b 202c 202d 202e 2066 2067 2068 2069"
}
