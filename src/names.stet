// The rules for the names of poets and rounds: what can be seen in one, which ones read alike, and
// how one is shown.
import unicode

pub type Name = Text where it.chars.any(is_visible), "can't be blank"

pub fn is_visible(c: Char) -> Bool { not c.is_space() and not is_invisible(c) }

// White space isn't counted, since it parts the words of a name.
fn is_invisible(c: Char) -> Bool {
  is_control = c is '\u{0}'..='\u{1f}' | '\u{7f}'..='\u{9f}'
  (is_control and not c.is_space()) or unicode.is_default_ignorable(c)
}

const tatweel: Char = '\u{640}'  // This stroke only draws an Arabic word out.

// Rounds whose names read alike have the same key. Pasted Arabic often has invisible direction
// marks, and text from a PDF has a separate character for each of a letter's joined shapes.
pub fn round_key(name: Str) -> Text {
  var letters = ""
  for c in unicode.nfkd(name).chars {
    if c != tatweel and not is_invisible(c) { letters.push_char(c) }
  }

  unicode.name_key(unicode.words(letters).join(" "))
}

// A poet's name is typed by several hands, so its key leaves out more than a round's does. Two
// different poets may share a key, so it's only for refusing names, and never for merging them.
pub fn poet_key(name: Str) -> Text {
  var letters = ""
  for c in unicode.nfkd(name).chars {  // This parts a letter such as أ from its hamza.
    if is_visible(c) and not is_optional(c) { letters.push_char(usual_letter(c)) }
  }

  unicode.name_key(letters)
}

fn is_optional(c: Char) -> Bool {
  is_mark = c is '\u{64b}'..='\u{655}' | '\u{670}'  // It's a vowel sign, shadda, hamza or madda.
  is_hyphen = c is '-' | '\u{2010}' | '\u{2011}'
  is_mark or is_hyphen or c == tatweel
}

fn usual_letter(c: Char) -> Char {
  match c {
    '\u{671}' => '\u{627}'              // Alef wasla stands for alef,
    '\u{649}' | '\u{6cc}' => '\u{64a}'  // alef maksura and Persian yeh for yeh,
    '\u{6a9}' => '\u{643}'              // keheh for kaf,
    '\u{629}' => '\u{647}'              // and teh marbuta for heh.
    else => c
  }
}

// Returns the first of the poets whose name reads like this one, but is spelled another way.
pub fn poet_alike(name: Str, poets: [Str]) -> Text? { other_spelling(name, poets, poet_key) }

// Does the same for a round.
pub fn round_alike(name: Str, rounds: [Str]) -> Text? { other_spelling(name, rounds, round_key) }

fn other_spelling(name: Str, known: [Str], key_of: fn(Str) -> Text) -> Text? {
  key = key_of(name)
  Text(try known.first_where(other => other != name and key_of(other) == key))
}

// Returns the first known name that's the same as this one, apart from any direction marks.
pub fn printed_alike(name: Str, known: [Str]) -> Text? {
  printed = without_direction_marks(name)
  Text(try known.first_where(other => without_direction_marks(other) == printed))
}

// Reports print a name this way.
pub fn without_direction_marks(name: Str) -> Text {
  var text = ""
  for c in name.chars {
    if not is_direction_mark(c) { text.push_char(c) }
  }

  text
}

fn is_direction_mark(c: Char) -> Bool {
  c is '\u{61c}' | '\u{200e}' | '\u{200f}' | '\u{202a}'..='\u{202e}' | '\u{2066}'..='\u{2069}'
}

// Returns a name as it can be typed between quotes in the file. Unusual white space is escaped too,
// since it would pass for a plain space.
pub fn as_typed(name: Str) -> Text {
  var text = ""
  for c in name.chars {
    if c is '"' | '\\' {
      text.add("\\{c}")
    } else if c == ' ' or is_visible(c) {
      text.push_char(c)
    } else {
      text.add(json_escape(Int(c)))
    }
  }

  text
}

// JSON writes a character beyond U+FFFF as two surrogates.
fn json_escape(code: Int) -> Text {
  if code <= 0xffff { return "\\u{code.hex(4)}" }
  beyond = code - 0x10000
  json_escape(0xd800 + beyond / 0x400) + json_escape(0xdc00 + beyond % 0x400)
}
