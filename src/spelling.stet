// The two ways to show a name that has characters which can't be seen.
import ./competition { is_visible }

// Reports print a name this way.
pub fn without_direction_marks(name: Str) -> Text {
  var text = ""
  for c in name.chars {
    if not is_direction_mark(c) { text.push_char(c) }
  }

  text
}

fn is_direction_mark(c: Char) -> Bool {
  c is '\u{61c}' | '\u{200e}' | '\u{200f}' | '\u{202a}'..='\u{202e}' | '\u{2066}'..='\u{2069}'
}

// Returns a name as it can be typed between quotes in the file. Unusual white space is escaped too,
// since it would pass for a plain space.
pub fn as_typed(name: Str) -> Text {
  var text = ""
  for c in name.chars {
    if c is '"' | '\\' {
      text.add("\\{c}")
    } else if c == ' ' or is_visible(c) {
      text.push_char(c)
    } else {
      text.add(json_escape(Int(c)))
    }
  }

  text
}

// JSON writes a character beyond U+FFFF as two surrogates.
fn json_escape(code: Int) -> Text {
  if code <= 0xffff { return "\\u{code.hex(4)}" }
  beyond = code - 0x10000
  json_escape(0xd800 + beyond / 0x400) + json_escape(0xdc00 + beyond % 0x400)
}
