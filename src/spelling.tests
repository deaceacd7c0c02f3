import json
import ./samples { every_char }

test as_typed {
  "Al Falasi"       => "Al Falasi"
  "مريم\u{200f}"    => `مريم\u200f`
  "Ra\u{1}shid"     => `Ra\u0001shid`
  "Al\u{a0}Falasi"  => `Al\u00a0Falasi`
  "Amna\u{e0100}"   => `Amna\udb40\udd00`
  `Amna "Umm Saif"` => `Amna \"Umm Saif\"`
}

test "every character reads back from the way that it's typed" {
  all = every_char().map(c => "{c}").join("")
  expect json.decode<Text>("\"{as_typed(all)}\"") == all
}

test "only the direction marks are left out of a printed name" {
  expect every_char()
      .filter(c => without_direction_marks("{c}") != "{c}")
      .map(c => Int(c).hex(4))
      .join(" ")
    == "061c 200e 200f 202a 202b 202c 202d 202e 2066 2067 2068 2069"
}
