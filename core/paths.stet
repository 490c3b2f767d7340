// Spells positions in a document as JSONPath does, such as $.orders[0]["unit price"].

import json

pub const root = "$"

pub fn key_step(name: Str) -> Text {
  if is_plain(name) { ".{name}" } else { "[{quote(name)}]" }
}

// Returns a key or a tag's value as a JSON string that's safe to print. JSON itself only escapes
// the control characters below U+0020.
pub fn quote(text: Str) -> Text {
  var quoted = ""
  for c in json.quote(text).chars {
    if controls_display(c) { quoted.add("\\u{Int(c).hex(4)}") } else { quoted.push_char(c) }
  }

  quoted
}

// These can give a terminal commands, break a line or change the direction of text.
fn controls_display(c: Char) -> Bool {
  Int(c) is 0x7f..=0x9f | 0x61c | 0x200e | 0x200f | 0x2028..=0x202e | 0x2066..=0x2069
}

fn is_plain(name: Str) -> Bool {
  first = name.bytes.first() else return false
  not first.is_digit() and name.bytes.all(c => c.is_letter() or c.is_digit() or c == '_')
}

test key_step {
  "user_2" => ".user_2"
  ""       => `[""]`
  "2nd"    => `["2nd"]`
  "a.b\n"  => `["a.b\n"]`
}
