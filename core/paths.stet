// Spells positions in a document as JSONPath does, such as $.orders[0]["unit price"].

import json

pub const root = "$"

pub fn key_step(name: Str) -> Text {
  if is_plain(name) { ".{name}" } else { "[{json.quote(name)}]" }
}

fn is_plain(name: Str) -> Bool {
  first = name.bytes.first() else return false
  not first.is_digit() and name.bytes.all(c => c.is_letter() or c.is_digit() or c == '_')
}

test key_step {
  "user_2" => ".user_2"
  ""       => `[""]`
  "2nd"    => `["2nd"]`
  "a.b\n"  => `["a.b\n"]`
}
