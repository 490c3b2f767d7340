// Spells positions in a document as JSONPath does, such as $.orders[0]["unit price"], and reads
// the paths of rulings.

import json

pub const root = "$"

pub fn key_step(name: Str) -> Text {
  if is_plain(name) { ".{name}" } else { "[{quote(name)}]" }
}

// Returns a key or a tag's value as a JSON string that's safe to print. JSON itself only escapes
// the control characters below U+0020.
pub fn quote(text: Str) -> Text { escape(json.quote(text)) }

pub fn escape(text: Str) -> Text {
  var escaped = ""
  for c in text.chars {
    if controls_display(c) { escaped.add("\\u{Int(c).hex(4)}") } else { escaped.push_char(c) }
  }

  escaped
}

// These can give a terminal commands, break a line or change the direction of text.
fn controls_display(c: Char) -> Bool {
  Int(c) is 0..=0x1f | 0x7f..=0x9f | 0x61c | 0x200e | 0x200f | 0x2028..=0x202e | 0x2066..=0x2069
}

const name_bytes = ascii_set_where(c => c.is_letter() or c.is_digit() or c == '_')

fn is_plain(name: Str) -> Bool {
  first = name.bytes.first() else return false
  not first.is_digit() and name.bytes.all(c => name_bytes.has(c))
}

// These are written .name or ["name"], [*], .* and ("value").
pub type Step = field(Text) | items | values | variant(Text)

// Returns the steps of a ruling's path, or none if it's malformed.
pub fn parse(path: Str) -> List<Step>? {
  var rest = try path.strip_prefix(root), steps = List<Step>()
  while not rest.is_empty() {
    decreases rest.size

    (step, after) = try first_step(rest)
    steps.push(step)
    rest = after
  }

  if steps.last() is some(:variant(_)) { none } else { steps }
}

// Returns a step, and the text after it.
fn first_step(text: Str) -> (Step, Str)? {
  if text.strip_prefix("[*]") is some(rest) { return (:items, rest) }
  if text.strip_prefix(".*") is some(rest) { return (:values, rest) }
  if text.strip_prefix(".") is some(rest) {
    end = rest.skip(0, name_bytes)
    return if is_plain(rest[..end]) { (:field(rest[..end]), rest[end..]) } else { none }
  }

  if text.strip_prefix("[") is some(rest) {
    (name, after) = try first_string(rest)
    return (:field(name), try after.strip_prefix("]"))
  }

  (value, after) = try first_string(try text.strip_prefix("("))
  (:variant(value), try after.strip_prefix(")"))
}

// Returns what a JSON string holds, and the text after it.
fn first_string(text: Str) -> (Text, Str)? {
  if not text.starts_with("\"") { return none }

  var end = 1
  while (try text.get(end)) != '"' {
    end += if text[end] == '\\' { 2 } else { 1 }
  }

  parsed = json.parse(text[..end + 1]) catch _ { return none }
  (copy try parsed.root().as_text(), text[end + 1..])
}

test key_step {
  "user_2" => ".user_2"
  ""       => `[""]`
  "2nd"    => `["2nd"]`
  "a.b\n"  => `["a.b\n"]`
}
