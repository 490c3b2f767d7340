// A feed mustn't be able to send control characters to the terminal of whoever reads about it.

import json
import shapes { Limits, Mismatch, Schema }
import ./helpers { numbered, schema_of, summary_of, verdict }

const hostile = `{"a\u009b31m":1,"b\u202ec":2,"é":3}`

test "the outline escapes control characters in keys, and the schema keeps them" {
  schema = schema_of([hostile])
  expect schema.describe().lines()[2..]
    == [`  ["a\u009b31m"]: 1 integer`, `  ["b\u202ec"]: 1 integer`, `  ["é"]: 1 integer`]
  expect (try schema.record()).fields.map(field => field.name) == ["a\u{9b}31m", "b\u{202e}c", "é"]
}

test "a mismatch escapes control characters in a key" {
  expect verdict(schema_of([hostile]), `{"\u009b2J":1}`) == `$["\u009b2J"] wasn't in the samples`
}

test "a mismatch escapes control characters in a tag's value" {
  schema = schema_of(numbered(20, [
    `{"type":"user","data":{"name":"a","age":3}}`,
    `{"type":"scores","data":{"#":5}}`,
  ]))

  expect verdict(schema, `{"type":"x\u2066\"y"}`) == `$.type was never "x\u2066\"y" in the samples`
}

const escaped_ranges = [
  (0x7f, 0x9f),
  (0x61c, 0x61c),
  (0x200e, 0x200f),
  (0x2028, 0x202e),
  (0x2066, 0x2069),
]

fn inside_quotes(text: Str) -> Text {
  quoted = json.quote(text)
  copy quoted[1..quoted.size - 1]
}

fn as_printed(c: Char) -> Text {
  is_escaped = escaped_ranges.any(((first, last)) => first <= Int(c) <= last)
  if is_escaped { "\\u{Int(c).hex(4)}" } else { inside_quotes("{c}") }
}

// The text takes the place of each ~, which is everywhere that a key or a tag's value can be shown.
fn schema_with(text: Str) -> Schema {
  samples = numbered(10, [
    `{"0~":"~a","1~":"same","in":{"name":1,"2~":[{"3~":1,"name":1}]}}`,
    `{"0~":"~b","1~":"same","in":{"name":1}}`,
  ])

  written = inside_quotes(text)
  summary_of(samples.map(sample => sample.replace("~", written)), Limits { max_tag_bytes: 9999 })
    .infer()
}

// Returns the outline, the paths in the evidence, and the path and message of each kind of
// mismatch.
fn printed_with(text: Str) -> Text {
  schema = schema_with(text)
  score = schema.object?.tags[0].score else panic("the tag has two values")
  var printed = schema.describe() + score.predicted.map(feature => copy feature.path).join(" ")
  for document in [`{}`, `{"0~":1}`, `{"0~":"~c"}`, `{"0~":"~a","in":{"2~":[{"4~":1}]}}`] {
    schema.check(document.replace("~", inside_quotes(text))) catch Mismatch(mismatch) {
      printed += "\n{mismatch.path}\n{mismatch}"
    }
  }

  printed
}

test "every character is escaped, or left alone, in the same way wherever it's printed" {
  pattern = printed_with("~")
  expect pattern.count("~") == 23  // There are 11 in the outline, 1 in a path and 11 in mismatches.
  for start in 0..0x110000 by 1024 {
    chars = List.filled_by(1024, at => Char.of(u32(start + at))).filter_map(c => c)
    text = chars.map(c => "{c}").join("")
    expect printed_with(text) == pattern.replace("~", chars.map(as_printed).join(""))
  }
}

test "the schema, its export and a mismatch's value keep the real characters" {
  text = "\u{7f}\u{9b}\u{61c}\u{200e}\u{2028}\u{2066}"
  schema = schema_with(text)
  union = try schema.union()
  expect union.tag == "0{text}" and union.variants[0].value == "{text}a"
  expect schema.to_json_schema() == schema_with("~").to_json_schema().replace("~", text)
  schema.check("\{\"0{text}\":\"{text}\"}") catch Mismatch(mismatch) {
    expect mismatch.problem == :unknown_variant(text)
    return
  }

  panic("no sample had that value")
}
