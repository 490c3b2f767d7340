// A feed mustn't be able to send control characters to the terminal of whoever reads about it.

import ./helpers { numbered, schema_of, verdict }

const hostile = `{"a\u009b31m":1,"b\u202ec":2,"é":3}`

test "the outline escapes control characters in keys, and the schema keeps them" {
  schema = schema_of([hostile])
  expect schema.describe().lines()[2..]
    == [`  ["a\u009b31m"]: 1 integer`, `  ["b\u202ec"]: 1 integer`, `  ["é"]: 1 integer`]
  expect (try schema.record()).fields.map(field => field.name) == ["a\u{9b}31m", "b\u{202e}c", "é"]
}

test "a mismatch escapes them in a key" {
  expect verdict(schema_of([hostile]), `{"\u009b2J":1}`) == `$["\u009b2J"] wasn't in the samples`
}

test "a mismatch escapes them in a tag's value" {
  schema = schema_of(numbered(20, [
    `{"type":"user","data":{"name":"a","age":3}}`,
    `{"type":"scores","data":{"#":5}}`,
  ]))

  expect verdict(schema, `{"type":"x\u2066\"y"}`) == `$.type was never "x\u2066\"y" in the samples`
}
