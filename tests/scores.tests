// Examples of a tag's score and features, on each side of a rule that changes them.

import ./helpers { numbered, schema_of }

// Returns the outline's line about the field "t".
fn line_about_t(samples: [Text]) -> Text {
  outline = schema_of(samples).describe()
  outline.lines().first_where(line => line.starts_with("  # .t "))?.trim_prefix("  # ") else ""
}

fn chosen_with(evidence: Str) -> Text { ".t is the tag: it predicts the shape best ({evidence})" }

// The lone object of "c" is a dictionary if its keys look like data. Its values' types are then one
// more feature for the tag to be charged for, though "v" is the same in every sample.
test "a field that never varies still has a feature if its keys look like data" {
  (value, bits) = each((`{"1":1,"2":"s"}`, "15.8"), (`{"p":1,"q":"s"}`, "16.8"))
  samples = numbered(10, [`{"t":"a","x":1,"v":V}`, `{"t":"b","v":V}`]) + [`{"t":"c","v":V}`]
  expect line_about_t(samples.map(sample => sample.replace("V", value)))
    == chosen_with("{bits} bits: .x present")
}

test "what a name holds in dictionaries is compared apart from 8 objects on" {
  samples: List<Str> = [
    `{"t":"a","d":{"main":{"x":1},"1#1":{},"1#2":{}}}`,
    `{"t":"b","d":{"main":{},"1#1":{},"1#2":{}}}`,
  ]

  expect line_about_t(numbered(7, samples)) == ".t isn't the tag: it predicts too little"
  expect line_about_t(numbered(8, samples)) == chosen_with("12.7 bits: .d.main.x present")
}

test "a sign is sure, and counted among all the tagged objects, from 8 objects on" {
  (count, evidence) =
    each((7, "9.7 bits: .v present, .v.x present"), (8, "17.8 bits: .v.x present, .v present"))
  samples = numbered(2, [`{"t":"b","v":{}}`])
    + numbered(5, [`{"t":"b"}`])
    + numbered(count, [`{"t":"a","v":{"x":1}}`])
  expect line_about_t(samples) == chosen_with(evidence)
}

fn with_tag_of_accents(count: Size) -> List<Text> {
  numbered(10, [`{"t":"T","x":1}`.replace("T", "é".repeat(count)), `{"t":"b"}`])
}

test "a tag's value may have 200 bytes, however few characters those are" {
  expect line_about_t(with_tag_of_accents(100)) == chosen_with("16.5 bits: .x present")
  expect line_about_t(with_tag_of_accents(101))
    == ".t isn't the tag: max_tag_values, max_tag_bytes or tag_names rules it out"
  expect schema_of(with_tag_of_accents(101)).record() is not none
}
