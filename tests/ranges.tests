import shapes { Range, Schema }
import ./feeds { Feed, feed, ids_feed, keyed_feed, tagged_feed }
import ./helpers { numbered, rule, schema_of, summary_of, verdict }

const ages: List<Text> = [
  `{"age":30}`,
  `{"age":-2}`,
  `{"age":7.5}`,
  `{"age":null}`,
  `{"age":"99"}`,
  `{}`,
]

test "integers and floats share a range, and other types don't count" {
  schema = schema_of(ages)
  expect schema.record()?.field("age")?.schema.range == Range { smallest: "-2", largest: "30" }
  expect schema.range is none
}

test "a number outside the range is valid, and the export doesn't have the range" {
  schema = schema_of(ages)
  expect verdict(schema, each(`{"age":1000}`, `{"age":-1e400}`)) == "valid"

  others = ages.map(sample => sample.replace("30", "1").replace("-2", "1"))
  expect schema.to_json_schema() == schema_of(others).to_json_schema()
}

test "of several spellings of an end, the one that sorts first is given, in any order or batches" {
  (first, second) =
    each(("1", "1.0"), ("-0", "0"), ("2000", "2E3"), ("-1.5", "-1.50"), ("1E2", "1e2"))
  (a, b) = each((first, second), (second, first))
  expected = Range { smallest: first, largest: first }
  expect schema_of([a, b]).range == expected

  var merged = summary_of([a])
  merged.merge(summary_of([b]))
  expect merged.infer().range == expected
}

test "a sample that's refused widens no range" {
  var summary = summary_of(["[5]"])
  expect summary.add("[1, 9, ") fails _
  expect summary.infer().items?.range == Range { smallest: "5", largest: "5" }
}

// Returns the outline with ranges, without the evidence for its decisions.
fn lines_of(schema: Schema) -> List<Text> {
  outline = schema.describe(ranges: true)
  outline.lines().filter(line => not line.trim().starts_with("#")).map(line => copy line)
}

test "the outline only has ranges if they're asked for" {
  line = "  .age?: 1 null, 2 integer, 1 float, 1 text, 1 absent"
  expect lines_of(schema_of(ages)) == ["$: 6 object", "{line} (from -2 to 30)"]
  expect schema_of(ages).describe().lines().last() == line
}

test "the root and a list's items have ranges, if they had numbers" {
  expect schema_of(["[9,10,100]", "[]", "[-5,-40]"]).describe(ranges: true)
    == "$: 3 list\n  [*]: 5 integer (from -40 to 100)\n"
  expect schema_of(["7"]).describe(ranges: true) == "$: 1 integer (from 7 to 7)\n"
  expect schema_of([`"7"`]).describe(ranges: true) == "$: 1 text\n"
  expect schema_of([]).describe(ranges: true) == "$: nothing\n"
}

test "numbers are compared exactly, and written as they were" {
  (sample, line) = each(
    (
      "[9007199254740993,9007199254740992,9007199254740992.5]",
      "2 integer, 1 float (from 9007199254740992 to 9007199254740993)",
    ),
    (
      "[-100000000000000000000000000001,-100000000000000000000000000002]",
      "2 integer (from -100000000000000000000000000002 to -100000000000000000000000000001)",
    ),
    ("[999,2E3,25e-1,1.50]", "1 integer, 3 float (from 1.50 to 2E3)"),
    ("[0.1,2e399,1e400,2e-400,1e-400]", "5 float (from 1e-400 to 1e400)"),
  )
  expect lines_of(schema_of([sample])) == ["$: 1 list", "  [*]: {line}"]
}

test "a variant's fields have the ranges of its own objects" {
  summary = summary_of(numbered(5, [
    `{"kind":"door","open":true,"level":1}`,
    `{"kind":"door","open":false,"level":3}`,
    `{"kind":"meter","kwh":0.5,"level":20}`,
    `{"kind":"meter","kwh":12.25,"level":90}`,
  ]))
  expect lines_of(summary.infer()) == [
    "$: 20 object",
    `  when .kind is "door": 10 objects`,
    "    .level: 10 integer (from 1 to 3)",
    "    .open: 10 boolean",
    `  when .kind is "meter": 10 objects`,
    "    .kwh: 10 float (from 0.5 to 12.25)",
    "    .level: 10 integer (from 20 to 90)",
  ]
  expect lines_of(summary.infer_with([rule("$", :records)])) == [
    "$: 20 object",
    "  .kind: 20 text",
    "  .kwh?: 10 float, 10 absent (from 0.5 to 12.25)",
    "  .level: 20 integer (from 1 to 90)",
    "  .open?: 10 boolean, 10 absent",
  ]
}

test "a dictionary's values have a range, and a fixed field has its own" {
  summary = summary_of(List.filled_by(5000, n => `{"total":-N,"N":N}`.replace("N", "{n + 1}")))
  expect lines_of(summary.infer()) == ["$: 5000 object", "  .*: 10000 integer (from -5000 to 5000)"]
  expect lines_of(summary.infer_with([rule("$", :dictionaries(["total"]))])) == [
    "$: 5000 object",
    "  .total: 5000 integer (from -5000 to -1)",
    "  .*: 5000 integer (from 1 to 5000)",
  ]
}

test "other numbers of the same types change nothing but the ranges" (seed: u64) {
  made = each(feed(seed), keyed_feed(seed), tagged_feed(seed), ids_feed(seed))
  others = List.filled_by(
    made.samples.size,
    n => made.samples[n].replace(":1", ":-{n}").replace("2.5", "{n}e400"),
  )
  ours = made.infer()
  theirs = Feed { ..made, samples: others }.infer()
  expect theirs.describe() == ours.describe()
  expect theirs.to_json_schema() == ours.to_json_schema()
  for sample in others { expect verdict(ours, sample) == "valid" }
}
