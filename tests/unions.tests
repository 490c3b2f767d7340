// Examples of how a tag is chosen, and of fields that aren't one. The tags that README.md promises
// to find are in promised.tests.

import shapes { Limits, Thresholds }
import ./helpers { numbered, past_max_keys, schema_of, summary_of, tag_verdicts, verdict }

const figures: List<Str> = [
  `{"id": "f#", "kind": "circle", "unit": "cm", "radius": 1}`,
  `{"id": "f#", "kind": "box", "unit": "cm", "width": 1, "height": 2}`,
]

test "a field that predicts the other fields is the tag, and an id isn't" {
  schema = schema_of(numbered(3, figures))
  expect tag_verdicts(schema) == "id too_weak, kind chosen, unit one_value"

  union = try schema.union()
  expect union.tag == "kind" and union.variants.map(each => each.value) == ["box", "circle"]
  circle = try union.variant("circle")
  expect circle.count == 3 and circle.fields.all(field => field.is_required())
  expect circle.fields.map(field => field.name) == ["id", "radius", "unit"]

  score = try (try schema.object).tags[1].score
  expect score.values == 2 and score.features == 3
  expect score.predicted.map(feature => feature.path) == [".height", ".radius", ".width"]

  // This is three times log2(20 / 2), less 1 for the rival.
  expect score.bits.to_fixed(2) == "8.97"
}

fn figure_verdict(document: Str) -> Text { verdict(schema_of(numbered(3, figures)), document) }

test figure_verdict {
  `{"id": "a", "unit": "m", "radius": 5, "kind": "circle"}` => "valid"
  `{"id": "a", "unit": "m", "radius": 5, "kind": "box"}` => "$.radius wasn't in the samples"
  `{"id": "a", "unit": "m", "kind": "circle"}` => "$.radius is missing"
  `{"kind": "star"}`                           => `$.kind was never "star" in the samples`
  `{"kind": null}`                             => "$.kind was never null in the samples"
  `{}`                                         => "$.kind is missing"
}

test "too few samples aren't evidence, unless the caller says so" {
  summary = summary_of(numbered(2, figures))
  expect summary.infer().union() is none
  expect summary.infer(Thresholds { min_tag_bits: 3 }).union()?.tag == "kind"
  expect summary_of(numbered(1, figures)).infer(Thresholds { min_tag_bits: 0 }).union() is none
}

fn tag_of(samples: [Str]) -> Text { schema_of(numbered(10, samples)).union()?.tag else "" }

test tag_of {
  // A tag may predict a type, a null, or the items of a list.
  [`{"t": "a", "v": 1}`, `{"t": "b", "v": "x#"}`]                           => "t"
  [`{"t": "open", "end": null}`, `{"t": "done", "end": 5}`]                 => "t"
  [`{"t": "Point", "at": [1, 2]}`, `{"t": "Line", "at": [[1, 2], [3, 4]]}`] => "t"
  // It has to predict something, and be text in every object.
  [`{"t": "a", "v": 1}`, `{"t": "b", "v": 2.5}`]                            => ""
  [`{"t": "a", "v": 1}`, `{"t": "a"}`, `{"t": "b", "v": 1}`, `{"t": "b"}`]  => ""
  [`{"t": "a", "x": 1}`, `{"t": "b", "y": 1}`, `{"z": 1}`]                  => ""
  [`{"t": 1, "x": 1}`, `{"t": 2, "y": 1}`]                                  => ""
  // The field that predicts more wins, and a tie goes by name.
  [`{"c": "p", "t": "a", "x": 1}`, `{"c": "p", "t": "b", "y": 1}`, `{"c": "q", "t": "c"}`] => "t"
  [`{"u": "A", "t": "a", "x": 1}`, `{"u": "B", "t": "b"}`]                  => "t"
}

test "a dictionary with more than max_keys ids isn't said to lack the fields beside them" {
  scores = past_max_keys(`{"type":"scores","data":{"#":5,"name":"a","age":3}}`)
  object =
    try schema_of(numbered(20, [`{"type":"user","data":{"name":"a","age":3}}`]) + scores).object
  expect (try object.tags[0].score).predicted.is_empty()
}

test "a dictionary past max_keys makes no tag beside a repeated sample with one of its ids" {
  samples =
    past_max_keys(`{"region":"a","data":{"#":5}}`) + numbered(2, [`{"region":"b","data":{"7":5}}`])
  expect tag_verdicts(schema_of(samples)) == "region too_weak"
}

test "an id that two dictionaries share isn't a field for a tag to predict" {
  samples = numbered(50, [`{"t": "usual", "v": {"#": 1}}`])
    + numbered(2, [`{"t": "rare", "v": {"999": 1}}`])
  expect tag_verdicts(schema_of(samples)) == "t too_weak"
}

test "a dictionary isn't taken to lack a field that it has, even once its keys are forgotten" {
  samples =
    numbered(20, [`{"t": "a", "v": {"name": 1}}`, `{"t": "b", "v": {"name": 1, "x#": 1, "y#": 1}}`])

  expect tag_verdicts(summary_of(samples, Limits { max_keys: each(10, 1000) }).infer())
    == "t too_weak"
}

// Returns the members of a dictionary that has `count` new ids.
fn ids(count: Size, value: Str) -> Text {
  List.filled_by(count, n => "\"#-{n}\":{value}").join(",")
}

test "a steady name doesn't hide what dictionaries' values differ by, though one is very large" {
  // In the first row both have the name. In the second, it's all that most of one's dictionaries
  // have.
  (usual, other) =
    each((`"total":{},"#":{"x":1}`, `"total":{},"#":{},"#a":{}`), (`"total":{"x":1}`, `"#":{}`))
  samples = numbered(19, ["\{\"t\":\"a\",\"v\":\{{usual}}}", "\{\"t\":\"b\",\"v\":\{{other}}}"])
    + numbered(1, ["\{\"t\":\"a\",\"v\":\{{usual},{ids(500, `{"x":1}`)}}}"])
  score = try (try schema_of(samples).object).tags[0].score
  expect score.predicted.map(each => "{each.path} {each.saved_bits().to_fixed(0)}") == [".v.*.x 35"]
}

test "a dictionary doesn't differ from another just by having forgotten its names" {
  steady = `"a":1,"b":1,"c":1,"d":1,"e":1`
  samples = numbered(40, ["\{\"t\":\"ids\",\"v\":\{{steady},\"#\":[]}}"])
    + numbered(40, ["\{\"t\":\"names\",\"v\":\{{steady},\"k#\":[]}}"])
  expect tag_verdicts(summary_of(samples, Limits { max_keys: 30 }).infer()) == "t too_weak"
}

test "the many items of one object's list don't make its id a tag" {
  ones = "1,".repeat(99)
  nulls = "null,".repeat(99)
  samples =
    numbered(5, ["\{\"id\": \"#\", \"v\": [{ones}1]}", "\{\"id\": \"#\", \"v\": [{nulls}null]}"])
  expect tag_verdicts(schema_of(samples)) == "id too_weak"
}

test "one object with a long list or a large dictionary doesn't make an unrelated field the tag" {
  members = List.filled_by(200, n => "\"{n}\": null").join(",")
  (usual, odd) = each(("[1]", "[{"null,".repeat(199)}null]"), (`{"#": 1}`, "\{{members}}"))
  samples = numbered(10, ["\{\"t\": \"a\", \"v\": {usual}}", "\{\"t\": \"b\", \"v\": {usual}}"])
  expect tag_verdicts(schema_of(samples + ["\{\"t\": \"a\", \"v\": {odd}}"])) == "t too_weak"
}

test "a field that's only in the lists of two objects doesn't make a tag" {
  samples = numbered(10, [`{"t": "a", "v": [{}]}`, `{"t": "b", "v": [{}]}`]) + [
    `{"t": "a", "v": [{"x": 1}, {"x": 2}, {"x": 3}, {"x": 4}, {"x": 5}]}`,
    `{"t": "b", "v": [{"x": "1"}, {"x": "2"}, {"x": "3"}, {"x": "4"}, {"x": "5"}]}`,
  ]

  expect tag_verdicts(schema_of(samples)) == "t too_weak"
}

test "each variant has its own nested shapes, and its own nested tags" {
  schema = schema_of(numbered(10, [
    `{"type": "push", "body": {"ref": "r#", "size": 1}}`,
    `{"type": "issue", "body": {"action": "opened", "title": "t#"}}`,
    `{"type": "issue", "body": {"action": "closed", "reason": "r#"}}`,
  ]))

  events = try schema.union()
  push = try (try (try events.variant("push")).field("body")).schema.record()
  expect push.fields.map(field => (field.name, field.absent)) == [("ref", 0), ("size", 0)]
  issue = try (try (try events.variant("issue")).field("body")).schema.union()
  expect issue.tag == "action" and (try issue.variant("closed")).count == 10
}

test "a field that's over a limit is named in the evidence" {
  samples = numbered(3, figures)
  expect tag_verdicts(summary_of(samples, Limits { max_tag_values: 2 }).infer())
    == "id over_limits, kind chosen, unit one_value"
  expect tag_verdicts(summary_of(samples, Limits { max_tag_bytes: 5 }).infer())
    == "id too_weak, kind over_limits, unit one_value"
}

test "tag_names rules out the other fields, but a field that it names still needs evidence" {
  samples = numbered(3, figures)
  expect tag_verdicts(summary_of(samples, Limits { tag_names: Set<Text>.of(["kind"]) }).infer())
    == "id over_limits, kind chosen, unit over_limits"
  expect tag_verdicts(summary_of(samples, Limits { tag_names: Set<Text>.of(["id"]) }).infer())
    == "id too_weak, kind over_limits, unit over_limits"
}
