// The limits that README.md warns of.

import shapes { Limits }
import ./helpers { numbered, schema_of, summary_of, verdict }

test "repeated samples can make an id the tag, and tag_names rules it out" {
  // The type decides one field, and each event has some of five others.
  events = List.filled_by(40, n => {
    var event = "\{\"id\":\"e{n}\",\"type\":\"{n % 2}\",\"only{n % 2}\":1"
    for at in 1..=5 {
      if (n >> at) % 2 == 1 { event += ",\"optional{at}\":1" }
    }

    event + "}"
  })

  expect schema_of(events).union()?.tag == "type"
  expect schema_of(events + events).union()?.tag == "id"
  limits = Limits { tag_names: Set<Text>.of(["type"]) }
  expect summary_of(events + events, limits).infer().union()?.tag == "type"
}

test "max_keys outranks a tag at the same position" {
  samples = List.filled_by(400, n => {
    fields = List.filled_by(11, at => "\"f{n % 100}_{at}\":1")
    "\{\"type\":\"{n % 100}\",{fields.join(",")}}"
  })

  expect schema_of(samples).dictionary() is not none
  expect summary_of(samples, Limits { max_keys: 1101 }).infer().union()?.tag == "type"
}

test "a dictionary is asked about a record's fields until it has more than max_keys names" {
  (names, tag) = each((10, some("t")), (11, none))
  users = numbered(20, [`{"t": "user", "v": {"name": 1}}`])
  scores = List.filled_by(33, n => "\{\"t\":\"scores\",\"v\":\{\"{n}\":1,\"k{n % names}\":1}}")

  split = each(0, 1, 5, 20, 33)
  var summary = summary_of(users + scores[..split], Limits { max_keys: 10 })
  summary.merge(summary_of(scores[split..], Limits { max_keys: 10 }))
  expect summary.infer().union()?.tag == tag
}

test "a sign below one id among others doesn't tell those objects from a dictionary" {
  samples =
    numbered(20, [`{"t": "a", "v": {"1": {"x": 1}, "2": {}}}`, `{"t": "b", "v": {"#": {}}}`])
  expect schema_of(samples).union() is none
}

// One sample of "b" might hold eight values, as far as a summary can tell.
test "a sign is missed if all the objects that lack it could be in one sample" {
  (objects, tag) = each((8, none), (9, some("t")))
  samples = numbered(20, [`{"t":"a","v":[[{"#":{"only":1}}]]}`])
    + numbered(objects, [`{"t":"b","v":[[{"#":{}}]]}`])
    + numbered(20 - objects, [`{"t":"b","v":[[{"#a":1,"#b":1},{"#c":1}],[{"#d":1}]]}`])
  expect schema_of(samples).union()?.tag == tag
}

// Every dictionary of the first shop has the id "ann", and all have two rare ones.
fn tag_with_steady_id(value_of_ann: Str) -> Text {
  samples = List.filled_by(40, n => {
    value = value_of_ann.replace("#", "{n}").replace("%", "{n % 3}")
    ann = if n % 2 == 0 { "\"ann\":{value}," } else { "" }
    "\{\"shop\":\"{n % 2}\",\"v\":\{{ann}\"a{n}\":\"x\",\"b{n}\":\"x\"}}"
  })

  schema_of(samples).union()?.tag else ""
}

// An id that looks like a name is only taken for a field if the dictionaries may be variants.
test tag_with_steady_id {
  "1"    => ""
  `"x"`  => ""
  `"x#"` => ""
  `"x%"` => "shop"
}

test "without a ruling, an object is never part record and part dictionary" {
  mostly_ids = schema_of(numbered(10, [`{"name": 1, "#a": 1, "#b": 1}`]))
  expect verdict(mostly_ids, `{"99": 1}`) == "valid"

  tagged = schema_of(numbered(10, [`{"t": "a", "x": 1, "#": 1}`, `{"t": "b"}`]))
  expect verdict(tagged, `{"t": "a", "x": 1, "99": 1}`) == `$["99"] wasn't in the samples`
}

test "half a surrogate pair is read as U+FFFD" {
  schema = schema_of([`{"\ud800": 1}`, `{"\ud801": 1}`])
  expect (try schema.record()).fields.map(field => (field.name, field.absent)) == [("\u{fffd}", 0)]
}
