import json { Sample }
import ./helpers { numbered, schema_of, verdict }

fn order_verdict(document: Str) -> Text {
  samples: List<Text> = [
    `{"id": 1, "note": null, "lines": [{"unit price": 2.5}], "tags": []}`,
    `{"id": 2, "lines": []}`,
  ]

  verdict(schema_of(samples), document)
}

test order_verdict {
  `{"lines": [{"unit price": 3}], "id": 9}` => "valid"
  `{"id": 1.5, "lines": []}`                => "$.id was never float in the samples"
  `{"id": null, "lines": []}`               => "$.id was never null in the samples"
  `{"lines": []}`                           => "$.id is missing"
  `{"id": 1, "lines": [], "coupon": 1}`     => "$.coupon wasn't in the samples"
  `{"id": 1, "lines": [{"unit price": 1}, {}]}` => `$.lines[1]["unit price"] is missing`
  `{"id": 1, "lines": [], "tags": ["a"]}`   => "$.tags[0] was never text in the samples"
  "[]"                                      => "$ was never list in the samples"
}

test "the mismatch is at the first bad member, and a missing field only comes after those" {
  schema = schema_of([`{"a":1,"b":1,"c":1}`])
  expect verdict(schema, `{"c":"x","z":1}`) == "$.c was never text in the samples"
  expect verdict(schema, `{"z":1,"c":"x"}`) == "$.z wasn't in the samples"
  expect verdict(schema, `{"c":1}`) == "$.a is missing"
}

test "a tag is checked before the members that come before it" {
  schema = schema_of(numbered(10, [`{"t":"a","x":1}`, `{"t":"b"}`]))
  expect verdict(schema, `{"z":1,"t":"c"}`) == `$.t was never "c" in the samples`
}

test "nothing is valid when there were no samples" {
  expect verdict(schema_of([]), each("null", "1", `{}`)) != "valid"
}

test "a document that isn't JSON isn't a mismatch" {
  expect schema_of(["[1]"]).check("[1") fails json.Error { cause: :not_json, .. }
}

test "a document with over 1,000 levels or a repeated key isn't a mismatch" {
  schema = schema_of(["[1]"])
  expect verdict(schema, "[".repeat(1000) + "]".repeat(1000))
    == "$[0] was never list in the samples"
  expect schema.check("[".repeat(1001) + "]".repeat(1001)) fails json.Error { cause: :too_deep, .. }
  expect schema.check(`[{"a":1,"a":1}]`) fails json.Error { cause: :duplicate_name, .. }
}

test "any samples at all are valid under their schema" (values: List<Sample>) {
  samples = values.map(value => value.tree().json())
  schema = schema_of(samples)
  for sample in samples { expect verdict(schema, sample) == "valid" }
}
