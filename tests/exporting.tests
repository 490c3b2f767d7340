import shapes { Schema }
import ./helpers { numbered, rule, schema_of, summary_of }

// Returns the keywords that follow "$schema".
fn keywords_of(schema: Schema) -> Text {
  written = schema.to_json_schema()
  start = `{"$schema":"https://json-schema.org/draft/2020-12/schema",`
  written.strip_prefix(start)?.strip_suffix("}") else "no dialect in {written}"
}

fn keywords_for(samples: [Str]) -> Text { keywords_of(schema_of(numbered(10, samples))) }

test keywords_for {
  []                                 => `"not":true`
  ["1"]                              => `"type":"integer"`
  ["1", "1.5", "null", "true", `""`] => `"type":["null","boolean","number","string"]`
  ["[]"]                             => `"type":"array","items":false`
  ["[]", "[1]"]                      => `"type":"array","items":{"type":"integer"}`
  [`{"#": 1}`]                       => `"type":"object","additionalProperties":{"type":"integer"}`
}

test "a null field is still required, and an absent one isn't" {
  expect keywords_for([`{"a": null, "\"": 1}`, `{"a": 1}`])
    == [
      `"type":"object","properties":{"\"":{"type":"integer"},"a":{"type":["null","integer"]}},`,
      `"required":["a"],"additionalProperties":false`,
    ].join("")
}

test "each variant fixes the tag's value" {
  expect keywords_for([`{"t": "b"}`, `{"t": "a", "x": 1}`, "null"])
    == [
      `"type":["null","object"],"anyOf":[`,
      `{"properties":{"t":{"const":"a"},"x":{"type":"integer"}},`,
      `"required":["t","x"],"additionalProperties":false},`,
      `{"properties":{"t":{"const":"b"}},"required":["t"],"additionalProperties":false}]`,
    ].join("")
}

test "fixed fields are properties, and the other keys' values are additional ones" {
  summary = summary_of([`{"total":1,"17":true}`, `{"total":2,"next":"c"}`])
  expect keywords_of(summary.infer_with([rule("$", :dictionaries(["total", "next"]))]))
    == [
      `"type":"object","properties":{"next":{"type":"string"},"total":{"type":"integer"}},`,
      `"required":["total"],"additionalProperties":{"type":"boolean"}`,
    ].join("")
}

test "a dictionary that only had fixed fields has no additional properties" {
  schema = summary_of([`{"total":1}`]).infer_with([rule("$", :dictionaries(["total"]))])
  expect keywords_of(schema).ends_with(`,"additionalProperties":{"not":true}`)
}
