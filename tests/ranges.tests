import shapes { Range }
import ./helpers { schema_of, summary_of, verdict }

const ages: List<Text> = [
  `{"age":30}`,
  `{"age":-2}`,
  `{"age":7.5}`,
  `{"age":null}`,
  `{"age":"99"}`,
  `{}`,
]

test "integers and floats share a range, and other types don't count" {
  schema = schema_of(ages)
  expect schema.record()?.field("age")?.schema.range == Range { smallest: "-2", largest: "30" }
  expect schema.range is none
}

test "a number outside the range is valid, and the export doesn't have the range" {
  schema = schema_of(ages)
  expect verdict(schema, each(`{"age":1000}`, `{"age":-1e400}`)) == "valid"

  others = ages.map(sample => sample.replace("30", "1").replace("-2", "1"))
  expect schema.to_json_schema() == schema_of(others).to_json_schema()
}

test "of several spellings of an end, the one that sorts first is given, in any order or batches" {
  (first, second) =
    each(("1", "1.0"), ("-0", "0"), ("2000", "2E3"), ("-1.5", "-1.50"), ("1E2", "1e2"))
  (a, b) = each((first, second), (second, first))
  expected = Range { smallest: first, largest: first }
  expect schema_of([a, b]).range == expected

  var merged = summary_of([a])
  merged.merge(summary_of([b]))
  expect merged.infer().range == expected
}

test "a sample that's refused widens no range" {
  var summary = summary_of(["[5]"])
  expect summary.add("[1, 9, ") fails _
  expect summary.infer().items?.range == Range { smallest: "5", largest: "5" }
}
