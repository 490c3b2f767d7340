import shapes { Counts, Schema }
import ./helpers { schema_of }

test "no samples give a schema with no types" {
  expect schema_of([]) == Schema { counts: Counts {} }
}

test "each type is counted by itself" {
  schema = schema_of(["null", "true", "1", "2", "2.5", `"a"`, "[]", `{}`])
  expect schema.counts
    == Counts { nulls: 1, booleans: 1, integers: 2, floats: 1, texts: 1, lists: 1, objects: 1 }
  expect schema.items is none and (try schema.record()).fields.is_empty()
}

test "null is counted separately from absent" {
  schema = schema_of([`{"b": null, "a": 1, "c": null}`, `{"a": null, "b": 2}`, `{"b": 3, "d": 4}`])
  fields = (try schema.record()).fields
  expect fields.map(field => (field.name, field.absent, field.schema.counts.nulls))
    == [("a", 1, 1), ("b", 0, 1), ("c", 2, 1), ("d", 2, 0)]
  expect fields.map(field => field.is_required()) == [false, true, false, false]
  expect fields.map(field => field.is_nullable()) == [true, true, true, false]
}

test "a field with several nulls is nullable, and its absence is what makes it optional" {
  schema = schema_of([`{"a":null}`, `{"a":null}`, `{"a":1}`, `{}`])
  field = try (try schema.record()).field("a")
  expect field.is_nullable() and not field.is_required()
}

test "only the objects at a position say whether its fields are required" {
  schema = schema_of([`[{"id": 1}, null, {"id": 2}]`, "[]", "3"])
  record = try (try schema.items).record()
  expect record.count == 2 and (try record.field("id")).is_required()
  expect record.field("name") is none and record.field("") is none
}
