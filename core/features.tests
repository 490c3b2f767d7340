import ./reading
import ./varying

// Puts each value in the field "v" of two objects, whose tag is its position in `values`.
fn features_of(values: [Str], limits: Limits = Limits {}) -> Text {
  var tally = tally.Tally {}
  for tag, value in values {
    sample = "\{\"tag\": \"{tag}\", \"v\": {value}}"
    for _ in 0..2 {
      tally.add(reading.parse(sample, 100).root(), weights.outside_lists, limits)
    }
  }

  objects = tally.objects else panic("objects were added")
  :by_key(groups) = objects.breakdown else panic("there are two keys")
  fields = varying.varying_fields(groups, limits, Thresholds {})
  features = find_features(groups, fields, 0, limits, Thresholds {})
  features
    .map(each => "{each.path} {each.question.name} {each.cost.without_tag.to_fixed(1)}")
    .join(", ")
}

test features_of {
  ["1", "2.5"]                         => ""
  ["1", "null"]                        => ".v null 2.6"
  ["true", "1", `"a"`]                 => ".v boolean 3.9, .v number 2.6"
  [`{"a": "x"}`, `{"a": [], "b": 1}`]  => ".v.a text 2.6, .v.b present 2.6"
  ["[1, 2, 3, 4]", "[[1], [2]]", "[]"] => ".v[*] number 2.6"
}

test "a dictionary's values are compared, and its keys aren't" {
  dictionaries: List<Str> = [`{"a": 1, "b": 2, "c": 3}`, `{"d": [], "e": [], "f": []}`]
  expect features_of(dictionaries, Limits { max_keys: 2 }) == ".v.* number 2.6"
  expect features_of([`[{"1": 1}, {"2": 2}]`, `[{"3": []}, {"4": []}]`]) == ".v[*].* number 2.6"
}
