import shapes { KeyCounts, KeyReason, Limits, Thresholds }
import ./helpers { schema_of, summary_of, verdict }

// Returns an object with a key for each letter, all with the same value.
fn lettered(letters: Str, value: Str = "1") -> Text {
  members = letters.char_list().map(letter => "\"{letter}\": {value}")
  "\{{members.join(", ")}}"
}

fn reason_for(samples: [Text]) -> KeyReason? { (try schema_of(samples).object).keys?.reason }

fn reason_for_letters(objects: Str) -> KeyReason? {
  reason_for(objects.split(' ').map(letters => lettered(letters)))
}

test reason_for_letters {
  "abcdefghij abcdefghij"                   => :same_keys
  "123 123"                                 => :same_keys
  "123 124"                                 => :data_keys
  "123"                                     => :data_keys
  "12a 13a"                                 => :few_keys
  "abcdefghij"                              => :one_object
  "abcdefghij "                             => :one_object
  " "                                       => :few_keys
  "abc def g"                               => :few_keys
  "abc def gh"                              => :rare_keys
  "a b c d e f g h"                         => :changing_keys
  "ab cd ef gh ab cd ef gh"                 => :rare_keys
  "ab cd ef gh ab cd ef"                    => :common_keys
  "xya xyb xyc xyd xye xyf xyg xyh"         => :common_keys
  "xya xyb xyc xyd xye xyf g h"             => :common_keys
  "xya xyb xyc xyd xye xzf yz zw xz w wy w" => :rare_keys
}

test "rare keys with values of several types are a record's, unless they keep changing" {
  expect reason_for([lettered("abcd"), lettered("efgh", "true")]) == :mixed_values
  expect reason_for([lettered("abc"), lettered("def", "1.5"), lettered("gh", "null")]) == :rare_keys

  var samples = "abcdefg".char_list().map(letter => lettered("{letter}"))
  samples.push(lettered("h", "true"))
  expect reason_for(samples) == :changing_keys
}

test "a dictionary's values share one schema, and the evidence has the counts" {
  schema = schema_of([
    `{"101": {"name": "Ann", "age": 31}, "102": {"name": "Bo"}}`,
    `{"102": {"name": "Bo"}, "103": null}`,
    `{}`,
  ])

  values = try schema.dictionary()
  expect values.counts.objects == 3 and values.counts.nulls == 1
  expect (try values.record()).fields.map(field => (field.name, field.absent))
    == [("age", 2), ("name", 0)]
  expect (try schema.object).keys?.counts == KeyCounts {
    objects: 2,
    keys: 3,
    data_keys: 3,
    rare_keys: 2,
    steady_keys: 1,
    entries: 4,
    rare_entries: 2,
    unique_entries: 2,
    value_types: 1,
  }

  expect verdict(schema, `{"anyone": {"name": "Cy"}}`) == "valid"
  expect verdict(schema, `{"7": {"age": 5}}`) == `$["7"].name is missing`
}

test "one summary can be tried with several thresholds" {
  summary = summary_of([lettered("ab"), lettered("cd")])
  expect summary.infer().record() is not none
  expect summary.infer(Thresholds { min_dictionary_keys: 4 }).dictionary() is not none
}

test "past max_keys, the keys are forgotten, however the samples are batched" {
  limits = Limits { max_keys: 3 }
  samples = [lettered("abc"), lettered("abc", "[1]"), lettered("d", "null"), lettered("a")]
  expect summary_of(samples[..2], limits).infer().record() is not none

  split = each(0..=4)
  var summary = summary_of(samples[..split], limits)
  summary.merge(summary_of(samples[split..], limits))
  schema = summary.infer()
  expect (try schema.object).keys?.reason == :too_many_keys
  expect (try schema.dictionary()).counts.total() == 8
  expect schema == summary_of(samples, limits).infer()
}

test "the very first object may have more than max_keys" {
  schema = summary_of([lettered("abcde")], Limits { max_keys: 3 }).infer()
  expect (try schema.dictionary()).counts.integers == 5
}
