// Decides whether the objects at a position have fixed fields or arbitrary keys.

import ./counts { Counts, JsonType }
import ./settings { Thresholds }

// Why objects were taken for records or for dictionaries. The first row that applies is the reason.
pub table KeyReason  | is_dictionary: Bool | explanation: Str {
  ruled_records      | false               | "the caller said so"
  ruled_dictionaries | true                | "the caller said so"
  too_many_keys      | true                | "there are more keys than max_keys"
  same_keys          | false               | "every object has the same keys"
  data_keys          | true                | "every key looks like an id, a date or an address"
  one_object         | false               | "there's only one object to judge by"
  few_keys           | false               | "there are few keys"
  changing_keys      | true                | "most keys are never seen again"
  common_keys        | false               | "the same keys keep coming back"
  rare_keys          | true                | "most keys are rare, and the values are of one type"
  mixed_values       | false               | "most keys are rare, but the values are of several types"
}

// The evidence for that decision. An entry is one key in one object. An empty object would suit
// either answer, so it isn't counted.
pub data KeyCounts {
  objects: Size,
  keys: Size,       // The number of distinct keys.
  data_keys: Size,  // How many of those look like data and not like names.
  rare_keys: Size,
  steady_keys: Size,  // Keys that are rarely missing.
  entries: Size,
  rare_entries: Size,    // Entries whose key is rare.
  unique_entries: Size,  // Entries whose key is in no other object.
  value_types: Size,     // Integers and floats are one type here, and null is none.
}

// `objects` is the number of objects that aren't empty, and `by_key` counts each key's values.
pub fn count_keys(objects: Size, by_key: [(Str, Counts)], thresholds: Thresholds) -> KeyCounts {
  // Each of these is a count or a sum, so the order of the keys doesn't matter.
  spec limit = objects * thresholds.rare_key_percent
  claim result.objects == objects and result.keys == by_key.size
  claim result.entries == by_key.sum(key => key.1.total())
  claim result.data_keys == by_key.count(key => looks_like_data(key.0))
  claim result.unique_entries == by_key.count(key => key.1.total() == 1)
  claim result.steady_keys == by_key.count(key => 100 * (objects - key.1.total()) <= limit)
  claim result.rare_keys == by_key.count(key => key.1.total() == 1 or 100 * key.1.total() <= limit)
  claim result.rare_entries
    == by_key.sum(key => if key.1.total() == 1 or 100 * key.1.total() <= limit {
      key.1.total()
    } else {
      0
    })

  var values = Counts {}, data_keys = 0, rare_keys = 0, steady_keys = 0
  var rare_entries = 0, unique_entries = 0
  for (name, counts) in by_key {
    values.merge(counts)
    holders = counts.total()
    if looks_like_data(name) { data_keys += 1 }
    if holders == 1 { unique_entries += 1 }
    if is_steady(holders, objects, thresholds) { steady_keys += 1 }
    if is_rare(holders, objects, thresholds) {
      rare_keys += 1
      rare_entries += holders
    }
  }

  KeyCounts {
    objects,
    keys: by_key.size,
    data_keys,
    rare_keys,
    steady_keys,
    entries: values.total(),
    rare_entries,
    unique_entries,
    value_types: JsonType.all.count(type => type != :null and values.has(type)),
  }
}

// `holders` of the `objects` have the key.
pub fn is_rare(holders: Int, objects: Size, thresholds: Thresholds) -> Bool {
  holders == 1 or holders <= objects * thresholds.rare_key_percent / 100
}

pub fn is_steady(holders: Int, objects: Size, thresholds: Thresholds) -> Bool {
  objects - holders <= objects * thresholds.rare_key_percent / 100
}

pub fn judge_keys(counts: KeyCounts, thresholds: Thresholds) -> KeyReason {
  // Whatever the thresholds are, objects that all have the same keys are records, and so is a lone
  // object with a name among its keys.
  claim if counts.objects >= 2 and counts.entries == counts.keys * counts.objects {
    not result.is_dictionary
  }

  claim if counts.objects == 1 and counts.data_keys < counts.keys { not result.is_dictionary }

  // Ids that differ between objects are never taken for fields, which would refuse the next id.
  claim if 0 < counts.keys == counts.data_keys and counts.entries < counts.keys * counts.objects {
    result.is_dictionary
  }

  // Names are only given up for a dictionary if there are enough of them.
  claim if counts.data_keys < counts.keys < thresholds.min_dictionary_keys {
    not result.is_dictionary
  }

  has_same_keys = counts.entries == i128(counts.keys) * counts.objects
  if counts.objects >= 2 and has_same_keys { return :same_keys }
  if counts.keys > 0 and counts.data_keys == counts.keys { return :data_keys }
  if counts.objects == 1 { return :one_object }
  if counts.keys == 0 or counts.keys < thresholds.min_dictionary_keys { return :few_keys }

  has_enough_objects = counts.objects >= thresholds.min_changing_objects
  if has_enough_objects and 2 * counts.unique_entries > counts.entries { return :changing_keys }
  if not has_mostly_rare_keys(counts) { return :common_keys }
  if counts.value_types <= 1 { :rare_keys } else { :mixed_values }
}

// If some keys are nearly always there, entries are weighed and not keys, so that a record's long
// tail of optional fields doesn't outvote them.
fn has_mostly_rare_keys(counts: KeyCounts) -> Bool {
  2 * counts.rare_entries > counts.entries
    or (counts.steady_keys == 0 and 2 * counts.rare_keys > counts.keys)
}

// Three digits are still common in a name, as in sha256. An @ at the start marks a name in JSON-LD
// and in converted XML.
pub fn looks_like_data(key: Str) -> Bool {
  first = key.bytes.first() else return false
  first.is_digit()
    or key.bytes.count(c => c.is_digit()) >= 4
    or key.has('/')
    or (first != '@' and key.has('@'))
}

test looks_like_data {
  "17"              => true
  "2027-01-06"      => true
  "f81d4fae-7dec"   => true
  "ann@example.com" => true
  "/users/me"       => true
  "sha256"          => false
  "address_line_2"  => false
  "@context"        => false
  ""                => false
}
