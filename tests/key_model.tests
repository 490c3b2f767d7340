// Works out from the objects themselves which row of README.md's table for keys applies.

import json { Node }
import shapes { KeyCounts, KeyReason, Limits, Thresholds }
import ./values { entries_in, keys_of, members_of, type_of }

pub fn looks_like_data(key: Str) -> Bool {
  digits = key.char_list().map(c => c is '0'..='9')
  digits.first() == true
    or digits.count(is_digit => is_digit) >= 4
    or key.contains("/")
    or (key.contains("@") and not key.starts_with("@"))
}

pub fn key_counts(all: [Node], thresholds: Thresholds) -> KeyCounts {
  objects = all.filter(object => not members_of(object).is_empty())
  keys = keys_of(objects)
  holders = keys.map(key => objects.count(object => object.get(key) is not none))
  limit = thresholds.rare_key_percent * objects.size
  rare = holders.filter(count => count == 1 or 100 * count <= limit)
  KeyCounts {
    objects: objects.size,
    keys: keys.size,
    data_keys: keys.count(key => looks_like_data(key)),
    rare_keys: rare.size,
    steady_keys: holders.count(count => 100 * (objects.size - count) <= limit),
    entries: entries_in(objects).size,
    rare_entries: rare.sum(),
    unique_entries: holders.count(count => count == 1),
    value_types: Set.of(entries_in(objects).map(type_of).filter(name => name != "null")).size,
  }
}

fn is_most(part: Int, whole: Int) -> Bool { part > whole - part }

// Returns the reason, and whether the objects are dictionaries.
pub fn key_row(all: [Node], limits: Limits, thresholds: Thresholds) -> (KeyReason, Bool) {
  objects = all.filter(object => not members_of(object).is_empty())
  keys = keys_of(objects)
  counts = key_counts(objects, thresholds)
  is_changing = objects.size >= thresholds.min_changing_objects
    and is_most(counts.unique_entries, counts.entries)
  has_rare_entries = is_most(counts.rare_entries, counts.entries)
  has_rare_keys = is_most(counts.rare_keys, keys.size) and counts.steady_keys == 0

  if keys.size > limits.max_keys { return (:too_many_keys, true) }
  if objects.is_empty() { return (:few_keys, false) }
  if objects.size > 1 and objects.all(each => keys_of([each]) == keys) {
    return (:same_keys, false)
  }

  if keys.all(key => looks_like_data(key)) { return (:data_keys, true) }
  if objects.size == 1 { return (:one_object, false) }
  if keys.size < thresholds.min_dictionary_keys { return (:few_keys, false) }
  if is_changing { return (:changing_keys, true) }
  if not has_rare_entries and not has_rare_keys { return (:common_keys, false) }
  if counts.value_types > 1 { (:mixed_values, false) } else { (:rare_keys, true) }
}
