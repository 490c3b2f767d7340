// Holds `check` against the exported JSON Schema, on documents that are one change away from a
// sample.

import json { Node, Sample }
import random { Rng }
import shapes { Mismatch, Problem, Schema }
import ./feeds { feed, keyed_feed }
import ./helpers { schema_of, steps_of }
import ./validator { validates }
import ./values { entries_in, items_in, members_of }

const new_keys: List<Str> = ["t", "u", "a", "b", "1", "", "new"]

const new_values: List<Str> = [
  "null",
  "true",
  "1",
  "1.0",
  "2.5",
  `"0"`,
  `"1"`,
  `"new"`,
  "[]",
  "[1]",
  `{}`,
]

// Replaces, adds or removes one value, at any depth.
pub fn changed(edit rng: Rng, value: Node) -> Text {
  fresh = new_values[rng.below(new_values.size)]
  is_list = value.value() is :list(_)
  if rng.below(8) == 0 or not (is_list or value.value() is :object(_)) { return fresh }

  // An item has no key.
  inner = items_in([value]) + entries_in([value])
  keys = if is_list {
    List<Text>.filled(inner.size, "")
  } else {
    members_of(value).map(each => "{json.quote(each.name)}:")
  }

  var parts = List.filled_by(inner.size, at => "{keys[at]}{inner[at].json()}")
  at = rng.below(inner.size + 1)
  if at == inner.size {
    key = new_keys[rng.below(new_keys.size)]
    if value.get(key) is none {
      parts.push(if is_list { fresh } else { "\"{key}\":{fresh}" })
    }
  } else if rng.below(5) == 0 {
    parts.remove(at)
  } else {
    parts[at] = "{keys[at]}{changed(edit rng, inner[at])}"
  }

  if is_list { "[{parts.join(",")}]" } else { "\{{parts.join(",")}}" }
}

// Follows a mismatch's path.
fn value_at(root: Node, path: Str) -> Node? {
  from root

  var value = root
  for step in steps_of(path) {
    inside = step.trim_prefix("[").trim_suffix("]")
    value = if inside.to_int() is some(index) {
      value.item(index)
    } else {
      value.get(inside.trim_chars("\"")) else return none
    }
  }

  value
}

// Returns what `check` found, after seeing that the JSON Schema agrees.
pub fn compare(schema: Schema, exported: Node, document: Str) -> Mismatch? {
  is_valid = validates(exported, json.parse(document).root(), is_strict: true)
  schema.check(document) catch Mismatch(mismatch) {
    expect not is_valid
    return mismatch
  }

  expect is_valid and validates(exported, json.parse(document).root(), is_strict: false)
  none
}

// Returns the outcome for each changed sample, after seeing that a mismatch is where it says.
fn outcomes(seed: u64) -> List<Problem?> {
  made = if seed % 4 == 0 { keyed_feed(seed) } else { feed(seed) }
  schema = made.infer()
  exported = json.parse(schema.to_json_schema())
  var rng = random.new(seed), problems = List<Problem?>()
  for sample in made.samples {
    expect compare(schema, exported.root(), sample) is none
    for _ in 0..4 {
      document = changed(edit rng, json.parse(sample).root())
      mismatch = compare(schema, exported.root(), document)
      problems.push(mismatch?.problem)
      if mismatch is some(found) {
        parsed = json.parse(document)
        value = value_at(parsed.root(), found.path)
        expect (value is none) == (found.problem == :missing_field)
        if found.problem is :unknown_variant(text) { expect value?.as_text() == text }
        if found.problem is :unexpected_type(kind) {
          expect schema_of([value?.json() else ""]).counts.count(kind) == 1
        }
      }
    }
  }

  problems
}

test "check and the JSON Schema agree on changed samples" (seed: u64) { _ = outcomes(seed) }

test "the changed samples are valid, and invalid in every way" {
  problems = List.filled_by(300, seed => outcomes(u64(seed))).flat_map(each => copy each)
  expect problems.count(problem => problem is none) >= 20
  expect problems.count(problem => problem is some(:unexpected_type(_))) >= 20
  expect problems.count(problem => problem is some(:missing_field)) >= 20
  expect problems.count(problem => problem is some(:unknown_field)) >= 20
  expect problems.count(problem => problem is some(:unknown_variant(_))) >= 20
}

test "check and the JSON Schema agree on any JSON at all" (
  values: List<Sample>,
  others: List<Sample>,
) {
  samples = values.map(value => value.tree().json())
  schema = schema_of(samples)
  exported = json.parse(schema.to_json_schema())
  for sample in samples { expect compare(schema, exported.root(), sample) is none }
  for other in others { _ = compare(schema, exported.root(), other.tree().json()) }
}

test "the JSON Schema takes 1.0 for an integer, and check doesn't" {
  schema = schema_of(["1"])
  exported = json.parse(schema.to_json_schema())
  expect schema.check("1.0") fails Mismatch { problem: :unexpected_type(:float), .. }
  expect validates(exported.root(), json.parse("1.0").root(), is_strict: false)
  expect not validates(exported.root(), json.parse("1.5").root(), is_strict: false)
}
