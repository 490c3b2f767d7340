// Holds a schema against the samples themselves. The audit keeps every value, recounts at each
// position, and uses none of the package's code.

import json { Node, Sample }
import shapes { Counts, Limits, Object, Record, Schema }
import ./feeds { feed }
import ./helpers { summary_of, verdict }

fn members_of(object: Node) -> List<json.Member> { object.entries().list() }

fn keys_of(objects: [Node]) -> List<Text> {
  Set.of(objects.flat_map(object => members_of(object).map(member => copy member.name)))
    .keys()
    .sorted()
}

fn is_integer(value: Node) -> Bool {
  value.value() is :number(written) and written.trim_prefix("-").bytes.all(c => c.is_digit())
}

fn audit(schema: Schema, values: [Node], limits: Limits) fails json.Error {
  lists = values.filter(value => value.value() is :list(_))
  objects = values.filter(value => value.value() is :object(_))
  expect schema.counts == Counts {
    nulls: values.count(value => value.value() is :null),
    booleans: values.count(value => value.value() is :bool(_)),
    integers: values.count(is_integer),
    floats: values.count(value => value.value() is :number(_) and not is_integer(value)),
    texts: values.count(value => value.value() is :text(_)),
    lists: lists.size,
    objects: objects.size,
  }

  items = lists.flat_map(list => list.items().list())
  expect (schema.items is none) == items.is_empty()
  if schema.items is some(inner) { audit(inner.value, items, limits) }

  expect (schema.object is none) == objects.is_empty()
  object = schema.object else return
  audit_evidence(object.value, objects, limits)
  match object.layout {
    :record(record) => audit_record(record, objects, none, limits)
    :dictionary(inner) => {
      audit(inner, objects.flat_map(each => members_of(each).map(member => member.value)), limits)
    }
    :union(union) => {
      expect union.variants.map(variant => variant.value) == texts_at(union.tag, objects)
      expect union.variants.sum(variant => variant.record.count) == objects.size
      for variant in union.variants {
        relevant = objects.filter(each => each.at(union.tag).as_text() == variant.value)
        audit_record(variant.record, relevant, union.tag, limits)
      }
    }
  }
}

fn texts_at(key: Str, objects: [Node]) -> List<Text> {
  Set.of(objects.filter_map(each => each.at(key).as_text().map(text => copy text))).keys().sorted()
}

fn audit_record(record: Record, objects: [Node], tag: Str?, limits: Limits) fails json.Error {
  expect record.count == objects.size
  expect record.fields.map(field => field.name) == keys_of(objects).filter(key => key != tag)
  for field in record.fields {
    expect field.is_required() == objects.all(object => object.get(field.name) is not none)
    expect field.absent == objects.count(object => object.get(field.name) is none)
    audit(field.schema, objects.filter_map(object => object.get(field.name)), limits)
  }
}

fn audit_evidence(object: Object, objects: [Node], limits: Limits) fails json.Error {
  keys = keys_of(objects)
  expect (object.keys?.reason == :too_many_keys) == (keys.size > limits.max_keys)
  if keys.size > limits.max_keys {
    expect object.layout is :dictionary(_) and object.tags.is_empty()
    return
  }

  always_text = keys.filter(key => objects.all(each => each.at(key).as_text() is not none))
  expect object.tags.map(tag => tag.name) == always_text
  for tag in object.tags {
    texts = texts_at(tag.name, objects)
    is_over = texts.size > limits.max_tag_values
      or texts.any(text => text.size > limits.max_tag_bytes)
      or (limits.tag_names is some(names) and not names.has(tag.name))
    expect (tag.verdict == :over_limits) == is_over
    expect (tag.verdict == :chosen) == (object.layout is :union(union) and union.tag == tag.name)
    if not is_over { expect (tag.score?.values else 1) == texts.size }
  }

  expect (object.keys is none) == (object.layout is :union(_))
  evidence = object.keys else return
  expect evidence.reason.is_dictionary == (object.layout is :dictionary(_))

  counts = evidence.counts else panic("the keys weren't forgotten")
  holders = keys.map(key => objects.count(each => each.get(key) is not none))
  expect counts.objects == objects.count(each => not members_of(each).is_empty())
  expect counts.keys == keys.size and counts.entries == holders.sum()
  expect counts.unique_entries == holders.count(count => count == 1)
  rare = holders.filter(count => count == 1 or 4 * count <= counts.objects)
  expect counts.rare_keys == rare.size and counts.rare_entries == rare.sum()
  expect counts.steady_keys == holders.count(count => 4 * count >= 3 * counts.objects)
}

fn audit_samples(schema: Schema, samples: [Text], limits: Limits) {
  documents = samples.map(sample => json.parse(sample))
  audit(schema, documents.map(document => document.root()), limits)
  for sample in samples { expect verdict(schema, sample) == "valid" }
}

test "a feed's schema has the true counts, and every sample is valid" (seed: u64) {
  made = feed(seed)
  schema = summary_of(made.samples, made.limits).infer(made.thresholds)
  audit_samples(schema, made.samples, made.limits)
}

test "so has the schema of any JSON at all" (values: List<Sample>, limits: Limits) {
  roomy = Limits { ..limits, max_depth: 100 }
  samples = values.map(value => value.tree().json())
  audit_samples(summary_of(samples, roomy).infer(), samples, roomy)
}
