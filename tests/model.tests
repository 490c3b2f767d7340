// Holds a schema against the samples themselves. The audit keeps every value, recounts at each
// position, and uses none of the package's code.

import json { Node, Sample }
import shapes { Counts, KeyReason, Limits, Object, Question, Record, Schema, Thresholds }
import ./feeds {
  Feed, feed, ids_feed, keyed_feed, lopsided_feed, split_feed, tagged_feed, thinning_feed,
  uneven_feed, with_even_field, with_numbers, with_rare_objects,
}
import ./helpers { verdict }
import ./key_model { key_counts, key_row }
import ./number_model { range_of }
import ./signs { signed_feed }
import ./tag_model { audit_tags }
import ./values { entries_in, items_in, keys_of, objects_in, texts_at }

fn is_integer(value: Node) -> Bool {
  value.value() is :number(written) and written.trim_prefix("-").bytes.all(c => c.is_digit())
}

fn audit(schema: Schema, values: [Node], made: Feed) {
  lists = values.filter(value => value.value() is :list(_))
  objects = objects_in(values)
  expect schema.counts == Counts {
    nulls: values.count(value => value.value() is :null),
    booleans: values.count(value => value.value() is :bool(_)),
    integers: values.count(is_integer),
    floats: values.count(value => value.value() is :number(_) and not is_integer(value)),
    texts: values.count(value => value.value() is :text(_)),
    lists: lists.size,
    objects: objects.size,
  }

  expect schema.range == range_of(values)

  items = items_in(lists)
  expect (schema.items is none) == items.is_empty()
  if schema.items is some(inner) { audit(inner.value, items, made) }

  expect (schema.object is none) == objects.is_empty()
  object = schema.object else return
  audit_evidence(object.value, objects, made)
  expect object.fixed is none
  match object.layout {
    :record(record) => audit_record(record, objects, none, made)
    :dictionary(inner) => audit(inner, entries_in(objects), made)
    :union(union) => {
      expect union.variants.map(variant => variant.value) == texts_at(union.tag, objects)
      expect union.variants.sum(variant => variant.record.count) == objects.size
      for variant in union.variants {
        relevant = objects.filter(each => each.at(union.tag).as_text() == variant.value)
        audit_record(variant.record, relevant, union.tag, made)
      }
    }
  }
}

fn audit_record(record: Record, objects: [Node], tag: Str?, made: Feed) {
  expect record.count == objects.size
  expect record.fields.map(field => field.name) == keys_of(objects).filter(key => key != tag)
  for field in record.fields {
    expect field.is_required() == objects.all(object => object.get(field.name) is not none)
    expect field.absent == objects.count(object => object.get(field.name) is none)
    expect field.is_nullable() == objects.any(object => object.at(field.name).value() is :null)
    audit(field.schema, objects.filter_map(object => object.get(field.name)), made)
  }
}

fn audit_evidence(object: Object, objects: [Node], made: Feed) {
  (limits, thresholds) = (made.limits, made.thresholds)
  keys = keys_of(objects)
  expect (object.keys?.reason == :too_many_keys) == (keys.size > limits.max_keys)
  if keys.size > limits.max_keys {
    expect object.layout is :dictionary(_) and object.tags.is_empty()
    return
  }

  always_text = keys.filter(key => objects.all(each => each.at(key).as_text() is not none))
  expect object.tags.map(tag => tag.name) == always_text
  for tag in object.tags {
    texts = texts_at(tag.name, objects)
    is_over = texts.size > limits.max_tag_values
      or texts.any(text => text.size > limits.max_tag_bytes)
      or (limits.tag_names is some(names) and not names.has(tag.name))
    expect (tag.verdict == :over_limits) == is_over
    expect (tag.verdict == :chosen) == (object.layout is :union(union) and union.tag == tag.name)
    if not is_over { expect (tag.score?.values else 1) == texts.size }
  }

  audit_tags(object, objects, made)

  expect (object.keys is none) == (object.layout is :union(_))
  evidence = object.keys else return
  expect evidence.reason.is_dictionary == (object.layout is :dictionary(_))
  expect (evidence.reason, evidence.reason.is_dictionary) == key_row(objects, limits, thresholds)
  expect evidence.counts == key_counts(objects, thresholds)
}

fn audit_feed(made: Feed) -> Schema {
  schema = made.infer()
  documents = made.samples.map(sample => json.parse(sample))
  audit(schema, documents.map(document => document.root()), made)
  for sample in made.samples { expect verdict(schema, sample) == "valid" }
  schema
}

test "a feed's schema has the true counts, and every sample is valid" (seed: u64) {
  _ = audit_feed(feed(seed))
}

test "the recount agrees on lopsided feeds, and on variants that differ deep down" (seed: u64) {
  _ = audit_feed(each(lopsided_feed(seed, size: 8), split_feed(seed), thinning_feed(seed)))
}

test "the recount agrees on lists that vary in length" (seed: u64) {
  _ = audit_feed(uneven_feed(seed, longest: 30))
}

test "the recount agrees on dictionaries of many ids" (seed: u64) { _ = audit_feed(ids_feed(seed)) }

test "the recount agrees on dictionaries with about max_keys names" (seed: u64) {
  _ = audit_feed(Feed { ..split_feed(seed), limits: Limits { max_keys: each(30, 40, 60) } })
}

test "the recount agrees on records and dictionaries that meet at any level" (seed: u64) {
  limits = Limits { max_keys: [3, 20, 40, 1000][Int(seed % 4)] }
  _ = audit_feed(Feed { ..signed_feed(seed, most_levels: 2), limits })
}

test "the recount agrees on a field that seldom or never varies" {
  seed = u64(each(0..300))
  _ = audit_feed(with_even_field(tagged_feed(seed), seed))
}

test "the recount agrees on a feed with rare objects" (seed: u64) {
  _ = audit_feed(with_rare_objects(tagged_feed(seed), seed, most: 20))
}

test "the recount agrees on a feed with many numbers, and on their ranges" (seed: u64) {
  _ = audit_feed(
    with_numbers(each(feed(seed), keyed_feed(seed), tagged_feed(seed), ids_feed(seed)), seed)
  )
}

test "the recount agrees on any JSON at all" (
  values: List<Sample>,
  limits: Limits,
  thresholds: Thresholds,
) {
  samples = values.map(value => value.tree().json())
  _ = audit_feed(Feed { samples, limits: Limits { ..limits, max_depth: 100 }, thresholds })
}

test "every row of the table for keys is reached, and agrees with the recount" {
  reasons = List.filled_by(2000, seed => audit_feed(keyed_feed(u64(seed))).object?.keys?.reason)
  for reason in KeyReason.all {
    count = reasons.count(each => each == reason)
    expect if reason is :ruled_records | :ruled_dictionaries { count == 0 } else { count >= 10 }
  }
}

test "every kind of feature is predicted somewhere, and its score agrees with the recount" {
  var questions = List<Question>()
  for seed in 0..300 {
    object = audit_feed(tagged_feed(u64(seed))).object else continue
    for tag in object.tags {
      if tag.score is some(score) {
        questions += score.predicted.map(feature => feature.question)
      }
    }
  }

  for question in Question.all { expect questions.count(each => each == question) >= 10 }
}

test "the scores agree with exact arithmetic on all the small feeds, which often tie" {
  thresholds = Thresholds { min_saved_percent: each(0, 50), min_tag_bits: each(0, 1) }
  kinds: List<Str> = [
    `{"t":"a","u":"p"}`,
    `{"t":"a","u":"p","x":1}`,
    `{"t":"b","u":"p"}`,
    `{"t":"b","u":"q","x":1}`,
    `{"t":"c","u":"q"}`,
  ]

  // Each digit of `code`, in base 4, is the number of samples of one kind.
  for code in 0..4.pow(kinds.size) {
    var samples = List<Text>()
    for at, kind in kinds { samples.grow_by(code / 4.pow(at) % 4, copy kind) }
    _ = audit_feed(Feed { samples, thresholds })
  }
}
