// Reads an outline back, line by line, and holds each word and number against the schema. The tests
// in model.tests hold the schema against the samples.

import json { Sample }
import shapes {
  Decision, Feature, KeyEvidence, KeyReason, Object, Record, Schema, TagEvidence, TagVerdict,
}
import ./feeds { feed, ids_feed, keyed_feed, tagged_feed }
import ./helpers { numbered, rule, schema_of, summary_of }

table words_for_reason(reason: KeyReason) -> Str {
  :ruled_records or :ruled_dictionaries => "the caller said so"
  :too_many_keys                        => "there are more keys than max_keys"
  :same_keys                            => "every object has the same keys"
  :data_keys                            => "every key looks like an id, a date or an address"
  :one_object                           => "there's only one object to judge by"
  :few_keys                             => "there are few keys"
  :changing_keys                        => "most keys are never seen again"
  :common_keys                          => "the same keys keep coming back"
  :rare_keys                            => "most keys are rare, and the values are of one type"
  :mixed_values                         => "most keys are rare, but the values are of several types"
}

table words_for_verdict(verdict: TagVerdict) -> Str {
  :chosen      => "is the tag: it predicts the shape best"
  :outdone     => "isn't the tag: another field predicts at least as much"
  :too_weak    => "isn't the tag: it predicts too little"
  :one_value   => "isn't the tag: it always has the same value"
  :over_limits => "isn't the tag: max_tag_values, max_tag_bytes or tag_names rules it out"
  :ruled       => "is the tag: the caller said so"
  :overruled   => "isn't the tag: the caller said otherwise"
}

// What's left of an outline.
type Reader { rest: Text, has_ranges: Bool }

fn Reader.skips(edit self, words: Str) -> Bool {
  rest = @rest.strip_prefix(words) else return false
  @rest = copy rest
  true
}

fn Reader.skip(edit self, words: Str) {
  expect @rest.first_bytes(words.size) == words
  _ = @skips(words)
}

fn Reader.until(edit self, end: Str) -> Text {
  before = copy @rest.cut_text(end).0
  @skip(before + end)
  before
}

fn Reader.indent(edit self, depth: Int) { @skip("  ".repeat(depth)) }

fn Reader.number(edit self, expected: Int) {
  expect @until(" ").replace(",", "").to_int() == expected
}

fn Reader.counted(edit self, expected: Int, one: Str, many: Str) {
  @number(expected)
  @skip(if expected == 1 { one } else { many })
}

fn Reader.quoted(edit self, expected: Str) {
  var end = 1
  while @rest[end] != '"' {
    end += if @rest[end] == '\\' { 2 } else { 1 }
  }

  written = copy @rest[..end + 1]
  expect json.parse(written).root().as_text() == expected
  @skip(written)
}

fn Reader.key(edit self, name: Str) {
  if @skips("[") {
    @quoted(name)
    @skip("]")
  } else {
    @skip(".{name}")
  }
}

// Reads from the colon after a position's label to the end of the lines below it.
fn Reader.position(edit self, depth: Int, schema: Schema, absent: Size) {
  counts = schema.counts
  expected = [
    ("null", counts.nulls),
    ("boolean", counts.booleans),
    ("integer", counts.integers),
    ("float", counts.floats),
    ("text", counts.texts),
    ("list", counts.lists),
    ("object", counts.objects),
    ("absent", absent),
  ].filter(each => each.1 > 0)

  @skip(": ")
  for at, (word, count) in expected {
    @number(count)
    @skip("{word}{if at < expected.size - 1 { ", " } else { "" }}")
  }

  if @has_ranges and schema.range is some(range) {
    @skip(" (from ")
    expect @until(" to ") == range.smallest
    expect @until(")") == range.largest
  }

  @skip(if expected.is_empty() { "nothing\n" } else { "\n" })
  if schema.items is some(items) {
    @indent(depth + 1)
    @skip("[*]")
    @position(depth + 1, items.value, 0)
  }

  if schema.object is some(object) { @object(depth + 1, object.value) }
}

fn Reader.object(edit self, depth: Int, object: Object) {
  if object.keys is some(keys) {
    @indent(depth)
    @skip(if object.layout is :dictionary(_) { "# dictionary: " } else { "# record: " })
    @keys(keys)
  }

  for tag in object.tags {
    @indent(depth)
    @tag(tag)
  }

  match object.layout {
    :record(record) => @record(depth, record)
    :dictionary(values) => {
      if object.fixed is some(record) { @record(depth, record) }
      @indent(depth)
      @skip(".*")
      @position(depth, values, 0)
    }
    :union(union) => for variant in union.variants {
      @indent(depth)
      @skip("when ")
      @key(union.tag)
      @skip(" is ")
      @quoted(variant.value)
      @skip(": ")
      @counted(variant.record.count, "object\n", "objects\n")
      @record(depth + 1, variant.record)
    }
  }
}

fn Reader.record(edit self, depth: Int, record: Record) {
  for field in record.fields {
    @indent(depth)
    @key(field.name)
    expect @skips("?") == (field.absent > 0)
    @position(depth, field.schema, field.absent)
  }
}

fn Reader.keys(edit self, keys: KeyEvidence) {
  @skip(words_for_reason(keys.reason))
  if keys.counts is some(counts) {
    @skip(" (")
    @counted(counts.keys, "key, ", "keys, ")
    @counted(counts.entries, "entry, ", "entries, ")
    @number(counts.rare_entries)
    @skip("rare)")
  }

  @skip("\n")
}

fn saved(feature: Feature) -> F64 { feature.cost.without_tag - feature.cost.with_tag }

fn Reader.tag(edit self, tag: TagEvidence) {
  @skip("# ")
  @key(tag.name)
  @skip(" {words_for_verdict(tag.verdict)}")
  if tag.score is some(score) and not score.predicted.is_empty() {
    @skip(" (")
    expect ((@until(" bits: ").to_float() else F64.infinity()) - score.bits).abs() <= 0.05

    // Each of the three that are named saves at least as much as all that haven't been.
    var unnamed = copy score.predicted
    for at in 0..min(3, score.predicted.size) {
      if at > 0 { @skip(", ") }
      place = unnamed.find_where(each => @rest.starts_with("{each.path} {each.question.name}"))
        else panic("the outline names a feature that isn't predicted: {@rest}")
      named = unnamed.remove(place)
      expect unnamed.all(other => saved(other) <= saved(named))
      @skip("{named.path} {named.question.name}")
    }

    @skip(if unnamed.is_empty() { ")" } else { ", {unnamed.size} more)" })
  }

  @skip("\n")
}

pub fn read_back(schema: Schema) {
  for (outline, has_ranges) in [(schema.describe(), false), (schema.describe(ranges: true), true)] {
    var reader = Reader { rest: outline, has_ranges }
    reader.skip("$")
    reader.position(0, schema, 0)
    expect reader.rest == ""
  }
}

test "the outline says what the schema says" (seed: u64) {
  made = each(feed(seed), keyed_feed(seed), tagged_feed(seed), ids_feed(seed))
  read_back(made.infer())
}

test "the outline of any JSON at all says what its schema says" (values: List<Sample>) {
  read_back(schema_of(values.map(value => value.tree().json())))
}

test "the outlines that are read back have every reason and every verdict" {
  var outlines = ""
  for seed in 0..300 {
    for made in [keyed_feed(u64(seed)), tagged_feed(u64(seed)), feed(u64(seed % 10))] {
      schema = made.infer()
      read_back(schema)
      outlines += schema.describe()
    }
  }

  summary = summary_of(numbered(9, [`{"t":"a","u":"x","v":1}`, `{"t":"b","u":"x"}`]))
  for decision in [
    Decision.records,
    :tagged_by("t"),
    :tagged_by("u"),
    :dictionaries([]),
    :dictionaries(["v", "t"]),
  ] {
    schema = summary.infer_with([rule("$", decision)])
    read_back(schema)
    outlines += schema.describe()
  }

  for reason in KeyReason.all { expect outlines.contains(words_for_reason(reason)) }
  for verdict in TagVerdict.all { expect outlines.contains(words_for_verdict(verdict)) }
}
