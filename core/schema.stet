// The schema that's inferred, with the counts that it rests on.

part checking, describing, exporting

import json
import ./counts { Counts, Kind }
import ./keys { KeyCounts, KeyReason }
import ./paths
import ./ranges { Range }
import ./reading { Items, Member, Members, Node }
import ./settings
import ./tags { TagEvidence }
import ./validity {
  accepts, dictionary_accepts, has_field, is_entry, is_known, record_accepts, union_accepts,
}
import ./values { is_readable, value_in }

// What may be at one position. It allows the types that were seen there, so a position that no
// sample reached allows nothing.
pub data Schema {
  counts: Counts,
  items: Box<Schema>? = none,   // This is none if no list here had an item.
  object: Box<Object>? = none,  // This is none if there was no object here.
  range: Range? = none,         // This is none if there was no number here. It's only evidence.
}

// What the objects at one position are, and why.
pub data Object {
  layout: Layout,
  keys: KeyEvidence?,       // This is none for a union, whose variants are always records.
  tags: List<TagEvidence>,  // Each field that is text in every object, sorted by name.
  fixed: Record? = none,    // A dictionary's fixed fields, if a ruling gave it any.
}

// A dictionary has any keys, and one schema for the values of all but its fixed fields.
pub type Layout = record(Record) | dictionary(Schema) | union(Union)

// Objects whose field `tag` says which record they are. The variants are sorted by value.
pub data Union { tag: Text, variants: List<Variant> }
  where every at in 1..variants.size { variants[at - 1].value < variants[at].value }

// The tag isn't among the record's fields.
pub data Variant { value: Text, record: Record }

// `counts` is none if there were too many keys to keep.
pub data KeyEvidence { reason: KeyReason, counts: KeyCounts? }

// Objects with fixed fields, which are sorted by name. `count` is the number of objects.
pub type Record { pub readonly count: Size, pub readonly fields: List<Field> }
  claim every i in 0..@fields.size {
    every j in 0..i { @fields[j].name < @fields[i].name }
  }
  // Each object either has a value in a field, even if that's null, or is counted as lacking it.
  claim every field in @fields { field.absent + field.schema.counts.total() == @count }
  claim every field in @fields {
    field.is_required() == (field.schema.counts.total() == @count)
  }

// Takes the name of each field, and the schema of the values that it had in `count` objects.
internal fn Record.new(count: Size, take schemas: List<(Text, Schema)>) -> Record {
  proved require every i in 0..schemas.size {
    every j in 0..i { schemas[j].0 != schemas[i].0 }
  }

  claim result.count == count and result.fields.size == old schemas.size
  claim every pair in old schemas {
    any field in result.fields { field.name == pair.0 }
  }

  claim every field in result.fields {
    any pair in old schemas { field.name == pair.0 and identical(field.schema, pair.1) }
  }

  var fields = List<Field>()
  for (name, schema) in take schemas {
    fields.push(Field { name, absent: count - schema.counts.total(), schema })
  }

  fields.sort_by(field => field.name[..])
  Record { count, fields }
}

// `absent` counts the record's objects that lack the field. Those that have a null in it are
// counted by `schema.counts.nulls`.
pub data Field { name: Text, absent: Size, schema: Schema }

pub fn Field.is_required(self) -> Bool { @absent == 0 }

pub fn Field.is_nullable(self) -> Bool { @schema.counts.nulls > 0 }

pub fn Record.field(self, name: Str) -> read Field? {
  claim every field in @fields {
    if field.name == name { result is some(found) and identical(found, field) }
  }

  claim (result is not none) == any field in @fields { field.name == name }

  field = try @fields.get(@fields.partition_point(each => each.name < name))
  if field.name == name { field } else { none }
}

pub fn Union.variant(self, value: Str) -> read Record? {
  claim every variant in @variants {
    if variant.value == value { result is some(record) and identical(record, variant.record) }
  }

  claim (result is not none) == any variant in @variants { variant.value == value }

  variant = try @variants.get(@variants.partition_point(each => each.value < value))
  if variant.value == value { variant.record } else { none }
}

// Returns the record, if the objects at this position are records.
pub fn Schema.record(self) -> read Record? {
  if (try @object).layout is :record(record) { record } else { none }
}

// Returns the schema of the values, if the objects at this position are dictionaries.
pub fn Schema.dictionary(self) -> read Schema? {
  if (try @object).layout is :dictionary(values) { values } else { none }
}

// Returns the fixed fields, if the objects at this position are dictionaries that have some.
pub fn Schema.fixed_fields(self) -> read Record? {
  if (try @object).fixed is some(record) { record } else { none }
}

// Returns the union, if the objects at this position have a tag.
pub fn Schema.union(self) -> read Union? {
  if (try @object).layout is :union(union) { union } else { none }
}
