// What a JSON document is to the proofs: a plain tree of values. Nothing here is ever built.

import json
import ./counts { Kind }
import ./settings { Depth, deepest }

pub spec type Value =
  | null
  | boolean
  | integer
  | float
  | text(Text)
  | list(List<Value>)
  | object(List<Member>)

pub spec data Member { name: Text, value: Value }

// Lets a claim be about every list of values, however long.
pub spec data Seen { values: List<Value> }

pub spec fn Value.kind(self) -> Kind {
  match self {
    :null => :null
    :boolean => :boolean
    :integer => :integer
    :float => :float
    :text(_) => :text
    :list(_) => :list
    :object(_) => :object
  }
}

pub spec fn Value.items(self) -> List<Value> {
  if self is :list(items) { items } else { [] }
}

pub spec fn Value.members(self) -> List<Member> {
  if self is :object(members) { members } else { [] }
}

pub spec fn Value.has_key(self, name: Text) -> Bool {
  any member in @members() { member.name == name }
}

pub spec fn Value.has_null_in(self, name: Text) -> Bool {
  any member in @members() { member.name == name and member.value is :null }
}

// Returns the value of the first member with this name.
pub spec fn lookup(members: [Member], name: Text) -> Value? {
  at = try members.find_where(member => member.name == name)
  members[at].value
}

// True if no object in this value repeats a key.
pub spec fn Value.has_unique_keys(self) -> Bool {
  match self {
    :list(items) => every item in items { item.has_unique_keys() }
    :object(members) => are_distinct(members)
      and every member in members { member.value.has_unique_keys() }
    else => true
  }
}

pub spec fn have_unique_keys(values: [Value]) -> Bool {
  every value in values { value.has_unique_keys() }
}

pub spec fn are_distinct(members: [Member]) -> Bool {
  every i in 0..members.size {
    every j in 0..i { members[i].name != members[j].name }
  }
}

// Returns the value that some JSON holds.
pub spec fn value_in(document: [u8]) -> Value {
  source = json.text_to_parse(document, json.Options {})
  value_at(source, json.top_value_offset(source), deepest)
}

// True if std's parser takes the document: it's JSON, has at most `levels` levels and repeats no
// key.
pub spec fn is_readable(document: [u8], levels: Depth) -> Bool {
  json.is_valid_json_for_options(document, json.Options { max_depth: levels })
}

// Returns the value that starts at offset `at` of a document, down to `levels` levels.
pub spec fn value_at(source: [u8], at: Int, levels: Int) -> Value {
  opaque

  decreases (max(levels, 0), 0)

  if json.text_at(source, at) is some(bytes) { return :text(text_of(bytes)) }
  if json.bool_at(source, at) is not none { return :boolean }
  if json.number_at(source, at) is some(digits) {
    return if digits.has('.') or digits.has('e') or digits.has('E') { :float } else { :integer }
  }

  if levels > 0 and json.is_list_at(source, at) {
    return :list(json.item_offsets(source, at).map(item => value_at(source, item, levels - 1)))
  }

  if levels > 0 and json.is_object_at(source, at) {
    return :object(json.name_offsets(source, at).map(name => member_at(source, name, levels - 1)))
  }

  :null
}

pub spec fn member_at(source: [u8], at: Int, levels: Int) -> Member {
  decreases (max(levels, 0), 1)

  name = text_of(json.text_at(source, at) else [])
  Member { name, value: value_at(source, json.value_offset_of(source, at), levels) }
}

// The parser only gives valid UTF-8.
spec fn text_of(bytes: [u8]) -> Text {
  if is_utf8(bytes) { bytes } else { "" }
}
