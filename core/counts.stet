// Counts how many values of each JSON type were seen at one position.

import json

// A number is an integer if it's written with no fraction and no exponent, so 1.0 is a float.
pub type Kind = null | boolean | integer | float | text | list | object

// Tags and dictionaries are decided by JSON's own types, in which integers and floats are one.
internal table JsonType | kinds: List<Kind> {
  null                  | [:null]
  boolean               | [:boolean]
  number                | [:integer, :float]
  text                  | [:text]
  list                  | [:list]
  object                | [:object]
}

// An absent field has no value, so it isn't counted here at all.
pub data Counts {
  nulls: Size = 0,
  booleans: Size = 0,
  integers: Size = 0,
  floats: Size = 0,
  texts: Size = 0,
  lists: Size = 0,
  objects: Size = 0,
}

pub fn kind_of(value: json.Value) -> Kind {
  match value {
    :null => :null
    :bool(_) => :boolean
    :number(digits) => if digits.bytes.any(c => c is '.' | 'e' | 'E') { :float } else { :integer }
    :text(_) => :text
    :list(_) => :list
    :object(_) => :object
    :missing | :raw => panic("a document is parsed in full, and only its own values are visited")
  }
}

pub fn Counts.count(self, kind: Kind) -> Size {
  match kind {
    :null => @nulls
    :boolean => @booleans
    :integer => @integers
    :float => @floats
    :text => @texts
    :list => @lists
    :object => @objects
  }
}

pub fn Counts.total(self) -> Int {
  @nulls + @booleans + @integers + @floats + @texts + @lists + @objects
}

internal fn Counts.has(self, type: JsonType) -> Bool { type.kinds.any(kind => @count(kind) > 0) }

internal fn Counts.add(edit self, kind: Kind, count: Size = 1) {
  claim every each: Kind {
    @count(each) == (old self).count(each) + if each == kind { count } else { 0 }
  }

  claim @total() == (old self).total() + count

  match kind {
    :null => @nulls += count
    :boolean => @booleans += count
    :integer => @integers += count
    :float => @floats += count
    :text => @texts += count
    :list => @lists += count
    :object => @objects += count
  }
}

internal fn Counts.merge(edit self, other: Counts) {
  claim every kind: Kind { @count(kind) == (old self).count(kind) + other.count(kind) }
  claim @total() == (old self).total() + other.total()

  @nulls += other.nulls
  @booleans += other.booleans
  @integers += other.integers
  @floats += other.floats
  @texts += other.texts
  @lists += other.lists
  @objects += other.objects
}
