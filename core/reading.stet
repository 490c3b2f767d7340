// Walks a parsed document. This is the one place that reads std's JSON nodes, and its claims tie
// them to the Values that all the other claims are about.

import json
import ./counts { Kind, kind_of }
import ./settings { Depth, deepest }
import ./values { Value, is_readable, lookup, member_at, value_at, value_in }

// The levels between a document's limit and `deepest`. They're counted so that a sample is the same
// Value whichever limit it was read with.
type SpareLevels = ProofOnly<Size>

pub type Document { inner: json.Doc, spare: SpareLevels }
  claim @inner.is_fully_parsed()

pub type Node { inner: json.Node, spare: SpareLevels }
  claim @inner.is_in_fully_parsed_doc() and @inner.offset() >= 0

pub type Items { inner: json.Items, spare: SpareLevels }
  claim @inner.is_parsed() and @inner.is_in_fully_parsed_doc()

pub type Members { inner: json.Members, spare: SpareLevels }
  claim @inner.is_parsed() and @inner.is_in_fully_parsed_doc()

pub data Member { name: Str, node: Node }

pub type Contents = nothing | items(Items) | members(Members)

pub spec fn Document.value(self) -> Value {
  opaque
  source = @inner.source()
  value_at(source, json.top_value_offset(source), @inner.max_depth() + @spare)
}

pub spec fn Node.value(self) -> Value {
  opaque
  value_at(@inner.document_text(), @inner.offset(), @inner.depth_left() + @spare)
}

pub spec fn Items.remaining(self) -> List<Value> {
  opaque
  levels = @inner.depth_left() + @spare
  @inner.remaining_offsets().map(at => value_at(@inner.document_text(), at, levels))
}

pub spec fn Members.remaining(self) -> List<values.Member> {
  opaque
  levels = @inner.depth_left() + @spare
  @inner.remaining_offsets().map(at => member_at(@inner.document_text(), at, levels))
}

pub fn parse(source: [u8], max_depth: Depth) -> Document fails json.Error {
  claim succeeds == is_readable(source, max_depth)
  claim if succeeds { result.value() == value_in(source) }

  inner = json.parse_with(source, json.Options { max_depth })
  Document { inner, spare: proof_only(deepest - max_depth) }
}

pub fn Document.root(self) -> Node {
  claim result.value() == @value()

  Node { inner: @inner.root(), spare: @spare }
}

pub inline fn Node.kind(self) -> Kind {
  claim result == @value().kind()

  kind_of(@inner.value())
}

// Returns a value's kind and what it holds, for the cost of reading just one of them.
pub inline fn Node.open(self) -> (Kind, Contents) {
  claim result.0 == @value().kind()
  claim match result.1 {
    :items(items) => @value() == :list(items.remaining())
    :members(members) => @value() == :object(members.remaining())
    :nothing => @value() is not :list(_) | :object(_)
  }

  match @inner.value() {
    :list(inner) => (:list, :items(Items { inner, spare: @spare }))
    :object(inner) => (:object, :members(Members { inner, spare: @spare }))
    plain => (kind_of(plain), :nothing)
  }
}

pub inline fn Node.as_text(self) -> Str? {
  claim if result is some(text) { @value() == :text(text) } else { @value() is not :text(_) }

  @inner.as_text()
}

// Returns a number as it's written.
pub inline fn Node.number(self) -> Str {
  :number(written) = @inner.value() else panic("the caller has seen that it's a number")
  written
}

pub inline fn Node.items(self) -> Items {
  claim result.remaining() == @value().items()

  :list(inner) = @inner.value() else panic("the caller has seen that it's a list")
  Items { inner, spare: @spare }
}

pub inline fn Node.members(self) -> Members {
  claim result.remaining() == @value().members()

  :object(inner) = @inner.value() else panic("the caller has seen that it's an object")
  Members { inner, spare: @spare }
}

pub inline fn Items.length(self) -> Size {
  claim result == @remaining().size

  @inner.count()
}

pub inline fn Members.length(self) -> Size {
  claim result == @remaining().size

  @inner.count()
}

pub fn Members.find(self, name: Str) -> Node? {
  from self
  claim if result is some(node) {
    lookup(@remaining(), name) == node.value()
  } else {
    lookup(@remaining(), name) is none
  }

  for member in self {
    if member.name == name { return member.node }
  }

  none
}

pub Items is Iterator {
  inline fn next(edit self) -> Node? {
    claim if result is some(item) {
      (old self).remaining() == [item.value()] + @remaining()
    } else {
      (old self).remaining().size == 0 and @remaining().size == 0
    }

    Node { inner: try @inner.next(), spare: @spare }
  }
}

pub Members is Iterator {
  inline fn next(edit self) -> Member? {
    claim if result is some(member) {
      (old self).remaining()
        == [values.Member { name: member.name, value: member.node.value() }] + @remaining()
    } else {
      (old self).remaining().size == 0 and @remaining().size == 0
    }

    member = try @inner.next()
    Member { name: member.name, node: Node { inner: member.value, spare: @spare } }
  }
}
