// Checks a document against a schema.

part of schema

// The first place where a document departs from a schema.
pub data Mismatch { path: Text, problem: Problem }

pub type Problem = unexpected_type(Kind) | missing_field | unknown_field | unknown_variant(Text)

Mismatch is Shown {
  fn text(self) -> Text {
    match @problem {
      :unexpected_type(kind) => "{@path} was never {kind.name} in the samples"
      :missing_field => "{@path} is missing"
      :unknown_field => "{@path} wasn't in the samples"
      :unknown_variant(value) => "{@path} was never {paths.quote(value)} in the samples"
    }
  }
}

// Fails with a Mismatch if the document isn't valid under this schema, or with a json.Error if it
// can't be read.
pub fn Schema.check(self, document: [u8]) fails json.Error | Mismatch {
  claim (fails json.Error) == not is_readable(document, settings.deepest)
  claim succeeds == (is_readable(document, settings.deepest) and accepts(self, value_in(document)))

  parsed = reading.parse(document, settings.deepest)
  @check_value(parsed.root()) catch Mismatch(mismatch) { fail mismatch.under(paths.root) }
}

// An integer is also allowed where only floats were seen, since many writers print 2.0 as 2.
pub fn Schema.allows(self, kind: Kind) -> Bool {
  @counts.count(kind) > 0 or (kind == :integer and @counts.floats > 0)
}

// This is inline so that a plain value, as most are, takes no call.
inline fn Schema.check_value(self, node: Node) fails Mismatch {
  claim succeeds == accepts(self, node.value())

  (kind, contents) = node.open()
  if not @allows(kind) { fail Mismatch { path: "", problem: :unexpected_type(kind) } }

  match contents {
    :items(items) => @check_list(items)
    :members(members) => @check_object(members)
    :nothing => {}
  }
}

// allow(may-not-terminate): it descends a document, which the parser limits to `deepest` levels.
fn Schema.check_list(self, items: Items) fails Mismatch {
  claim succeeds
    == every item in items.remaining() { @items is some(inner) and accepts(inner.value, item) }

  var index = 0
  for item in items {
    @check_item(item) catch mismatch { fail mismatch.under("[{index}]") }
    index += 1
  }
}

fn Schema.check_item(self, item: Node) fails Mismatch {
  claim succeeds == (@items is some(inner) and accepts(inner.value, item.value()))

  items = @items else fail Mismatch { path: "", problem: :unexpected_type(item.kind()) }
  items.check_value(item)
}

// allow(may-not-terminate): as for a list.
fn Schema.check_object(self, members: Members) fails Mismatch {
  proved require @allows(:object)
  claim succeeds == accepts(self, :object(members.remaining()))

  object = @object else fail Mismatch { path: "", problem: :unexpected_type(:object) }
  match object.layout {
    :record(record) => record.check_members(members, :nothing)
    :dictionary(values) => {
      record = object.fixed else no_fields
      record.check_members(members, :entries(values))
    }
    :union(union) => union.check_members(members)
  }
}

fn Schema.check_member(self, member: Member) fails Mismatch {
  claim succeeds == accepts(self, member.node.value())

  @check_value(member.node) catch mismatch { fail mismatch.under(paths.key_step(member.name)) }
}

fn Union.check_members(self, members: Members) fails Mismatch {
  claim succeeds == union_accepts(self, members.remaining())

  tag = members.find(@tag) else fail at_key(@tag, :missing_field)
  value = tag.as_text() else fail at_key(@tag, :unexpected_type(tag.kind()))
  record = @variant(value) else fail at_key(@tag, :unknown_variant(value))
  record.check_members(members, :tag(@tag))
}

// What an object may have beside a record's fields. A variant has its tag, which has already been
// checked, and a dictionary has entries with any other keys.
type Extras = nothing | tag(Str) | entries(read Schema)

const no_fields = Record { count: 0, fields: [] }

fn Record.check_members(self, members: Members, extras: Extras) fails Mismatch {
  spec all = members.remaining()
  claim succeeds == match extras {
    :nothing => record_accepts(self, all, none)
    :tag(name) => record_accepts(self, all, name)
    :entries(values) => dictionary_accepts(self, values, all)
  }

  var seen = Set<Str>()
  for member in members {
    spec done = all.size - _rest.remaining().size

    invariant 0 <= done and _rest.remaining() == all[done..]
    invariant every at in 0..done {
      extras.is_tag(all[at].name)
        or if has_field(self, all[at].name) {
          seen.has(all[at].name) and is_known(self, all[at])
        } else {
          extras is :entries(values) and accepts(values, all[at].value)
        }
    }

    invariant every name in seen {
      not extras.is_tag(name) and any each in all { each.name == name }
    }

    if extras.is_tag(member.name) { continue }
    if @field(member.name) is some(field) {
      field.schema.check_member(member)
      seen.add(member.name)
    } else {
      :entries(values) = extras else fail at_key(member.name, :unknown_field)
      values.check_member(member)
    }
  }

  @check_required(seen)
}

fn Extras.is_tag(self, key: Str) -> Bool { self is :tag(name) and name == key }

fn Record.check_required(self, seen: Set<Str>) fails Mismatch {
  if @fields.first_where(field => field.is_required() and not seen.has(field.name)) is some(field) {
    fail at_key(field.name, :missing_field)
  }
}

fn at_key(name: Str, take problem: Problem) -> Mismatch {
  Mismatch { path: paths.key_step(name), problem }
}

// A path is put together as the failure passes up, so a valid document pays nothing for it.
fn Mismatch.under(self, step: Str) -> Mismatch { Mismatch { ..self, path: "{step}{@path}" } }
