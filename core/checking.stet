// Checks a document against a schema.

part of schema

// The first place where a document departs from a schema.
pub data Mismatch { path: Text, problem: Problem }

pub type Problem = unexpected_type(Kind) | missing_field | unknown_field | unknown_variant(Text)

Mismatch is Shown {
  fn text(self) -> Text {
    match @problem {
      :unexpected_type(kind) => "{@path} was never {kind.name} in the samples"
      :missing_field => "{@path} is missing"
      :unknown_field => "{@path} wasn't in the samples"
      :unknown_variant(value) => "{@path} was never {paths.quote(value)} in the samples"
    }
  }
}

// Fails with a Mismatch if the document isn't valid under this schema, or with a json.Error if it
// can't be read.
pub fn Schema.check(self, document: [u8]) fails json.Error | Mismatch {
  claim (fails json.Error) == not is_readable(document, settings.deepest)
  claim succeeds == (is_readable(document, settings.deepest) and accepts(self, value_in(document)))

  parsed = reading.parse(document, settings.deepest)
  @check_value(parsed.root()) catch Mismatch(mismatch) { fail mismatch.under(paths.root) }
}

// An integer is also allowed where only floats were seen, since many writers print 2.0 as 2.
pub fn Schema.allows(self, kind: Kind) -> Bool {
  @counts.count(kind) > 0 or (kind == :integer and @counts.floats > 0)
}

// allow(may-not-terminate): it descends a document, which the parser limits to `deepest` levels.
fn Schema.check_value(self, node: Node) fails Mismatch {
  claim succeeds == accepts(self, node.value())

  kind = node.kind()
  if not @allows(kind) { fail Mismatch { path: "", problem: :unexpected_type(kind) } }

  if kind == :list {
    var index = 0
    for item in node.items() {
      @check_item(item) catch mismatch { fail mismatch.under("[{index}]") }
      index += 1
    }
  } else if kind == :object {
    members = node.members()
    object = @object else fail Mismatch { path: "", problem: :unexpected_type(kind) }
    match object.layout {
      :record(record) => record.check_members(members)
      :dictionary(values) => if object.fixed is some(record) {
        record.check_as_fixed(members, values)
      } else {
        for member in members { values.check_member(member) }
      }
      :union(union) => union.check_members(members)
    }
  }
}

fn Schema.check_item(self, item: Node) fails Mismatch {
  claim succeeds == (@items is some(inner) and accepts(inner.value, item.value()))

  items = @items else fail Mismatch { path: "", problem: :unexpected_type(item.kind()) }
  items.check_value(item)
}

fn Schema.check_member(self, member: Member) fails Mismatch {
  claim succeeds == accepts(self, member.node.value())

  @check_value(member.node) catch mismatch { fail mismatch.under(paths.key_step(member.name)) }
}

fn Union.check_members(self, members: Members) fails Mismatch {
  claim succeeds == union_accepts(self, members.remaining())

  tag = members.find(@tag) else fail at_key(@tag, :missing_field)
  value = tag.as_text() else fail at_key(@tag, :unexpected_type(tag.kind()))
  record = @variant(value) else fail at_key(@tag, :unknown_variant(value))
  record.check_members(members, @tag)
}

fn Record.check_members(self, members: Members, tag: Str? = none) fails Mismatch {
  claim succeeds == record_accepts(self, members.remaining(), tag)

  var seen = Set<Str>()
  spec all = members.remaining()
  for member in members {
    spec done = all.size - _rest.remaining().size

    invariant 0 <= done and _rest.remaining() == all[done..]
    invariant every at in 0..done {
      all[at].name == tag or (seen.has(all[at].name) and is_known(self, all[at]))
    }

    invariant every name in seen {
      name != tag and any each in all { each.name == name }
    }

    if member.name == tag { continue }
    field = @field(member.name) else fail at_key(member.name, :unknown_field)
    field.schema.check_member(member)
    seen.add(member.name)
  }

  @check_required(seen)
}

// Checks a dictionary that has these fixed fields, and `values` under any other key.
fn Record.check_as_fixed(self, members: Members, values: Schema) fails Mismatch {
  claim succeeds == dictionary_accepts(self, values, members.remaining())

  var seen = Set<Str>()
  spec all = members.remaining()
  for member in members {
    spec done = all.size - _rest.remaining().size

    invariant 0 <= done and _rest.remaining() == all[done..]
    invariant every at in 0..done {
      is_entry(self, values, all[at])
        and (seen.has(all[at].name) or not has_field(self, all[at].name))
    }

    invariant every name in seen {
      any each in all { each.name == name }
    }

    if @field(member.name) is some(field) {
      field.schema.check_member(member)
      seen.add(member.name)
    } else {
      values.check_member(member)
    }
  }

  @check_required(seen)
}

fn Record.check_required(self, seen: Set<Str>) fails Mismatch {
  if @fields.first_where(field => field.is_required() and not seen.has(field.name)) is some(field) {
    fail at_key(field.name, :missing_field)
  }
}

fn at_key(name: Str, take problem: Problem) -> Mismatch {
  Mismatch { path: paths.key_step(name), problem }
}

// A path is put together as the failure passes up, so a valid document pays nothing for it.
fn Mismatch.under(self, step: Str) -> Mismatch { Mismatch { ..self, path: "{step}{@path}" } }
