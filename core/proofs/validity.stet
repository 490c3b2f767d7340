// A schema that's true of some values accepts each of them.

import ../queries { Keys, Tagged, values_at }
import ../schema { Record, Schema }
import ../truth {
  describes, fixed_fields_describe, items_in, members_in, names_in, objects_in, record_describes,
}
import ../validity { accepts, dictionary_accepts, record_accepts }
import ../values { Member, Value, lookup }

pub proof fn each_is_accepted(schema: Schema, values: [Value], value: Value) {
  require describes(schema, values), values.has(value)
  claim accepts(schema, value)

  prove schema.counts.count(value.kind()) > 0

  if value is :list(items) {
    prove every item in items { schema.items is some(inner) and accepts(inner.value, item) } by {
      prove items_in(values).has(item)
      if schema.items is some(inner) { each_is_accepted(inner.value, items_in(values), item) }
    }
  }

  if value is :object(members) {
    objects = objects_in(values, none)
    prove objects.has(value)
    if schema.object is some(object) {
      if object.layout is :record(record) { object_is_accepted(record, objects, members, none) }
      if object.layout is :dictionary(inner) {
        others = Keys.all_but(names_in(object.fixed))
        prove every member in members {
          not others.picks(member.name) or accepts(inner, member.value)
        } by {
          if others.picks(member.name) {
            member_is_among(objects, members, member, others)
            each_is_accepted(inner, members_in(objects, others), member.value)
          }
        }

        if object.fixed is some(fixed) { entries_are_accepted(fixed, inner, objects, members) }
      }

      if object.layout is :union(union) {
        prove every variant in union.variants {
          lookup(members, union.tag) != :text(variant.value)
            or record_accepts(variant.record, members, union.tag)
        } by {
          if lookup(members, union.tag) == :text(variant.value) {
            object_is_accepted(
              variant.record,
              objects_in(values, Tagged { name: union.tag, value: variant.value }),
              members,
              union.tag,
            )
          }
        }
      }
    }
  }
}

proof fn object_is_accepted(record: Record, objects: [Value], members: [Member], tag: Text?) {
  require record_describes(record, objects, tag), objects.has(:object(members))
  claim record_accepts(record, members, tag)

  prove every member in members {
    every field in record.fields {
      field.name != member.name or accepts(field.schema, member.value)
    }
  } by {
    if field.name == member.name {
      member_is_among(objects, members, member, :one(field.name))
      each_is_accepted(field.schema, members_in(objects, :one(field.name)), member.value)
    }
  }
}

proof fn entries_are_accepted(fixed: Record, inner: Schema, objects: [Value], members: [Member]) {
  require fixed_fields_describe(fixed, objects), objects.has(:object(members))
  require every member in members {
    names_in(fixed).has(member.name) or accepts(inner, member.value)
  }

  claim dictionary_accepts(fixed, inner, members)

  prove every member in members {
    every field in fixed.fields {
      field.name != member.name or accepts(field.schema, member.value)
    }
  } by {
    if field.name == member.name {
      member_is_among(objects, members, member, :one(field.name))
      each_is_accepted(field.schema, members_in(objects, :one(field.name)), member.value)
    }
  }
}

proof fn member_is_among(objects: [Value], members: [Member], member: Member, keys: Keys) {
  require objects.has(:object(members)), members.has(member), keys.picks(member.name)
  claim members_in(objects, keys).has(member.value)

  prove values_at(members, keys).has(member.value)
}
