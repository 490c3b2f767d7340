// What it means for a value to be valid under a schema. `check` is proved to decide exactly this.

import ./schema { Record, Schema, Union }
import ./values { Member, Value, lookup }

pub spec fn accepts(schema: Schema, value: Value) -> Bool {
  counts = schema.counts
  was_seen = counts.count(value.kind()) > 0 or (value is :integer and counts.floats > 0)
  was_seen and match value {
    :list(items) => every item in items {
      schema.items is some(inner) and accepts(inner.value, item)
    }
    :object(members) => schema.object is some(object) and match object.layout {
      :record(record) => record_accepts(record, members, none)
      :dictionary(inner) => if object.fixed is some(fixed) {
        dictionary_accepts(fixed, inner, members)
      } else {
        every member in members { accepts(inner, member.value) }
      }
      :union(union) => union_accepts(union, members)
    }
    else => true
  }
}

pub spec fn union_accepts(union: Union, members: [Member]) -> Bool {
  any variant in union.variants {
    lookup(members, union.tag) == :text(variant.value)
      and record_accepts(variant.record, members, union.tag)
  }
}

// Every member but the tag is one of the fields, and every required field is such a member.
pub spec fn record_accepts(record: Record, members: [Member], tag: Text?) -> Bool {
  (every member in members { member.name == tag or is_known(record, member) })
    and every field in record.fields {
      field.absent > 0
        or (field.name != tag and any member in members { member.name == field.name })
    }
}

pub spec fn is_known(record: Record, member: Member) -> Bool {
  any field in record.fields {
    field.name == member.name and accepts(field.schema, member.value)
  }
}

// Fixed fields are checked and required as a record's are, and any other key has one of `values`.
pub spec fn dictionary_accepts(fixed: Record, values: Schema, members: [Member]) -> Bool {
  (every member in members { is_entry(fixed, values, member) }) and every field in fixed.fields {
    field.absent > 0 or any member in members { member.name == field.name }
  }
}

pub spec fn is_entry(fixed: Record, values: Schema, member: Member) -> Bool {
  if has_field(fixed, member.name) {
    is_known(fixed, member)
  } else {
    accepts(values, member.value)
  }
}

pub spec fn has_field(record: Record, name: Text) -> Bool {
  any field in record.fields { field.name == name }
}
