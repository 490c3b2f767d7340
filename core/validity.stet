// What it means for a value to be valid under a schema. `check` is proved to decide exactly this.

import ./schema { Record, Schema, Union }
import ./values { Member, Value, lookup }

pub spec fn accepts(schema: Schema, value: Value) -> Bool {
  counts = schema.counts
  was_seen = counts.count(value.kind()) > 0 or (value is :integer and counts.floats > 0)
  was_seen and match value {
    :list(items) => every item in items {
      schema.items is some(inner) and accepts(inner.value, item)
    }
    :object(members) => schema.object is some(object) and match object.layout {
      :record(record) => record_accepts(record, members, none)
      :dictionary(inner) => every member in members { accepts(inner, member.value) }
      :union(union) => union_accepts(union, members)
    }
    else => true
  }
}

pub spec fn union_accepts(union: Union, members: [Member]) -> Bool {
  any variant in union.variants {
    lookup(members, union.tag) == :text(variant.value)
      and record_accepts(variant.record, members, union.tag)
  }
}

// Every member but the tag is one of the fields, and every required field is such a member.
pub spec fn record_accepts(record: Record, members: [Member], tag: Text?) -> Bool {
  (every member in members { member.name == tag or is_known(record, member) })
    and every field in record.fields {
      field.absent > 0
        or (field.name != tag and any member in members { member.name == field.name })
    }
}

pub spec fn is_known(record: Record, member: Member) -> Bool {
  any field in record.fields {
    field.name == member.name and accepts(field.schema, member.value)
  }
}
