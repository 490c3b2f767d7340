// Two schemas that are true of the same values can differ only in their decisions.

import ../queries { Tagged }
import ../schema { Object, Record, Schema }
import ../truth {
  describes, items_in, layout_describes, members_in, names_in, objects_in, record_describes,
}
import ../values { Value }

// True if two schemas have the same counts, fields and absences, all the way down to any position
// where they made different decisions.
pub spec fn agree(a: Schema, b: Schema) -> Bool {
  a.counts == b.counts
    and (if a.items is some(ours) and b.items is some(theirs) {
      agree(ours.value, theirs.value)
    } else {
      true
    })
    and (if a.object is some(ours) and b.object is some(theirs) {
      layouts_agree(ours.value, theirs.value)
    } else {
      true
    })
}

pub spec fn layouts_agree(a: Object, b: Object) -> Bool {
  match a.layout {
    :record(ours) => if b.layout is :record(theirs) { records_agree(ours, theirs) } else { true }
    :dictionary(ours) => {
      :dictionary(theirs) = b.layout else return true
      if names_in(a.fixed) != names_in(b.fixed) { return true }
      agree(ours, theirs)
        and if a.fixed is some(one) and b.fixed is some(other) {
          records_agree(one, other)
        } else {
          true
        }
    }
    :union(ours) => {
      :union(theirs) = b.layout else return true
      ours.tag != theirs.tag or every one in ours.variants {
        every other in theirs.variants {
          one.value != other.value or records_agree(one.record, other.record)
        }
      }
    }
  }
}

pub spec fn records_agree(a: Record, b: Record) -> Bool {
  a.count == b.count and every one in a.fields {
    (one.absent == a.count or any other in b.fields { other.name == one.name })
      and every other in b.fields {
        one.name != other.name or (one.absent == other.absent and agree(one.schema, other.schema))
      }
  }
}

pub proof fn true_schemas_agree(a: Schema, b: Schema, values: [Value]) {
  require describes(a, values), describes(b, values)
  claim agree(a, b)

  if a.items is some(ours) and b.items is some(theirs) {
    true_schemas_agree(ours.value, theirs.value, items_in(values))
  }

  if a.object is some(ours) and b.object is some(theirs) {
    true_layouts_agree(ours.value, theirs.value, values)
  }
}

proof fn true_layouts_agree(a: Object, b: Object, values: [Value]) {
  require layout_describes(a, values), layout_describes(b, values)
  claim layouts_agree(a, b)

  objects = objects_in(values, none)
  if a.layout is :record(ours) and b.layout is :record(theirs) {
    true_records_agree(ours, theirs, objects, none)
  }

  if a.layout is :dictionary(ours)
      and b.layout is :dictionary(theirs)
      and names_in(a.fixed) == names_in(b.fixed) {
    true_schemas_agree(ours, theirs, members_in(objects, :all_but(names_in(a.fixed))))
  }

  // Variants with the same tag and value are records of the same objects.
  if a.layout is :union(ours) and b.layout is :union(theirs) and ours.tag == theirs.tag {
    prove every one in ours.variants {
      every other in theirs.variants {
        one.value != other.value or records_agree(one.record, other.record)
      }
    } by {
      if one.value == other.value {
        tagged = objects_in(values, Tagged { name: ours.tag, value: one.value })
        true_records_agree(one.record, other.record, tagged, ours.tag)
      }
    }
  }
}

proof fn true_records_agree(a: Record, b: Record, objects: [Value], tag: Text?) {
  require record_describes(a, objects, tag), record_describes(b, objects, tag)
  claim records_agree(a, b)

  prove every one in a.fields {
    every other in b.fields { one.name != other.name or agree(one.schema, other.schema) }
  } by {
    if one.name == other.name {
      true_schemas_agree(one.schema, other.schema, members_in(objects, :one(one.name)))
    }
  }
}
