// What it means for a schema to be true of some values. `infer` is proved to return such a schema.

import ./counts { Kind }
import ./queries { Keys, Tagged, has_tag, values_at }
import ./schema { Object, Record, Schema, Union }
import ./values { Value }

// Every count in the schema, at any depth, is the count in these values, and nothing in them is
// left out.
pub spec fn describes(schema: Schema, values: [Value]) -> Bool {
  has_counts = every kind: Kind {
    schema.counts.count(kind) == values.count(value => value.kind() == kind)
  }

  has_items = if schema.items is some(inner) {
    describes(inner.value, items_in(values))
  } else {
    items_in(values).size == 0
  }

  has_objects = if schema.object is some(object) {
    layout_describes(object.value, values)
  } else {
    objects_in(values, none).size == 0
  }

  has_counts and has_items and has_objects
}

pub spec fn layout_describes(object: Object, values: [Value]) -> Bool {
  match object.layout {
    :record(record) => record_describes(record, objects_in(values, none), none)
    :dictionary(inner) => {
      objects = objects_in(values, none)
      describes(inner, members_in(objects, :all_but(names_in(object.fixed))))
        and if object.fixed is some(fixed) { fixed_fields_describe(fixed, objects) } else { true }
    }
    :union(union) => union_describes(union, values)
  }
}

// Each object is one of the variants, and each variant's record describes just its own objects.
pub spec fn union_describes(union: Union, values: [Value]) -> Bool {
  (every object in objects_in(values, none) {
    any variant in union.variants {
      has_tag(object.members(), Tagged { name: union.tag, value: variant.value })
    }
  })
    and every variant in union.variants {
      record_describes(
        variant.record,
        objects_in(values, Tagged { name: union.tag, value: variant.value }),
        union.tag,
      )
    }
}

// Every key but the tag is a field. A field is absent from just the objects that lack its key, so a
// null there is one of its values.
pub spec fn record_describes(record: Record, objects: [Value], tag: Text?) -> Bool {
  has_every_key = every object in objects {
    every member in object.members() {
      member.name == tag or any field in record.fields { field.name == member.name }
    }
  }

  record.count == objects.size and has_every_key and every field in record.fields {
    field.name != tag
      and field.absent == objects.count(object => not object.has_key(field.name))
      and describes(field.schema, members_in(objects, :one(field.name)))
  }
}

// Fixed fields are counted as a record's are, but the objects may have other keys too.
pub spec fn fixed_fields_describe(fixed: Record, objects: [Value]) -> Bool {
  fixed.count == objects.size and every field in fixed.fields {
    field.absent == objects.count(object => not object.has_key(field.name))
      and describes(field.schema, members_in(objects, :one(field.name)))
  }
}

pub spec fn names_in(fixed: Record?) -> List<Text> {
  if fixed is some(record) { record.fields.map(field => field.name) } else { [] }
}

// Returns the items of all the lists.
pub spec fn items_in(values: [Value]) -> List<Value> { values.flat_map(value => value.items()) }

// Returns the objects, or only those with this tag.
pub spec fn objects_in(values: [Value], only: Tagged?) -> List<Value> {
  values.filter(value => value is :object(members) and has_tag(members, only))
}

// Returns the objects' values for these keys.
pub spec fn members_in(objects: [Value], keys: Keys) -> List<Value> {
  objects.flat_map(object => values_at(object.members(), keys))
}
