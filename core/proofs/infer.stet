// The lemmas that show that a schema is true of any values that its Tally summarizes.

part of infer

spec fn is_layout_of(object: Object, breakdown: Breakdown) -> Bool {
  every seen: Seen {
    if breakdown.summarizes(seen.values) { layout_describes(object, seen.values) }
  }
}

// True if a record has a group's fields and no others, each with its schema.
spec fn is_record_of(record: Record, group: Group) -> Bool {
  record.count == group.count
    and (every name, _ in group.fields {
      any field in record.fields { field.name == name }
    })
    and every field in record.fields {
      group.fields.get(field.name) is some(tally) and is_schema_of(field.schema, tally)
    }
}

// True if a schema has a Tally's counts, and the schemas of its lists and its objects.
spec fn has_parts_of(schema: Schema, tally: Tally) -> Bool {
  has_items = if tally.lists is some(lists) {
    schema.items is some(items) and is_schema_of(items.value, lists.items)
  } else {
    schema.items is none
  }

  has_objects = if tally.objects is some(objects) {
    schema.object is some(object) and is_layout_of(object.value, objects.breakdown)
  } else {
    schema.object is none
  }

  schema.counts == tally.counts and has_items and has_objects
}

proof fn schema_is_true(schema: Schema, tally: Tally) {
  require has_parts_of(schema, tally)
  claim every seen: Seen {
    if tally.summarizes(seen.values) { describes(schema, seen.values) }
  } by {
    if tally.summarizes(seen.values) { parts_describe(schema, tally, seen.values) }
  }
}

proof fn parts_describe(schema: Schema, tally: Tally, values: [Value]) {
  require has_parts_of(schema, tally), tally.summarizes(values)
  claim describes(schema, values)

  prove every kind: Kind {
    schema.counts.count(kind) == values.count(value => value.kind() == kind)
  } by {
    counting_kinds(values, kind)
  }

  keys_stay_unique(values, none, :all_but([]))
  prove every query: Query {
    is_kept(tally.answer(:in_items(query)), count_in_all(items_in(values), query))
  } by {
    counting_items(values, query)
  }

  if tally.lists is some(lists) and schema.items is some(items) {
    prove every query: Query {
      is_kept(lists.items.answer(query), count_in_all(items_in(values), query))
    }
  } else {
    prove every kind: Kind { count_in_all(items_in(values), :kind(kind)) == 0 }

    kinds_add_up(items_in(values))
  }

  if tally.objects is some(objects) and schema.object is some(object) {
    prove every only: Tagged?, query: ObjectQuery {
      is_kept(
        objects.breakdown.answer(only, query),
        count_in_objects(objects_in(values, only), query),
      )
    } by {
      prove tally.answer(:in_object(only, query)) == objects.breakdown.answer(only, query)
    }
  } else {
    prove tally.answer(:in_object(none, :itself)) == 0
    counting_objects(values, none, :itself)
  }
}

// True if a query singles out no key but these.
spec fn is_about(query: ObjectQuery, names: Set<Text>) -> Bool {
  every name: Text { names.has(name) or not query.singles_out(name) }
}

// True if a group and its pooled values have the true counts of these objects, both for each of
// these keys and for all the others together.
spec fn is_pool_of(group: Group, pooled: Tally, names: Set<Text>, objects: [Value]) -> Bool {
  have_unique_keys(objects) and every query: ObjectQuery {
    if is_about(query, names) {
      is_kept(answer_with(group, pooled, query), count_in_objects(objects, query))
    }
  }
}

spec fn is_dictionary_of(fixed: Record?, inner: Schema, objects: [Value]) -> Bool {
  describes(inner, members_in(objects, :all_but(names_in(fixed))))
    and if fixed is some(record) { fixed_fields_describe(record, objects) } else { true }
}

// True if the fixed fields are a group's fields, and those are among these names.
spec fn are_fixed_from(fixed: Record?, group: Group, names: Set<Text>) -> Bool {
  (every name, _ in group.fields { names.has(name) })
    and if fixed is some(record) { is_record_of(record, group) } else { true }
}

proof fn dictionary_describes(
  fixed: Record?,
  inner: Schema,
  group: Group,
  pooled: Tally,
  names: Set<Text>,
  objects: [Value],
) {
  require are_fixed_from(fixed, group, names),
    is_schema_of(inner, pooled),
    is_pool_of(group, pooled, names, objects)
  require fixed is not none or group.fields.is_empty()
  claim is_dictionary_of(fixed, inner, objects)

  others = Keys.all_but(names_in(fixed))
  prove every name in names_in(fixed) { names.has(name) }
  prove every name, _ in group.fields { not others.picks(name) }
  keys_stay_unique(objects, none, others)
  prove every query: Query {
    is_kept(pooled.answer(query), count_in_all(members_in(objects, others), query))
  } by {
    prove group.answer(:in_members(others, query)) == 0
  }

  if fixed is some(record) {
    prove answer_with(group, pooled, :itself) == count_in_objects(objects, :itself)
    prove every at, field in record.fields {
      field.absent == objects.count(object => not object.has_key(field.name))
        and describes(field.schema, members_in(objects, :one(field.name)))
    } by {
      fixed_field_is_counted(group, pooled, names, objects, field.name)
      field_describes(record, group, objects, at)
    }
  }
}

// A fixed field's values were never pooled, so the group alone has their counts.
proof fn fixed_field_is_counted(
  group: Group,
  pooled: Tally,
  names: Set<Text>,
  objects: [Value],
  name: Text,
) {
  require is_pool_of(group, pooled, names, objects), names.has(name)
  claim every query: Query { is_counted(group, objects, :in_members(:one(name), query)) }
}

proof fn dictionary_is_true(
  fixed: Record?,
  inner: Schema,
  group: Group,
  pooled: Tally,
  names: Set<Text>,
) {
  require are_fixed_from(fixed, group, names), is_schema_of(inner, pooled)
  require fixed is not none or group.fields.is_empty()
  claim every seen: Seen {
    if is_pool_of(group, pooled, names, objects_in(seen.values, none)) {
      is_dictionary_of(fixed, inner, objects_in(seen.values, none))
    }
  } by {
    if is_pool_of(group, pooled, names, objects_in(seen.values, none)) {
      dictionary_describes(fixed, inner, group, pooled, names, objects_in(seen.values, none))
    }
  }
}

// A group and its pooled values have the true counts if they have kept those of a Breakdown.
proof fn pool_is_true(group: Group, pooled: Tally, names: Set<Text>, breakdown: Breakdown) {
  require every query: ObjectQuery {
    if is_about(query, names) {
      is_kept(answer_with(group, pooled, query), breakdown.answer(none, query))
    }
  }

  claim every seen: Seen {
    if breakdown.summarizes(seen.values) {
      is_pool_of(group, pooled, names, objects_in(seen.values, none))
    }
  }
}

spec fn is_counted(group: Group, objects: [Value], query: ObjectQuery) -> Bool {
  is_kept(group.answer(query), count_in_objects(objects, query))
}

// True if a group has the true counts of these objects, apart from their tag.
spec fn is_group_of(group: Group, objects: [Value], tag: Text?) -> Bool {
  have_unique_keys(objects)
    and (every name, _ in group.fields { name != tag })
    and every query: ObjectQuery {
      not query.avoids(tag) or is_kept(group.answer(query), count_in_objects(objects, query))
    }
}

proof fn field_describes(record: Record, group: Group, objects: [Value], at: Int) {
  require is_record_of(record, group), have_unique_keys(objects), 0 <= at < record.fields.size
  require record.count == objects.size

  spec field = record.fields[at]

  require every query: Query {
    is_counted(group, objects, :in_members(:one(field.name), query))
  }

  claim describes(field.schema, members_in(objects, :one(field.name)))
  claim field.absent == objects.count(object => not object.has_key(field.name))

  tally = group.fields[field.name]
  values = members_in(objects, :one(field.name))
  keys_stay_unique(objects, none, :one(field.name))
  prove every query: Query { is_kept(tally.answer(query), count_in_all(values, query)) }

  total_is_size(field.schema, values)
  counting_holders(objects, field.name)
}

proof fn total_is_size(schema: Schema, values: [Value]) {
  require describes(schema, values)
  claim schema.counts.total() == values.size
}

proof fn key_is_a_field(group: Group, objects: [Value], tag: Text?, name: Text) {
  require is_group_of(group, objects, tag),
    name != tag,
    any object in objects { object.has_key(name) }
  claim group.fields.has(name)

  kinds_add_up(members_in(objects, :one(name)))
  if not group.fields.has(name) {
    prove every kind: Kind {
      count_in_all(members_in(objects, :one(name)), :kind(kind)) == 0
    } by {
      prove group.answer(:in_members(:one(name), :kind(kind))) == 0
    }
  }
}

proof fn fields_describe(record: Record, group: Group, objects: [Value], tag: Text?) {
  require is_record_of(record, group), is_group_of(group, objects, tag)
  claim record_describes(record, objects, tag)

  prove group.answer(:itself) == count_in_objects(objects, :itself)
  prove every object in objects {
    every member in object.members() { member.name == tag or group.fields.has(member.name) }
  } by {
    if member.name != tag { key_is_a_field(group, objects, tag, member.name) }
  }

  prove every at, field in record.fields {
    field.name != tag
      and field.absent == objects.count(object => not object.has_key(field.name))
      and describes(field.schema, members_in(objects, :one(field.name)))
  } by {
    field_describes(record, group, objects, at)
  }
}

// True if a group holds all of some objects.
spec fn is_whole_of(group: Group, breakdown: Breakdown) -> Bool {
  every query: ObjectQuery { is_kept(group.answer(query), breakdown.answer(none, query)) }
}

proof fn record_is_true(record: Record, group: Group, breakdown: Breakdown) {
  require is_record_of(record, group), is_whole_of(group, breakdown)
  claim every seen: Seen {
    if breakdown.summarizes(seen.values) {
      record_describes(record, objects_in(seen.values, none), none)
    }
  } by {
    if breakdown.summarizes(seen.values) {
      fields_describe(record, group, objects_in(seen.values, none), none)
    }
  }
}

// Every object has a text in a candidate.
proof fn objects_have_tag(groups: Groups, tag: Text, values: [Value]) {
  require groups.candidates.has(tag), Breakdown.by_key(groups).summarizes(values)
  claim every object in objects_in(values, none) { lookup(object.members(), tag) is some(:text(_)) }

  objects = objects_in(values, none)
  texts = ObjectQuery.in_members(:one(tag), :kind(:text))
  prove every label, group in groups.by_label {
    share(groups.candidates, label, group, none, texts) == group.count
      and share(groups.candidates, label, group, none, :itself) == group.count
  }

  prove groups.answer(none, texts) is not none
    and groups.answer(none, texts) == groups.answer(none, :itself)
  prove Breakdown.by_key(groups).answer(none, texts) == count_in_objects(objects, texts)
  prove Breakdown.by_key(groups).answer(none, :itself) == count_in_objects(objects, :itself)
  counting_holders(objects, tag)
}

spec fn is_union_of(union: Union, variants: [(Text, Group)]) -> Bool {
  union.variants.size == variants.size and every at, variant in union.variants {
    variant.value == variants[at].0 and is_record_of(variant.record, variants[at].1)
  }
}

proof fn variant_describes(
  union: Union,
  variants: [(Text, Group)],
  groups: Groups,
  values: [Value],
  at: Int,
) {
  require is_union_of(union, variants),
    groups.splits_into(variants, union.tag),
    Breakdown.by_key(groups).summarizes(values)
  require 0 <= at < variants.size

  spec only = Tagged { name: union.tag, value: union.variants[at].value }
  claim record_describes(union.variants[at].record, objects_in(values, only), union.tag)

  fields_describe(union.variants[at].record, variants[at].1, objects_in(values, only), union.tag)
}

proof fn variants_describe(
  union: Union,
  variants: [(Text, Group)],
  groups: Groups,
  values: [Value],
) {
  require is_union_of(union, variants),
    groups.splits_into(variants, union.tag),
    groups.candidates.has(union.tag)
  require Breakdown.by_key(groups).summarizes(values)
  claim union_describes(union, values)

  objects_have_tag(groups, union.tag, values)
  prove every object in objects_in(values, none) {
    any variant in union.variants {
      has_tag(object.members(), Tagged { name: union.tag, value: variant.value })
    }
  } by {
    if lookup(object.members(), union.tag) is some(:text(value)) {
      only = Tagged { name: union.tag, value }
      prove is_kept(
        Breakdown.by_key(groups).answer(only, :itself),
        count_in_objects(objects_in(values, only), :itself),
      )
    }
  }

  prove every at, variant in union.variants {
    record_describes(
      variant.record,
      objects_in(values, Tagged { name: union.tag, value: variant.value }),
      union.tag,
    )
  } by {
    variant_describes(union, variants, groups, values, at)
  }
}

proof fn union_is_true(union: Union, variants: [(Text, Group)], groups: Groups) {
  require is_union_of(union, variants),
    groups.splits_into(variants, union.tag),
    groups.candidates.has(union.tag)
  claim every seen: Seen {
    if Breakdown.by_key(groups).summarizes(seen.values) { union_describes(union, seen.values) }
  } by {
    if Breakdown.by_key(groups).summarizes(seen.values) {
      variants_describe(union, variants, groups, seen.values)
    }
  }
}
