// Lemmas about the true counts in some values, which mention no summary and no schema.

import ../counts { Kind }
import ../queries { Keys, ObjectQuery, Query, Tagged, count_in_all, has_tag, values_at }
import ../truth { items_in, members_in, objects_in }
import ../values { Member, Value, are_distinct, have_unique_keys, lookup }

pub spec fn count_in_objects(objects: [Value], query: ObjectQuery) -> Int {
  if query is :in_members(keys, inner) {
    count_in_all(members_in(objects, keys), inner)
  } else {
    objects.size
  }
}

pub proof fn counting_joined(first: [Value], second: [Value], query: Query) {
  claim count_in_all(first + second, query)
    == count_in_all(first, query) + count_in_all(second, query)
}

pub proof fn counting_kinds(values: [Value], kind: Kind) {
  claim count_in_all(values, :kind(kind)) == values.count(value => value.kind() == kind)
}

pub proof fn counting_items(values: [Value], query: Query) {
  claim count_in_all(values, :in_items(query)) == count_in_all(items_in(values), query)
  decreases values.size

  if values.last() is some(last) {
    rest = values[..values.size - 1]
    counting_items(rest, query)
  }
}

pub proof fn counting_objects(values: [Value], only: Tagged?, query: ObjectQuery) {
  claim count_in_all(values, :in_object(only, query))
    == count_in_objects(objects_in(values, only), query)
  decreases values.size

  if values.last() is some(last) {
    rest = values[..values.size - 1]
    earlier = objects_in(rest, only)
    counting_objects(rest, only, query)
    if last is :object(members) and has_tag(members, only) {
      prove objects_in(values, only) == earlier + [last]
    }
  }
}

// Every value is of one kind.
pub proof fn kinds_add_up(values: [Value]) {
  claim values.size
    == count_in_all(values, :kind(:null))
      + count_in_all(values, :kind(:boolean))
      + count_in_all(values, :kind(:integer))
      + count_in_all(values, :kind(:float))
      + count_in_all(values, :kind(:text))
      + count_in_all(values, :kind(:list))
      + count_in_all(values, :kind(:object))
  decreases values.size

  if values.size > 0 { kinds_add_up(values[..values.size - 1]) }
}

pub proof fn keys_stay_unique(values: [Value], only: Tagged?, keys: Keys) {
  require have_unique_keys(values)
  claim have_unique_keys(items_in(values))
  claim have_unique_keys(objects_in(values, only))
  claim have_unique_keys(members_in(values, keys))
}

// An object has one value for a key, or none.
pub proof fn one_value_at(members: [Member], name: Text) {
  require are_distinct(members)
  claim values_at(members, :one(name))
    == if lookup(members, name) is some(value) { [value] } else { [] }
  decreases members.size

  if members.size > 0 { one_value_at(members[..members.size - 1], name) }
}

pub proof fn counting_holders(objects: [Value], name: Text) {
  require have_unique_keys(objects)
  claim members_in(objects, :one(name)).size
    == objects.size - objects.count(object => not object.has_key(name))
  claim count_in_all(members_in(objects, :one(name)), :kind(:text))
    == objects.count(object => lookup(object.members(), name) is some(:text(_)))
  decreases objects.size

  if objects.last() is some(last) {
    rest = objects[..objects.size - 1]
    counting_holders(rest, name)
    one_value_at(last.members(), name)
    counting_joined(
      members_in(rest, :one(name)),
      values_at(last.members(), :one(name)),
      :kind(:text),
    )
  }
}

pub proof fn counting_nulls(objects: [Value], name: Text) {
  claim (members_in(objects, :one(name)).count(value => value.kind() == :null) > 0)
    == objects.any(object => object.has_null_in(name))
  decreases objects.size

  if objects.last() is some(last) {
    rest = objects[..objects.size - 1]
    counting_nulls(rest, name)
    prove (values_at(last.members(), :one(name)).count(value => value.kind() == :null) > 0)
      == last.has_null_in(name)
  }
}
