// Turns the counts at each position into a schema.

part proofs/infer

import ./counts { Kind }
import ./keys { count_keys, judge_keys }
import ./proofs/counting {
  count_in_objects, counting_holders, counting_items, counting_kinds, counting_objects,
  keys_stay_unique, kinds_add_up,
}
import ./queries { ObjectQuery, Query, Tagged, count_in_all, has_tag, is_kept }
import ./schema { KeyEvidence, Layout, Object, Record, Schema, Union, Variant }
import ./settings { Limits, Thresholds }
import ./tags { TagEvidence, judge_tags }
import ./tally { Group, Groups, Members, Objects, Pool, Tally, share }
import ./truth {
  describes, items_in, layout_describes, members_in, objects_in, record_describes, union_describes,
}
import ./values { Seen, Value, have_unique_keys, lookup }

// True if a schema describes any values that a Tally summarizes.
pub spec fn is_schema_of(schema: Schema, tally: Tally) -> Bool {
  every seen: Seen {
    if tally.summarizes(seen.values) { describes(schema, seen.values) }
  }
}

pub data Inference { limits: Limits, thresholds: Thresholds }

// allow(may-not-terminate): each call is a level further down the samples, whose depth is limited.
pub fn Inference.schema(self, take tally: Tally) -> Schema {
  claim result.counts == old tally.counts
  claim is_schema_of(result, old tally) by { schema_is_true(result, old tally) }

  Tally { counts, lists, objects, .. } = take tally
  var schema = Schema { counts }
  if take lists is some(boxed) { schema.items = Box.of(@schema(take boxed.value.items)) }
  if take objects is some(boxed) { schema.object = Box.of(@object(take boxed.value)) }

  schema
}

fn Inference.object(self, take objects: Objects) -> Object {
  claim is_layout_of(result.layout, old objects.members)

  Objects { lengths, members } = take objects
  match take members {
    :pooled(Pool { named, others, .. }) => {
      var values = others
      values.merge(named.pool_all_but(Set(), @limits).1, @limits)
      keys = KeyEvidence { reason: :too_many_keys, counts: none }
      spec pool = values
      schema = @schema(values)
      proof dictionary_is_true(schema, pool, old objects.members)
      Object { layout: :dictionary(schema), keys, tags: [] }
    }
    :by_key(groups) => {
      // A tag is looked for first, since the keys of many variants together look like a
      // dictionary's.
      tags = judge_tags(groups, @limits, @thresholds)
      if tags.first_where(tag => tag.verdict == :chosen) is some(tag) {
        return Object { layout: :union(@union(tag.name, groups)), keys: none, tags }
      }

      @untagged(lengths.filled, groups, tags)
    }
  }
}

fn Inference.untagged(
  self,
  filled: Size,
  take groups: Groups,
  take tags: List<TagEvidence>,
) -> Object {
  spec members = Members.by_key(old groups)
  claim is_layout_of(result.layout, members)

  group = groups.into_one(@limits)
  spec whole = group
  counts =
    count_keys(filled, group.fields.map((name, field) => (name[..], field.counts)), @thresholds)
  keys = KeyEvidence { reason: judge_keys(counts, @thresholds), counts }
  if keys.reason.is_dictionary {
    values = group.pool_all_but(Set(), @limits).1
    spec pool = values
    schema = @schema(values)
    proof dictionary_is_true(schema, pool, members)
    Object { layout: :dictionary(schema), keys, tags }
  } else {
    record = @record(group)
    proof record_is_true(record, whole, members)
    Object { layout: :record(record), keys, tags }
  }
}

fn Inference.union(self, tag: Str, take groups: Groups) -> Union {
  claim is_layout_of(:union(result), :by_key(old groups))

  by_value = groups.into_variants(tag, @limits)
  spec all = by_value
  var variants = List<Variant>()
  for at, (value, group) in take by_value {
    invariant variants.size == at and every place, variant in variants {
      variant.value == all[place].0 and is_record_of(variant.record, all[place].1)
    }

    variants.push(Variant { value, record: @record(group) })
  }

  union = Union { tag, variants }
  proof union_is_true(union, all, old groups)
  union
}

fn Inference.record(self, take group: Group) -> Record {
  claim is_record_of(result, old group)

  Group { count, fields, .. } = take group
  var schemas = List<(Text, Schema)>()
  for at, (name, tally) in fields.into_list() {
    invariant schemas.size == at and every place, pair in schemas {
      pair.0 == (old group.fields).key_at(place)
        and is_schema_of(pair.1, (old group.fields).value_at(place))
    }

    schemas.push((name, @schema(tally)))
  }

  Record.new(count, schemas)
}
