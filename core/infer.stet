// Turns the counts at each position into a schema.

part proofs/infer

import ./counts { Kind }
import ./keys { KeyReason, count_keys, judge_keys }
import ./proofs/counting {
  count_in_objects, counting_holders, counting_items, counting_kinds, counting_objects,
  keys_stay_unique, kinds_add_up,
}
import ./queries { Keys, ObjectQuery, Query, Tagged, count_in_all, has_tag, is_kept }
import ./rulings { Decision, Place, Rulings }
import ./schema { KeyEvidence, Object, Record, Schema, Union, Variant }
import ./settings { Limits, Thresholds }
import ./tags { TagEvidence, judge_tags, overrule }
import ./tally { Breakdown, Group, Groups, Objects, Pool, Tally, answer_with, share }
import ./truth {
  describes, fixed_fields_describe, items_in, layout_describes, members_in, names_in, objects_in,
  record_describes, union_describes,
}
import ./values { Seen, Value, have_unique_keys, lookup }

// True if a schema describes any values that a Tally summarizes.
pub spec fn is_schema_of(schema: Schema, tally: Tally) -> Bool {
  every seen: Seen {
    if tally.summarizes(seen.values) { describes(schema, seen.values) }
  }
}

pub data Inference { limits: Limits, thresholds: Thresholds, rulings: Rulings }

// allow(may-not-terminate): each call is a level further down the samples, whose depth is limited.
pub fn Inference.schema(edit self, take tally: Tally, take place: Place) -> Schema {
  claim result.counts == old tally.counts
  claim is_schema_of(result, old tally) by { schema_is_true(result, old tally) }

  Tally { counts, numbers, lists, objects, .. } = take tally
  var schema = Schema { counts, range: numbers?.range() }
  if take lists is some(boxed) {
    schema.items = Box.of(@schema(take boxed.value.items, @rulings.below(place, :items)))
  }

  if take objects is some(boxed) { schema.object = Box.of(@object(take boxed.value, place)) }

  schema
}

fn Inference.object(edit self, take objects: Objects, take place: Place) -> Object {
  claim is_layout_of(result, old objects.breakdown)

  Objects { lengths, breakdown } = take objects
  decision = @rulings.decide(edit place, breakdown, @limits)
  match take breakdown {
    :pooled(Pool { named, others, .. }) => {
      keys = KeyEvidence { reason: ruled_reason(decision) else :too_many_keys, counts: none }
      names = decision?.fixed_names() else Set()
      proof pool_is_true(named, others, names, old objects.breakdown)
      (fixed, values) = @dictionary(named, others, names, place)
      Object { layout: :dictionary(values), fixed, keys, tags: [] }
    }
    :by_key(groups) => {
      // A tag is looked for first, since the keys of many variants together look like a
      // dictionary's.
      var tags = judge_tags(groups, @limits, @thresholds)
      if decision is some(ruled) { overrule(edit tags, ruled.tag()) }
      if tags.first_where(tag => tag.verdict.is_the_tag()) is some(tag) {
        return Object { layout: :union(@union(tag.name, groups, place)), keys: none, tags }
      }

      @untagged(lengths.filled, groups, tags, decision, place)
    }
  }
}

fn ruled_reason(decision: Decision?) -> KeyReason? {
  match try decision {
    :records => :ruled_records
    :tagged_by(_) => none
    :dictionaries(_) => :ruled_dictionaries
  }
}

fn Inference.untagged(
  edit self,
  filled: Size,
  take groups: Groups,
  take tags: List<TagEvidence>,
  decision: Decision?,
  place: Place,
) -> Object {
  spec breakdown = Breakdown.by_key(old groups)
  claim is_layout_of(result, breakdown)

  group = groups.into_one(@limits)
  spec whole = group
  counts =
    count_keys(filled, group.fields.map((name, field) => (name[..], field.counts)), @thresholds)
  keys = KeyEvidence { reason: ruled_reason(decision) else judge_keys(counts, @thresholds), counts }
  if keys.reason.is_dictionary {
    names = decision?.fixed_names() else Set()
    proof pool_is_true(group, Tally {}, names, breakdown)
    (fixed, values) = @dictionary(group, Tally {}, names, place)
    Object { layout: :dictionary(values), fixed, keys, tags }
  } else {
    record = @record(group, place)
    proof record_is_true(record, whole, breakdown)
    Object { layout: :record(record), keys, tags }
  }
}

// Returns the fixed fields, and the schema of the other keys' values. `pooled` has those whose keys
// have been forgotten.
fn Inference.dictionary(
  edit self,
  take group: Group,
  take pooled: Tally,
  fixed_names: Set<Text>,
  place: Place,
) -> (Record?, Schema) {
  claim every seen: Seen {
    if is_pool_of(old group, old pooled, fixed_names, objects_in(seen.values, none)) {
      is_dictionary_of(result.0, result.1, objects_in(seen.values, none))
    }
  }

  (kept, others) = group.pool_all_but(fixed_names, @limits)
  pooled.merge(others, @limits)
  spec fields = kept
  spec rest = pooled
  prove every query: ObjectQuery {
    if is_about(query, fixed_names) {
      is_kept(answer_with(fields, rest, query), answer_with(old group, old pooled, query))
    }
  }

  values = @schema(pooled, @rulings.below(place, :values))
  fixed = if kept.fields.is_empty() { none } else { some(@record(kept, place)) }
  proof dictionary_is_true(fixed, values, fields, rest, fixed_names)
  (fixed, values)
}

fn Inference.union(edit self, tag: Str, take groups: Groups, place: Place) -> Union {
  claim every seen: Seen {
    if Breakdown.by_key(old groups).summarizes(seen.values) { union_describes(result, seen.values) }
  }

  by_value = groups.into_variants(tag, @limits)
  spec all = by_value
  var variants = List<Variant>()
  for at, (value, group) in take by_value {
    invariant variants.size == at and every index, variant in variants {
      variant.value == all[index].0 and is_record_of(variant.record, all[index].1)
    }

    record = @record(group, @rulings.below(place, :variant(value)))
    variants.push(Variant { value, record })
  }

  union = Union { tag, variants }
  proof union_is_true(union, all, old groups)
  union
}

fn Inference.record(edit self, take group: Group, place: Place) -> Record {
  claim is_record_of(result, old group)

  Group { count, fields, .. } = take group
  var schemas = List<(Text, Schema)>()
  for at, (name, tally) in fields.into_list() {
    invariant schemas.size == at and every index, pair in schemas {
      pair.0 == (old group.fields).key_at(index)
        and is_schema_of(pair.1, (old group.fields).value_at(index))
    }

    schema = @schema(tally, @rulings.below(place, :field(name)))
    schemas.push((name, schema))
  }

  Record.new(count, schemas)
}
