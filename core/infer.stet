// Turns the counts at each position into a schema.

import ./keys { count_keys, judge_keys }
import ./schema { KeyEvidence, Object, Record, Schema, Union, Variant }
import ./settings { Limits, Thresholds }
import ./tags { TagEvidence, judge_tags }
import ./tally { Group, Groups, Objects, Tally }

pub data Inference { limits: Limits, thresholds: Thresholds }

// allow(may-not-terminate): each call is a level further down the samples, whose depth is limited.
pub fn Inference.schema(self, take tally: Tally) -> Schema {
  claim result.counts == old tally.counts

  Tally { counts, lists, objects } = take tally
  var schema = Schema { counts }
  if take lists is some(boxed) { schema.items = Box.of(@schema(take boxed.value.items)) }
  if take objects is some(boxed) { schema.object = Box.of(@object(take boxed.value)) }

  schema
}

fn Inference.object(self, take objects: Objects) -> Object {
  Objects { filled, members } = take objects
  match take members {
    :pooled(values) => {
      keys = KeyEvidence { reason: :too_many_keys, counts: none }
      Object { layout: :dictionary(@schema(values)), keys, tags: [] }
    }
    :by_key(groups) => {
      // A tag is looked for first, since the keys of many variants together look like a
      // dictionary's.
      tags = judge_tags(groups, @limits, @thresholds)
      if tags.first_where(tag => tag.verdict == :chosen) is some(tag) {
        return Object { layout: :union(@union(tag.name, groups)), keys: none, tags }
      }

      @untagged(filled, groups.into_one(@limits), tags)
    }
  }
}

fn Inference.untagged(
  self,
  filled: Size,
  take group: Group,
  take tags: List<TagEvidence>,
) -> Object {
  counts =
    count_keys(filled, group.fields.map((name, field) => (name[..], field.counts)), @thresholds)
  keys = KeyEvidence { reason: judge_keys(counts, @thresholds), counts }
  if keys.reason.is_dictionary {
    Object { layout: :dictionary(@schema(group.into_values(@limits))), keys, tags }
  } else {
    Object { layout: :record(@record(group)), keys, tags }
  }
}

fn Inference.union(self, tag: Str, take groups: Groups) -> Union {
  var variants = List<Variant>()
  for (value, group) in groups.into_variants(tag, @limits) {
    variants.push(Variant { value, record: @record(group) })
  }

  Union { tag, variants }
}

fn Inference.record(self, take group: Group) -> Record {
  Group { count, fields } = take group
  var schemas = List<(Text, Schema)>()
  for (name, tally) in fields.into_list() { schemas.push((name, @schema(tally))) }
  Record.new(count, schemas)
}
