// Turns the counts at each position into a schema.

import ./keys { count_keys, judge_keys }
import ./schema { Field, KeyEvidence, Object, Record, Schema }
import ./settings { Limits, Thresholds }
import ./tally { Group, Objects, Tally }

pub data Inference { limits: Limits, thresholds: Thresholds }

pub fn Inference.schema(self, take tally: Tally) -> Schema {
  Tally { counts, lists, objects } = take tally
  var schema = Schema { counts }
  if take lists is some(boxed) { schema.items = Box.of(@schema(take boxed.value.items)) }
  if take objects is some(boxed) { schema.object = Box.of(@object(take boxed.value)) }

  schema
}

fn Inference.object(self, take objects: Objects) -> Object {
  Objects { filled, members } = take objects
  match take members {
    :pooled(values) => {
      keys = KeyEvidence { reason: :too_many_keys, counts: none }
      Object { layout: :dictionary(@schema(values)), keys }
    }
    :by_key(groups) => {
      group = groups.into_one(@limits)
      by_key = Map.of_pairs(group.fields.map((name, field) => (copy name, field.counts)))
      counts = count_keys(filled, by_key, @thresholds)
      keys = KeyEvidence { reason: judge_keys(counts, @thresholds), counts }
      if not keys.reason.is_dictionary { return Object { layout: :record(@record(group)), keys } }

      Object { layout: :dictionary(@schema(group.into_values(@limits))), keys }
    }
  }
}

fn Inference.record(self, take group: Group) -> Record {
  Group { count, fields: tallies } = take group
  var fields = List<Field>()
  for (name, tally) in tallies.into_list() {
    fields.push(Field { name, absent: count - tally.counts.total(), schema: @schema(tally) })
  }

  fields.sort_by(field => field.name[..])
  Record { count, fields }
}
