// Turns the counts at each position into a schema.

import ./keys { count_keys, judge_keys }
import ./schema { Field, KeyEvidence, Object, Record, Schema }
import ./settings { Thresholds }
import ./tally { Tally }

pub fn infer(take tally: Tally, thresholds: Thresholds) -> Schema {
  Tally { counts, items, filled_objects, fields } = take tally
  var schema = Schema { counts }
  if take items is some(boxed) { schema.items = Box.of(infer(take boxed.value, thresholds)) }
  if counts.objects > 0 {
    schema.object = Box.of(infer_object(counts.objects, filled_objects, fields, thresholds))
  }

  schema
}

fn infer_object(
  count: Size,
  filled: Size,
  take fields: Map<Text, Tally>,
  thresholds: Thresholds,
) -> Object {
  by_key = Map.of_pairs(fields.map((name, field) => (copy name, field.counts)))
  counts = count_keys(filled, by_key, thresholds)
  keys = KeyEvidence { reason: judge_keys(counts, thresholds), counts }
  if not keys.reason.is_dictionary {
    return Object { layout: :record(infer_record(count, fields, thresholds)), keys }
  }

  var values = Tally {}
  for (_, field) in fields.into_list() { values.merge(field) }
  Object { layout: :dictionary(infer(values, thresholds)), keys }
}

fn infer_record(count: Size, take tallies: Map<Text, Tally>, thresholds: Thresholds) -> Record {
  var fields = List<Field>()
  for (name, tally) in tallies.into_list() {
    absent = count - tally.counts.total()
    fields.push(Field { name, absent, schema: infer(tally, thresholds) })
  }

  fields.sort_by(field => field.name[..])
  Record { count, fields }
}
