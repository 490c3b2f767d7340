// Turns the counts at each position into a schema.

import ./schema { Field, Object, Record, Schema }
import ./tally { Tally }

pub fn infer(take tally: Tally) -> Schema {
  Tally { counts, items, fields } = take tally
  var schema = Schema { counts }
  if take items is some(boxed) { schema.items = Box.of(infer(take boxed.value)) }
  if counts.objects > 0 {
    schema.object = Box.of(Object { layout: :record(infer_record(counts.objects, fields)) })
  }

  schema
}

fn infer_record(count: Size, take tallies: Map<Text, Tally>) -> Record {
  var fields = List<Field>()
  for (name, tally) in tallies.into_list() {
    fields.push(Field { name, absent: count - tally.counts.total(), schema: infer(tally) })
  }

  fields.sort_by(field => field.name[..])
  Record { count, fields }
}
