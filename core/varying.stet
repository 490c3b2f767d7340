// Picks out the fields that a tag could predict something about. Wide rows have hundreds of
// candidates and a group for each row, so this is done once for all the candidates, and each then
// reads a short list for each field that varies.

import ./columns { Column }
import ./counts { JsonType, Kind }
import ./keys { looks_like_data }
import ./owners { Owners }
import ./settings { Limits, Thresholds }
import ./sides { Side }
import ./tally { Groups, Tally }
import ./weights { Amount, Weight }

// Deeper values are left to the search, or deep samples would be read again for each of their
// levels.
const levels_checked = 4

// What each group has of one field. A group is known by its position in `by_label`.
pub type Varying {
  by_kind: List<List<Cell>> = List.filled(Kind.all.size, []),
  nested: List<(Size, read Tally)> = [],
}

data Cell { group: Size, count: Size, weight: Weight }

// Returns the fields that are missing from some objects, or whose values differ in shape.
pub fn varying_fields(groups: Groups, limits: Limits, thresholds: Thresholds) -> Map<Str, Varying> {
  from groups

  var objects = 0, columns = Map<Str, Column>()
  for _, group in groups.by_label {
    objects += group.count
    for name, field in group.fields { columns.get_or_insert(name, Column {}).add(field) }
  }

  var varying = Map<Str, Varying>()
  for name, column in take columns {
    all = column.total()
    side = Side { column, owners: Owners.of_one_each(all) }
    if all.count < objects or not has_one_shape(side, levels_checked, limits, thresholds) {
      varying[name] = Varying {}
    }
  }

  if varying.is_empty() { return varying }
  for at in 0..groups.by_label.size {
    for name, field in groups.by_label.value_at(at).fields {
      if edit varying.get(name) is some(each) { each.add(at, field) }
    }
  }

  varying
}

// True if the values are seen to have no feature, however they're split. Keys that look like data
// could make one side's objects dictionaries, so those don't count as one shape.
// allow(may-not-terminate): each call has one level fewer left.
fn has_one_shape(side: Side, levels: Size, limits: Limits, thresholds: Thresholds) -> Bool {
  if levels == 0 { return false }

  counts = side.column.counts
  if JsonType.all.count(type => counts.has(type)) > 1 { return false }
  if side.items() is some(items) { return has_one_shape(items, levels - 1, limits, thresholds) }

  objects = side.objects(limits, thresholds) else return true
  objects.has_records()
    and objects.entries.by_key.all((key, column) => {
      column.counts.total() == counts.objects and not looks_like_data(key)
    })
    and objects.entries.by_key.all((key, _) => {
      field = objects.field(key) else panic("it's one of the fields")
      has_one_shape(field, levels - 1, limits, thresholds)
    })
}

fn Varying.add(edit self, group: Size, tally: read Tally) {
  from tally

  for kind in Kind.all {
    count = tally.counts.count(kind)
    if count > 0 {
      @by_kind[Int(kind)].push(Cell { group, count, weight: tally.weights.of(kind) })
    }
  }

  if tally.is_nested() { @nested.push((group, tally)) }
}

// Returns a column for each of a candidate's `values`, given the value that each group has.
pub fn Varying.split(self, value_of_group: [Int], values: Size) -> List<Column> {
  var columns = List.filled(values, Column {})
  for kind in Kind.all {
    for cell in @by_kind[Int(kind)] {
      amount = Amount { count: cell.count, weight: cell.weight }
      columns[value_of_group[cell.group]].add_amount(kind, amount)
    }
  }

  for (group, tally) in @nested { columns[value_of_group[group]].nested.push(tally) }
  columns
}
