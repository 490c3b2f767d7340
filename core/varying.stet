// Picks out the fields that a tag could predict something about. Wide rows have hundreds of
// candidates and a group for each row, so this is done once for all the candidates, and each then
// reads only the fields that vary.

import ./columns { Column, GroupedColumn }
import ./counts { JsonType }
import ./keys { looks_like_data }
import ./owners { Owners }
import ./settings { Limits, Thresholds }
import ./sides { Side }
import ./tally { Groups }

// Deeper values are left to the search, or deep samples would be read again for each of their
// levels.
const levels_checked = 4

// Returns the fields that are missing from some objects, or whose values differ in shape. A group
// is known by its position in `by_label`.
pub fn varying_fields(
  groups: Groups,
  limits: Limits,
  thresholds: Thresholds,
) -> Map<Str, GroupedColumn> {
  from groups

  var objects = 0, columns = Map<Str, Column>()
  for _, group in groups.by_label {
    objects += group.count
    for name, field in group.fields { columns.get_or_insert(name, Column.new()).add(field) }
  }

  var varying = Map<Str, GroupedColumn>()
  for name, column in take columns {
    all = column.total()
    side = Side { column, owners: Owners.of_one_each(all) }
    if all.count < objects or not has_one_shape(side, levels_checked, limits, thresholds) {
      varying[name] = GroupedColumn.new()
    }
  }

  if varying.is_empty() { return varying }
  for at in 0..groups.by_label.size {
    for name, field in groups.by_label.value_at(at).fields {
      if edit varying.get(name) is some(each) { each.add(at, field) }
    }
  }

  varying
}

// True if the search in features.stet would find no feature in these values, however they're split.
// False is always safe, and only takes longer.
// allow(may-not-terminate): each call has one level fewer left.
fn has_one_shape(side: Side, levels: Size, limits: Limits, thresholds: Thresholds) -> Bool {
  if levels == 0 { return false }

  counts = side.column.counts
  if JsonType.all.count(type => counts.has(type)) > 1 { return false }
  if side.items() is some(items) { return has_one_shape(items, levels - 1, limits, thresholds) }

  objects = side.objects(limits, thresholds) else return true
  fields = objects.entries.by_key
  if not objects.has_records() { return false }
  if fields.any((_, column) => column.counts.total() < counts.objects) { return false }

  // If keys look like data, a side that has just one of these objects may take it for a dictionary.
  // The values of different keys are then compared, though every object is the same.
  if fields.any((key, _) => looks_like_data(key)) { return false }

  fields.all((key, _) => {
    field = objects.field(key) else panic("it's one of the fields")
    has_one_shape(field, levels - 1, limits, thresholds)
  })
}
