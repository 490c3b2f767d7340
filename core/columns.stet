// Reads what several groups have at one position as if it were one Tally. The groups' tallies are
// only borrowed, since merging them for each candidate for a tag would copy them all.

import ./counts { Counts, JsonType, Kind }
import ./settings { Limits }
import ./tally { Groups, Lengths, Pool, Tally }
import ./weights { Amount, Weights }

// The values at one position. `nested` has the tallies that have anything below it.
pub type Column {
  pub readonly counts: Counts = Counts {},
  weights: Weights = Weights.new(),
  nested: List<read Tally> = [],
}

pub fn Column.new() -> Column { Column {} }

pub fn Column.add(edit self, tally: read Tally) {
  from tally

  @counts.merge(tally.counts)
  @weights.merge(tally.weights)
  if tally.is_nested() { @nested.push(tally) }
}

fn Column.add_amount(edit self, kind: Kind, amount: Amount) {
  @counts.add(kind, amount.count)
  @weights.add(kind, amount.weight)
}

pub fn Column.merge(edit self, other: Column) {
  from other

  @counts.merge(other.counts)
  @weights.merge(other.weights)
  @nested.extend(other.nested)
}

pub fn Column.total(self) -> Amount { Amount { count: @counts.total(), weight: @weights.total() } }

pub fn Column.of(self, type: JsonType) -> Amount {
  var amount = Amount {}
  for kind in type.kinds {
    count = @counts.count(kind)
    if count > 0 {
      amount = amount.plus(Amount { count, weight: @weights.of(kind) })
    }
  }

  amount
}

// Returns the items of the lists among these values, and the lengths of those lists.
pub fn Column.items(self) -> (Column, Lengths) {
  var items = Column {}, lengths = Lengths {}
  for tally in @nested {
    if tally.lists is some(lists) {
      items.add(lists.items)
      lengths.merge(lists.lengths)
    }
  }

  (items, lengths)
}

// Returns the entries of the objects among these values.
pub fn Column.entries(self) -> Entries {
  from self

  var entries = Entries {}
  for tally in @nested {
    objects = tally.objects else continue
    entries.lengths.merge(objects.lengths)
    match objects.breakdown {
      :pooled(pool) => entries.add_pool(pool)
      :by_key(groups) => {
        weight = tally.weights.of(:object)
        entries.add_groups(groups, Amount { count: tally.counts.objects, weight })
      }
    }
  }

  entries
}

// True if the objects' field is within the limits for a tag, and is neither the same in all of them
// nor different in each. Scoring it here would take twice as long for each level that has one.
pub fn Column.may_have_tag(self, name: Str, limits: Limits) -> Bool {
  var values = Set<Str>()
  for tally in @nested {
    objects = tally.objects else continue
    :by_key(groups) = objects.breakdown else return false
    texts = groups.candidates.get(name) else return false
    for text in texts { values.add(text) }
    if values.size > limits.max_tag_values { return false }
  }

  1 < values.size < @counts.objects
}

// A Column that can be split by group. It's what `Column.add` would read from each group's Tally,
// packed together, since going back to the tallies for each candidate takes four times as long on
// wide rows.
pub type GroupedColumn {
  amounts_by_kind: List<List<(Size, Amount)>> = List.filled(Kind.all.size, []),
  nested: List<(Size, read Tally)> = [],
}

pub fn GroupedColumn.new() -> GroupedColumn { GroupedColumn {} }

pub fn GroupedColumn.add(edit self, group: Size, tally: read Tally) {
  from tally

  for kind in Kind.all {
    count = tally.counts.count(kind)
    if count > 0 {
      @amounts_by_kind[Int(kind)].push((group, Amount { count, weight: tally.weights.of(kind) }))
    }
  }

  if tally.is_nested() { @nested.push((group, tally)) }
}

// Returns a column for each of a candidate's `values`, given the value that each group has.
pub fn GroupedColumn.split(self, value_of_group: [Int], values: Size) -> List<Column> {
  var columns = List.filled(values, Column {})
  for kind in Kind.all {
    for (group, amount) in @amounts_by_kind[Int(kind)] {
      columns[value_of_group[group]].add_amount(kind, amount)
    }
  }

  for (group, tally) in @nested { columns[value_of_group[group]].nested.push(tally) }
  columns
}

// The entries of some objects, as a column for each key. `forgotten` has the values whose keys a
// Pool has dropped. Those keys all looked like data, unless a Pool `has_dropped_names`.
pub data Entries {
  lengths: Lengths = Lengths {},
  by_key: Map<Str, Column> = Map(),
  forgotten: Column = Column {},
  has_dropped_names: Bool = false,
}

fn Entries.add_pool(edit self, pool: read Pool) {
  from pool

  @forgotten.add(pool.others)
  if not pool.has_names { @has_dropped_names = true }
  for name, field in pool.named.fields { @by_key.get_or_insert(name, Column {}).add(field) }
}

fn Entries.add_groups(edit self, groups: read Groups, all: Amount) {
  from groups

  for name, _ in groups.candidates {
    @by_key.get_or_insert(name, Column {}).add_amount(:text, all)
  }

  for _, group in groups.by_label {
    for name, field in group.fields { @by_key.get_or_insert(name, Column {}).add(field) }
  }
}

// Keys are only ever forgotten once there are too many, and then at least one is.
pub fn Entries.is_over_max_keys(self, limits: Limits) -> Bool {
  @forgotten.counts.total() > 0 or @by_key.size > limits.max_keys
}
