// A candidate for a tag splits some objects into sides, one for each of its values. This reads what
// one side has at a position, from the many groups that it's spread over.

import ./bits { Share }
import ./counts { Counts, Kind }
import ./keys { count_keys, is_rare, is_steady, judge_keys, looks_like_data }
import ./owners { Owners }
import ./settings { Limits, Thresholds }
import ./tally { Groups, Lengths, Pool, Tally }
import ./weights { Amount, Weights }

// The values at one position. They're borrowed, since merging them for each candidate would copy
// them all.
pub data Column {
  counts: Counts = Counts {},
  weights: Weights = Weights.new(),
  nested: List<read Tally> = [],
}

// A column, with the tagged objects that its values come from. It `may_be_split` if there's a
// possible tag between those and it, whose variants would each be judged apart.
pub data Side { column: Column, owners: Owners, may_be_split: Bool = false }

// The objects among a side's values. Only dictionaries can have `forgotten` some keys, and those
// all look like data for as long as it `has_names`.
pub data Row {
  owners: Owners,
  fields: Map<Str, Column> = Map(),
  lengths: Lengths = Lengths {},
  is_dictionary: Bool = false,
  forgotten: Column = Column {},
  has_names: Bool = true,
  may_be_split: Bool = false,
}

pub fn Column.add(edit self, tally: read Tally) {
  from tally

  @counts.merge(tally.counts)
  @weights.merge(tally.weights)
  if tally.is_nested() { @nested.push(tally) }
}

pub fn Column.add_amount(edit self, kind: Kind, amount: Amount) {
  @counts.add(kind, amount.count)
  @weights.add(kind, amount.weight)
}

fn Column.merge(edit self, other: Column) {
  from other

  @counts.merge(other.counts)
  @weights.merge(other.weights)
  @nested.extend(other.nested)
}

pub fn Column.total(self) -> Amount { Amount { count: @counts.total(), weight: @weights.total() } }

pub fn Column.of(self, kind: Kind) -> Amount {
  Amount { count: @counts.count(kind), weight: @weights.of(kind) }
}

pub fn Side.items(self) -> Side? {
  var items = Column {}, lengths = Lengths {}
  for tally in @column.nested {
    if tally.lists is some(lists) {
      items.add(lists.items)
      lengths.merge(lists.lengths)
    }
  }

  if lengths.filled == 0 { return none }
  Side {
    owners: @owners.of_items(lengths, items.total()),
    column: items,
    may_be_split: @may_be_split,
  }
}

pub fn Side.objects(self, limits: Limits, thresholds: Thresholds) -> Row? {
  from self

  all = @column.of(:object)
  if all.count == 0 { return none }

  var row = Row { owners: @owners.of_some(all), may_be_split: @may_be_split }
  for tally in @column.nested {
    objects = tally.objects else continue
    row.lengths.merge(objects.lengths)
    match objects.members {
      :pooled(pool) => row.add_pool(pool)
      :by_key(groups) => {
        weight = tally.weights.of(:object)
        row.add_groups(groups, Amount { count: tally.counts.objects, weight })
      }
    }
  }

  if row.is_dictionary or row.fields.size > limits.max_keys {
    row.is_dictionary = true
    names = row.fields.count((key, _) => not looks_like_data(key))
    row.has_names = row.has_names and names <= limits.max_keys
  } else {
    by_key = row.fields.map((name, column) => (name, column.counts))
    counts = count_keys(row.lengths.filled, by_key, thresholds)
    row.is_dictionary = judge_keys(counts, thresholds).is_dictionary
    row.may_be_split = @may_be_split
      or row.fields.any(
        (name, column) => column.counts.texts == all.count and @column.may_have_tag(name, limits)
      )
  }

  row
}

// True if the field is within the limits for a tag, and is neither the same in all the objects nor
// different in each. Scoring it here would take twice as long for each level that has such a field.
fn Column.may_have_tag(self, name: Str, limits: Limits) -> Bool {
  var values = Set<Str>()
  for tally in @nested {
    objects = tally.objects else continue
    :by_key(groups) = objects.members else return false
    texts = groups.candidates.get(name) else return false
    for text in texts { values.add(text) }
    if values.size > limits.max_tag_values { return false }
  }

  1 < values.size < @counts.objects
}

fn Row.add_pool(edit self, pool: read Pool) {
  from pool

  @is_dictionary = true
  @has_names = @has_names and pool.has_names
  @forgotten.add(pool.others)
  for name, field in pool.named.fields { @fields.get_or_insert(name, Column {}).add(field) }
}

fn Row.add_groups(edit self, groups: read Groups, all: Amount) {
  from groups

  for name, _ in groups.candidates {
    @fields.get_or_insert(name, Column {}).add_amount(:text, all)
  }

  for _, group in groups.by_label {
    for name, field in group.fields { @fields.get_or_insert(name, Column {}).add(field) }
  }
}

// Which ids a dictionary has is data and not shape, so it's only asked about names.
fn Row.can_be_asked(self, key: Str) -> Bool {
  not @is_dictionary or (@has_names and not looks_like_data(key))
}

pub fn Row.share_with(self, key: Str) -> Share? {
  if @can_be_asked(key) { @owners.share(@fields.get(key)?.total() else Amount {}) } else { none }
}

pub fn Row.field(self, key: Str) -> Side? {
  from self

  column = try @fields.get(key)
  Side { column, owners: @owners.of_some(column.total()), may_be_split: @may_be_split }
}

fn Row.holders(self, key: Str) -> Size { @fields.get(key)?.counts.total() else 0 }

pub fn Row.often_has(self, key: Str, thresholds: Thresholds) -> Bool {
  not is_rare(@holders(key), @lengths.filled, thresholds)
}

// True if these objects always have a name that the dictionaries among `rows` never do.
pub fn Row.is_surely_a_record(self, rows: [Row]) -> Bool {
  @fields.any((key, column) => {
    column.counts.total() == @lengths.filled
      and rows.all(
        row => not row.is_dictionary or (row.can_be_asked(key) and row.holders(key) == 0)
      )
  })
}

// Returns the names that are rarely missing, if there are enough objects for that not to be chance.
pub fn Row.steady_names(self, thresholds: Thresholds) -> List<Str> {
  from self

  if not @has_names or @lengths.filled < thresholds.min_changing_objects { return [] }
  @fields.filter_map((key, column) => {
    is_wanted = is_steady(column.counts.total(), @lengths.filled, thresholds)
    if is_wanted and not looks_like_data(key) { some(key) } else { none }
  })
}

// Returns the keys whose presence is a feature. The keys of many variants together look like a
// dictionary's, so objects that may be split are taken to have their steady names as fields.
pub fn Row.keys_to_ask(self, thresholds: Thresholds) -> List<Str> {
  from self

  if not @is_dictionary { return @fields.keys() }
  if @may_be_split { @steady_names(thresholds) } else { [] }
}

// Returns the values of all the other keys, if there are any.
pub fn Row.values_but(self, fixed: Set<Str>) -> Side? {
  from self

  var values = copy @forgotten, all = @forgotten.total(), left_out = 0
  for key, column in @fields {
    all = all.plus(column.total())
    if fixed.has(key) { left_out += 1 } else { values.merge(column) }
  }

  kept = values.total()
  if kept.count == 0 { return none }

  // An object with more keys than were left out is sure to hold some of these values.
  owners = if @lengths.shortest > left_out {
    @owners.of_contents(@lengths, kept)
  } else {
    @owners.of_contents(@lengths, all).of_some(kept)
  }

  Side { column: values, owners, may_be_split: @may_be_split }
}
