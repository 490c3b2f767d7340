// A candidate for a tag splits some objects into sides, one for each of its values. This follows
// one side down from those objects, and judges whether it has records or dictionaries on the way.

import ./bits { Share }
import ./columns { Column, Entries }
import ./counts { JsonType }
import ./keys { count_keys, is_rare, is_steady, judge_keys, looks_like_data }
import ./owners { Owners }
import ./settings { Limits, Thresholds }
import ./weights { Amount }

// One side's values at a position, with the tagged objects that they come from. It `may_be_split`
// if there's a possible tag between those and it, whose variants would each be judged apart.
pub data Side { column: Column, owners: Owners, may_be_split: Bool = false }

// The same for just the objects among those values. Their own possible tags may split them too.
pub data ObjectSide { entries: Entries, form: Form, owners: Owners, may_be_split: Bool = false }

// What one side's objects are, judged by themselves. Dictionaries with over `max_keys` names are
// nameless, since a summary may have forgotten which those were.
pub type Form = records | dictionaries | nameless_dictionaries

// Counts the values of a type among those that aren't of an earlier one. Returns none if they all
// are.
pub fn Side.share_of(self, type: JsonType) -> Share? {
  var asked = Amount {}
  for later in JsonType.all[Int(type)..] { asked = asked.plus(@column.of(later)) }
  if asked.count == 0 { none } else { @owners.of_some(asked).share(@column.of(type)) }
}

pub fn Side.items(self) -> Side? {
  (items, lengths) = @column.items()
  if lengths.filled == 0 { return none }
  Side {
    owners: @owners.of_items(lengths, items.total()),
    column: items,
    may_be_split: @may_be_split,
  }
}

pub fn Side.objects(self, limits: Limits, thresholds: Thresholds) -> ObjectSide? {
  from self

  if @column.counts.objects == 0 { return none }
  entries = @column.entries()
  ObjectSide {
    form: form_of(entries, limits, thresholds),
    owners: @owners.of_some(@column.of(:object)),
    may_be_split: @may_be_split or @has_possible_tag(entries, limits),
    entries,
  }
}

// `has_one_shape` counts on any part of some records being records too, if they all have the same
// keys and none of those looks like data.
fn form_of(entries: Entries, limits: Limits, thresholds: Thresholds) -> Form {
  if entries.is_over_max_keys(limits) {
    names = entries.by_key.count((key, _) => not looks_like_data(key))
    is_nameless = entries.has_dropped_names or names > limits.max_keys
    return if is_nameless { :nameless_dictionaries } else { :dictionaries }
  }

  by_key = entries.by_key.map((name, column) => (name, column.counts))
  reason = judge_keys(count_keys(entries.lengths.filled, by_key, thresholds), thresholds)
  if reason.is_dictionary { :dictionaries } else { :records }
}

fn Side.has_possible_tag(self, entries: Entries, limits: Limits) -> Bool {
  not entries.is_over_max_keys(limits) and entries.by_key.any((name, field) => {
    field.counts.texts == @column.counts.objects and @column.may_have_tag(name, limits)
  })
}

pub fn ObjectSide.has_records(self) -> Bool { @form == :records }

// The number of objects that aren't empty.
fn ObjectSide.filled(self) -> Size { @entries.lengths.filled }

fn ObjectSide.holders(self, key: Str) -> Size { @entries.by_key.get(key)?.counts.total() else 0 }

// Which ids a dictionary has is data and not shape, so it's only asked about names.
fn ObjectSide.can_be_asked(self, key: Str) -> Bool {
  match @form {
    :records => true
    :dictionaries => not looks_like_data(key)
    :nameless_dictionaries => false
  }
}

pub fn ObjectSide.share_with(self, key: Str) -> Share? {
  if not @can_be_asked(key) { return none }
  @owners.share(@entries.by_key.get(key)?.total() else Amount {})
}

// This is inline because every side is asked for every key, and most may lack it.
pub inline fn ObjectSide.field(self, key: Str) -> Side? {
  from self

  column = try @entries.by_key.get(key)
  Side { column, owners: @owners.of_some(column.total()), may_be_split: @may_be_split }
}

pub fn ObjectSide.often_has(self, key: Str, thresholds: Thresholds) -> Bool {
  not is_rare(@holders(key), @filled(), thresholds)
}

// True if these objects always have a name that the dictionaries among `sides` never do.
pub fn ObjectSide.is_surely_a_record(self, sides: [ObjectSide]) -> Bool {
  @entries.by_key.any((key, column) => {
    column.counts.total() == @filled()
      and sides.all(
        side => side.has_records() or (side.can_be_asked(key) and side.holders(key) == 0)
      )
  })
}

// Returns the names that are rarely missing, if there are enough objects for that not to be chance.
pub fn ObjectSide.steady_names(self, thresholds: Thresholds) -> List<Str> {
  from self

  if @form == :nameless_dictionaries or @filled() < thresholds.min_changing_objects { return [] }
  @entries.by_key.filter_map((key, column) => {
    is_wanted = is_steady(column.counts.total(), @filled(), thresholds)
    if is_wanted and not looks_like_data(key) { some(key) } else { none }
  })
}

// Returns the keys whose presence is a feature. The keys of many variants together look like a
// dictionary's, so objects that may be split are taken to have their steady names as fields.
pub fn ObjectSide.keys_to_ask(self, thresholds: Thresholds) -> List<Str> {
  from self

  if @has_records() { return @entries.by_key.keys() }
  if @may_be_split { @steady_names(thresholds) } else { [] }
}

// Returns the values of all the other keys, if there are any.
pub fn ObjectSide.values_but(self, names: Set<Str>) -> Side? {
  from self

  var values = copy @entries.forgotten, all = @entries.forgotten.total(), left_out = 0
  for key, column in @entries.by_key {
    all = all.plus(column.total())
    if names.has(key) { left_out += 1 } else { values.merge(column) }
  }

  kept = values.total()
  if kept.count == 0 { return none }

  // An object with more keys than were left out is sure to hold some of these values.
  lengths = @entries.lengths
  owners = if lengths.shortest > left_out {
    @owners.of_contents(lengths, kept)
  } else {
    @owners.of_contents(lengths, all).of_some(kept)
  }

  Side { column: values, owners, may_be_split: @may_be_split }
}
