// Finds the features of some objects, at any depth, that differ from one object to another, and
// measures how well a candidate for their tag predicts each.

import ./bits { Cost, Share, cost_of }
import ./counts { Counts, Kind }
import ./keys { count_keys, judge_keys }
import ./names { Names }
import ./owners { Owners }
import ./paths
import ./settings { Limits, Thresholds }
import ./tally { Groups, Lengths, Tally }
import ./weights { Amount, Weights }

// What's asked of a position. Each type is only asked of the values that aren't of an earlier one,
// so that no difference is counted twice. A value that's none of them is an object.
pub type Question = present | null | boolean | number | text | list

// The path starts at the object that holds the tag. In it, [*] stands for any item of a list, and
// .* for any value of a dictionary.
pub data Feature { path: Text, question: Question, cost: Cost }

pub fn Feature.saved_bits(self) -> F64 { @cost.without_tag - @cost.with_tag }

// The values at one position, in the objects that have one value of the candidate. They're spread
// over many groups, and are borrowed since merging them for each candidate would copy them all.
data Column {
  counts: Counts = Counts {},
  weights: Weights = Weights.new(),
  nested: List<read Tally> = [],
}

// A column, with the tagged objects that its values come from.
data Side { column: Column, owners: Owners }

// The same, for the fields of some objects.
data Row { fields: Map<Str, Column>, owners: Owners }

// The same, for the keys of some dictionaries.
data Keys { names: Names, owners: Owners }

type Search { limits: Limits, thresholds: Thresholds, found: List<Feature> = [] }

// Returns the features in order of their paths. `at` is the candidate's position in `groups`. The
// other candidates are text in every object, so they have nothing to predict.
pub fn find_features(
  groups: Groups,
  at: Size,
  limits: Limits,
  thresholds: Thresholds,
) -> List<Feature> {
  values = groups.candidates.value_at(at).size
  var objects = List.filled(values, Amount {}), columns = List.filled(values, Map<Str, Column>())
  for label, group in groups.by_label {
    objects[label[at]] =
      objects[label[at]].plus(Amount { count: group.count, weight: group.weight })
    edit fields = columns[label[at]]
    for name, field in group.fields { fields.get_or_insert(name, Column {}).add(field) }
  }

  var rows = List<Row>()
  for value, fields in take columns {
    rows.push(Row { fields, owners: Owners.of_one_each(objects[value]) })
  }

  var search = Search { limits, thresholds }
  search.compare_fields("", rows, [])
  search.found.sort_by(feature => (feature.path[..], Int(feature.question)))
  take search.found
}

fn Column.add(edit self, tally: read Tally) {
  from tally

  @counts.merge(tally.counts)
  @weights.merge(tally.weights)
  if tally.lists is not none or tally.objects is not none { @nested.push(tally) }
}

fn Column.total(self) -> Amount { Amount { count: @counts.total(), weight: @weights.total() } }

fn Column.of(self, kind: Kind) -> Amount {
  Amount { count: @counts.count(kind), weight: @weights.of(kind) }
}

// Asks about each field of the records in `rows`. If its key looks like a name, the dictionaries
// are asked whether they have it too. Their values are compared elsewhere, whatever the keys are.
fn Search.compare_fields(edit self, path: Str, rows: [Row], dictionaries: [Keys]) {
  if rows.size + dictionaries.size < 2 { return }

  var names = Set<Str>()
  for row in rows {
    for name, _ in row.fields { names.add(name) }
  }

  for name in names {
    var shares = rows.filter_map(row => row.share_with(name)), columns = List<Side>()
    shares += dictionaries.filter_map(keys => keys.share_with(name))

    for row in rows {
      column = row.fields.get(name) else continue
      columns.push(Side { column, owners: row.owners.of_some(column.total()) })
    }

    field_path = "{path}{paths.key_step(name)}"
    @note(field_path, :present, shares)
    @compare_values(field_path, columns)
  }
}

fn Row.share_with(self, name: Str) -> Share? {
  @owners.share(@fields.get(name)?.total() else Amount {})
}

fn Keys.share_with(self, name: Str) -> Share? { @owners.share(try @names.holders(name)) }

// allow(may-not-terminate): each call is a level further down the samples, whose depth is limited.
fn Search.compare_values(edit self, path: Str, columns: [Side]) {
  if columns.size < 2 { return }

  for question in [Question.null, :boolean, :number, :text, :list] {
    @note(path, question, columns.filter_map(each => share_of(each, question)))
  }

  @compare_values("{path}[*]", columns.filter_map(items_of))

  // A dictionary's keys are data and not shape, so only its values are features.
  var records = List<Row>(), dictionaries = List<Keys>(), entries = List<Side>()
  for each in columns {
    match @objects_of(each) {
      :none_at_all => {}
      :records(row) => records.push(row)
      :dictionaries(keys, values) => {
        dictionaries.push(keys)
        entries.push(values)
      }
    }
  }

  @compare_fields(path, records, dictionaries)
  @compare_values("{path}.*", entries)
}

fn Search.note(edit self, path: Str, question: Question, shares: [Share]) {
  if cost_of(shares) is some(cost) { @found.push(Feature { path, question, cost }) }
}

// Returns none if every value is of an earlier type.
fn share_of(side: Side, question: Question) -> Share? {
  column = side.column
  numbers = column.of(:integer).plus(column.of(:float))
  nested = column.of(:list).plus(column.of(:object))
  (having, later) = match question {
    :present => (column.total(), Amount {})
    :null => (column.of(:null), column.total().minus(column.of(:null)))
    :boolean => (column.of(:boolean), numbers.plus(column.of(:text)).plus(nested))
    :number => (numbers, column.of(:text).plus(nested))
    :text => (column.of(:text), nested)
    :list => (column.of(:list), column.of(:object))
  }

  asked = having.plus(later)
  if asked.count == 0 { none } else { side.owners.of_some(asked).share(having) }
}

fn items_of(side: Side) -> Side? {
  var items = Column {}, lengths = Lengths {}
  for tally in side.column.nested {
    if tally.lists is some(lists) {
      items.add(lists.items)
      lengths.merge(lists.lengths)
    }
  }

  if lengths.filled == 0 { return none }
  Side { owners: side.owners.of_items(lengths, items.total()), column: items }
}

type Seen = none_at_all | records(Row) | dictionaries(Keys, Side)

fn Search.objects_of(self, side: Side) -> Seen {
  from side

  all = side.column.of(:object)
  if all.count == 0 { return :none_at_all }

  var fields = Map<Str, Column>(), values = Column {}, lengths = Lengths {}
  var names = Names.new()
  for tally in side.column.nested {
    objects = tally.objects else continue
    lengths.merge(objects.lengths)
    match objects.members {
      :pooled(pool) => {
        values.add(pool.others)
        if not pool.has_names { names.forget() }
        for name, field in pool.named.fields {
          values.add(field)
          names.add(
            name,
            Amount { count: field.counts.total(), weight: field.weights.total() },
            @limits,
          )
        }
      }
      :by_key(groups) => {
        for name, _ in groups.candidates {
          edit column = fields.get_or_insert(name, Column {})
          column.counts.texts += tally.counts.objects
          column.weights.add(:text, tally.weights.of(:object))
        }

        for _, group in groups.by_label {
          for name, field in group.fields { fields.get_or_insert(name, Column {}).add(field) }
        }
      }
    }
  }

  has_all_keys = values.counts.total() == 0 and fields.size <= @limits.max_keys
  row = Row { fields, owners: side.owners.of_some(all) }
  if has_all_keys {
    by_key = row.fields.map((name, column) => (name, column.counts))
    counts = count_keys(lengths.filled, by_key, @thresholds)
    if not judge_keys(counts, @thresholds).is_dictionary { return :records(row) }
  }

  for key, column in row.fields {
    names.add(key, column.total(), @limits)
    values.counts.merge(column.counts)
    values.weights.merge(column.weights)
    values.nested.extend(column.nested)
  }

  entries = Side { owners: side.owners.of_contents(lengths, values.total()), column: values }
  :dictionaries(Keys { names, owners: row.owners }, entries)
}
