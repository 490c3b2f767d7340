// Finds the features of some objects, at any depth, that differ from one object to another, and
// measures how well a candidate for their tag predicts each.

import ./bits { Cost, Share, cost_of, cost_of_sure_sign }
import ./columns { Entries }
import ./owners { Owners }
import ./paths
import ./settings { Limits, Thresholds }
import ./sides { ObjectSide, Side }
import ./tally { Groups }
import ./varying { Varying }
import ./weights { Amount }

// What's asked of a position. Each type is only asked of the values that aren't of an earlier one,
// so that no difference is counted twice. A value that's none of them is an object.
pub type Question = present | null | boolean | number | text | list

// The path starts at the object that holds the tag. In it, [*] stands for any item of a list, and
// .* for any value of a dictionary.
pub data Feature { path: Text, question: Question, cost: Cost }

pub fn Feature.saved_bits(self) -> F64 { @cost.without_tag - @cost.with_tag }

type Search { limits: Limits, thresholds: Thresholds, found: List<Feature> = [] }

// Returns the features in order of their paths. `at` is the candidate's position in `groups`, and
// `varying` has their only fields with anything to predict.
pub fn find_features(
  groups: Groups,
  varying: Map<Str, Varying>,
  at: Size,
  limits: Limits,
  thresholds: Thresholds,
) -> List<Feature> {
  values = groups.candidates.value_at(at).size
  var objects = List.filled(values, Amount {}), value_of_group = List<Int>()
  for label, group in groups.by_label {
    value = label[at]
    objects[value] = objects[value].plus(Amount { count: group.count, weight: group.weight })
    value_of_group.push(value)
  }

  var entries = List.filled(values, Entries {})
  for name, field in varying {
    for value, column in field.split(value_of_group, values) {
      if column.counts.total() > 0 { entries[value].by_key[name] = column }
    }
  }

  var sides = List<ObjectSide>()
  for value, own in take entries {
    owners = Owners.of_one_each(objects[value])
    sides.push(ObjectSide { entries: own, form: :records, owners })
  }

  var search = Search { limits, thresholds }
  search.compare_objects("", sides, is_second_look: false)
  search.found.sort_by(feature => (feature.path[..], Int(feature.question)))
  take search.found
}

// Asks about each key that may be a field, and compares the dictionaries' values, whatever their
// keys are, apart from those of the fixed names. Records beside dictionaries may be dictionaries
// that happened to repeat their keys, so their values are pooled and compared with those too.
//
// Comparing such records with each other, by key, is then a second look at their values. No record
// is pooled in a second look, or each level could double the work.
fn Search.compare_objects(edit self, path: Str, sides: [ObjectSide], is_second_look: Bool) {
  if sides.size < 2 { return }

  fixed = fixed_names(sides, @thresholds)
  for name in fixed {
    fields = sides.filter_map(side => side.field(name))
    @compare_values("{path}{paths.key_step(name)}", fields, is_second_look)
  }

  var keys = Set<Str>()
  for side in sides { keys.extend(side.keys_to_ask(@thresholds)) }

  has_dictionaries = sides.any(side => not side.has_records())
  for key in keys {
    field_path = "{path}{paths.key_step(key)}"
    @note(field_path, :present, sides.filter_map(side => side.share_with(key)))
    if fixed.has(key) { continue }

    fields = sides.filter_map(side => if side.has_records() { side.field(key) } else { none })
    @compare_values(field_path, fields, is_second_look or has_dictionaries)
  }

  if not has_dictionaries { return }

  values = sides.filter_map(side => {
    is_pooled = not side.has_records() or not (is_second_look or side.is_surely_a_record(sides))
    if is_pooled { side.values_but(fixed) } else { none }
  })

  @compare_values("{path}.*", values, is_second_look)
}

// Returns the names whose values are compared apart even in dictionaries, as a fixed field's would
// be. Those are steady on one side, and can be compared on two. If a dictionary has forgotten its
// names there are none, since its values would differ from the others' just by including theirs.
fn fixed_names(sides: [ObjectSide], thresholds: Thresholds) -> Set<Str> {
  from sides

  var names = Set<Str>()
  if sides.all(side => side.has_records()) { return names }
  if sides.any(side => side.form == :nameless_dictionaries) { return names }

  for side in sides { names.extend(side.steady_names(thresholds)) }
  names.retain(name => sides.count(side => side.often_has(name, thresholds)) >= 2)
  names
}

// allow(may-not-terminate): each call is a level further down the samples, whose depth is limited.
fn Search.compare_values(edit self, path: Str, sides: [Side], is_second_look: Bool) {
  if sides.size < 2 { return }

  for question in [Question.null, :boolean, :number, :text, :list] {
    @note(path, question, sides.filter_map(side => share_of(side, question)))
  }

  @compare_values("{path}[*]", sides.filter_map(side => side.items()), is_second_look)
  objects = sides.filter_map(side => side.objects(@limits, @thresholds))
  @compare_objects(path, objects, is_second_look)
}

fn Search.note(edit self, path: Str, question: Question, shares: [Share]) {
  among_asked = cost_of(shares) else return
  cost = cost_of_sure_sign(shares, @thresholds.min_changing_objects) else among_asked
  @found.push(Feature { path, question, cost })
}

// Returns none if every value is of an earlier type.
fn share_of(side: Side, question: Question) -> Share? {
  column = side.column
  numbers = column.of(:integer).plus(column.of(:float))
  nested = column.of(:list).plus(column.of(:object))
  (having, later) = match question {
    :present => (column.total(), Amount {})
    :null => (column.of(:null), column.total().minus(column.of(:null)))
    :boolean => (column.of(:boolean), numbers.plus(column.of(:text)).plus(nested))
    :number => (numbers, column.of(:text).plus(nested))
    :text => (column.of(:text), nested)
    :list => (column.of(:list), column.of(:object))
  }

  asked = having.plus(later)
  if asked.count == 0 { none } else { side.owners.of_some(asked).share(having) }
}
