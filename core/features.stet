// Finds the features of some objects, at any depth, that differ from one object to another, and
// measures how well a candidate for their tag predicts each.
//
// The search never sees a field that `has_one_shape`, in varying.stet. So if it's changed to ask
// anything new, or to read objects in another way, that function has to change with it.

import ./bits { Cost, Share, cost_of, cost_of_sure_sign }
import ./columns { Entries, GroupedColumn }
import ./counts { JsonType }
import ./owners { Owners }
import ./paths
import ./settings { Limits, Thresholds }
import ./sides { ObjectSide, Side }
import ./tally { Groups }
import ./weights { Amount }

// What's asked of a position. Each type is only asked of the values that aren't of an earlier one,
// so that no difference is counted twice. A value that's none of them is an object.
pub type Question = present | null | boolean | number | text | list

const type_questions: List<(JsonType, Question)> = [
  (:null, :null),
  (:boolean, :boolean),
  (:number, :number),
  (:text, :text),
  (:list, :list),
]

// The path starts at the object that holds the tag. In it, [*] stands for any item of a list, and
// .* for any value of a dictionary.
pub data Feature { path: Text, question: Question, cost: Cost }

pub fn Feature.saved_bits(self) -> F64 { @cost.without_tag - @cost.with_tag }

type Search { limits: Limits, thresholds: Thresholds, found: List<Feature> = [] }

// Where the search is. Records that stand beside dictionaries may be dictionaries that happened to
// repeat their keys, so they're read both ways. Below one of their keys that's no longer done, or
// each level could double the work.
data Position { path: Text = "", reads_records_both_ways: Bool = true }

fn Position.below(self, step: Str) -> Position { Position { ..self, path: "{@path}{step}" } }

// Returns the features in order of their paths. `candidate` is a position in the groups'
// candidates, and `varying` has their only fields with anything to predict.
pub fn find_features(
  groups: Groups,
  varying: Map<Str, GroupedColumn>,
  candidate: Size,
  limits: Limits,
  thresholds: Thresholds,
) -> List<Feature> {
  var search = Search { limits, thresholds }
  search.compare_objects(Position {}, sides_of(groups, varying, candidate))
  search.found.sort_by(feature => (feature.path[..], Int(feature.question)))
  take search.found
}

// Returns the objects that have each value of a candidate. They'd be variants, which are records.
fn sides_of(groups: Groups, varying: Map<Str, GroupedColumn>, candidate: Size) -> List<ObjectSide> {
  from varying

  values = groups.candidates.value_at(candidate).size
  var objects = List.filled(values, Amount {}), value_of_group = List<Int>()
  for label, group in groups.by_label {
    value = label[candidate]
    objects[value] = objects[value].plus(Amount { count: group.count, weight: group.weight })
    value_of_group.push(value)
  }

  var sides = objects.map(all => {
    ObjectSide { entries: Entries {}, form: :records, owners: Owners.of_one_each(all) }
  })

  for name, field in varying {
    for value, column in field.split(value_of_group, values) {
      if column.counts.total() > 0 { sides[value].entries.by_key[name] = column }
    }
  }

  sides
}

// allow(may-not-terminate): each call is a level further down the samples, whose depth is limited.
fn Search.compare_values(edit self, at: Position, sides: [Side]) {
  if sides.size < 2 { return }

  @compare_types(at, sides)
  @compare_values(at.below("[*]"), sides.filter_map(side => side.items()))
  @compare_objects(at, sides.filter_map(side => side.objects(@limits, @thresholds)))
}

fn Search.compare_types(edit self, at: Position, sides: [Side]) {
  for (type, question) in type_questions {
    if not sides.any(side => side.column.counts.has(type)) { continue }
    cost = @feature_cost(sides.filter_map(side => side.share_of(type))) else continue
    @found.push(Feature { path: at.path, question, cost })
  }
}

// Records are compared key by key. Once there are dictionaries, that's only so for the steady
// names, and among the records.
fn Search.compare_objects(edit self, at: Position, sides: [ObjectSide]) {
  if sides.size < 2 { return }

  var keys = Set<Str>()
  for side in sides { keys.extend(side.keys_to_ask(@thresholds)) }
  @compare_presence(at, sides, keys)
  if sides.all(side => side.has_records()) {
    @compare_fields(at, sides, keys)
    return
  }

  steady = shared_steady_names(sides, @thresholds)
  @compare_fields(at, sides, steady)
  @compare_other_values(at, sides, steady)
  keys.retain(key => not steady.has(key))
  @compare_records(at, sides, keys)
}

fn Search.compare_presence(edit self, at: Position, sides: [ObjectSide], keys: Set<Str>) {
  for key in keys {
    cost = @feature_cost(sides.filter_map(side => side.share_with(key))) else continue
    @found.push(Feature { path: at.below(paths.key_step(key)).path, question: :present, cost })
  }
}

// Compares what each of these keys holds, on all the sides that have it.
fn Search.compare_fields(edit self, at: Position, sides: [ObjectSide], keys: Set<Str>) {
  for key in keys {
    @compare_values(at.below(paths.key_step(key)), sides.filter_map(side => side.field(key)))
  }
}

// The same for just the records that stand beside some dictionaries.
fn Search.compare_records(edit self, at: Position, sides: [ObjectSide], keys: Set<Str>) {
  by_key = Position { ..at, reads_records_both_ways: false }
  for key in keys {
    fields = sides.filter_map(side => if side.has_records() { side.field(key) } else { none })
    @compare_values(by_key.below(paths.key_step(key)), fields)
  }
}

// Compares the dictionaries' values, whatever their keys are, apart from those of the steady names.
fn Search.compare_other_values(edit self, at: Position, sides: [ObjectSide], steady: Set<Str>) {
  values = sides.filter_map(side => {
    may_be_dictionaries =
      not side.has_records() or (at.reads_records_both_ways and not side.is_surely_a_record(sides))
    if may_be_dictionaries { side.values_but(steady) } else { none }
  })

  @compare_values(at.below(".*"), values)
}

// Returns the names whose values are compared apart even in dictionaries. Those are steady on one
// side, and can be compared on two. If some dictionaries are nameless there are none, since their
// values would differ from the others' just by including those of the names.
fn shared_steady_names(sides: [ObjectSide], thresholds: Thresholds) -> Set<Str> {
  from sides

  var names = Set<Str>()
  if sides.any(side => side.form == :nameless_dictionaries) { return names }

  for side in sides { names.extend(side.steady_names(thresholds)) }
  names.retain(name => sides.count(side => side.often_has(name, thresholds)) >= 2)
  names
}

// Returns none if the sides' answers are no feature.
fn Search.feature_cost(self, shares: [Share]) -> Cost? {
  among_asked = try cost_of(shares)
  cost_of_sure_sign(shares, @thresholds.min_changing_objects) else among_asked
}
