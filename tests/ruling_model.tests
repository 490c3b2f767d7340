// Works out what rulings should give from the samples themselves. The model regroups the values at
// each position, matches whole paths against it, and only asks the package what it would make of
// those values with no rulings, which model.tests checks.

import json { Node }
import random { Rng }
import shapes {
  Counts, Decision, KeyEvidence, Range, Record, Refusal, RefusalReason, Ruling, Schema, Summary,
  TagEvidence,
}
import ./agreement { changed, compare }
import ./feeds { Feed, feed, ids_feed, keyed_feed, tagged_feed, with_numbers }
import ./helpers { summary_of }
import ./key_model { key_counts, looks_like_data }
import ./number_model { range_of }
import ./outline { read_back }
import ./values { items_in, keys_of, members_of, objects_in, texts_at }

// A position has a step for each variant that it's in, and a path may leave those out.
type Steps = List<Text>

data Given { steps: Steps, decision: Decision }

// All that a schema says about one position.
data Row {
  position: Steps,
  counts: Counts,
  range: Range?,
  absent: Size,
  keys: KeyEvidence? = none,
  tags: List<TagEvidence> = [],
}

// Some objects that a ruling could be about.
data Site { position: Steps, keys: List<Text> }

data Model {
  made: Feed,
  given: List<Given>,
  rows: List<Row> = [],
  sites: List<Site> = [],
  refusals: List<Refusal> = [],
  refused_at: List<Steps> = [],
}

fn then(position: [Text], step: Str) -> Steps { position + [copy step] }

fn field_step(name: Str) -> Text { "[{json.quote(name)}]" }

fn variant_step(value: Str) -> Text { "({json.quote(value)})" }

fn Given.path(self) -> Text { "${@steps.join("")}" }

fn reaches(path: [Text], position: [Text]) -> Bool {
  step = position.first() else return path.is_empty()
  if path.first() == step { return reaches(path[1..], position[1..]) }
  step.starts_with("(") and reaches(path, position[1..])
}

fn are_equal(a: Decision, b: Decision) -> Bool {
  if a is :dictionaries(ours) and b is :dictionaries(theirs) {
    return ours.all(name => theirs.has(name)) and theirs.all(name => ours.has(name))
  }

  a == b
}

fn Model.obstacle(self, decision: Decision, objects: [Node]) -> RefusalReason? {
  (keys, limits) = (keys_of(objects), @made.limits)
  is_over = keys.size > limits.max_keys
  if decision is :dictionaries(names) {
    has_many_names = keys.count(key => not looks_like_data(key)) > limits.max_keys
    if is_over and names.any(name => has_many_names or looks_like_data(name)) {
      return :over_limits
    }

    return :field_never_seen(try names.filter(name => not keys.has(name)).sorted().first())
  }

  if is_over { return :over_limits }
  :tagged_by(tag) = decision else return none
  if limits.tag_names is some(names) and not names.has(tag) { return :over_limits }
  if objects.any(object => object.at(tag).as_text() is none) { return :tag_not_text(tag) }
  texts = texts_at(tag, objects)
  is_long = texts.any(text => text.size > limits.max_tag_bytes)
  if is_long or texts.size > limits.max_tag_values { :over_limits } else { none }
}

fn Model.visit(edit self, position: [Text], values: [Node], absent: Size = 0) {
  unruled = Feed { ..@made, samples: values.map(value => value.json()) }.infer()
  if not items_in(values).is_empty() { @visit(then(position, "[*]"), items_in(values)) }

  var row = Row { position, counts: unruled.counts, range: range_of(values), absent }
  object = unruled.object else {
    @rows.push(row)
    return
  }

  objects = objects_in(values)
  @sites.push(Site { position, keys: keys_of(objects) })
  here = @given.filter(each => reaches(each.steps, position))
  for each in here {
    is_agreed = here.all(other => are_equal(each.decision, other.decision))
    reason: RefusalReason = if is_agreed {
      @obstacle(each.decision, objects) else continue
    } else {
      :conflict
    }

    @refusals.push(Refusal { path: each.path(), reason })
    @refused_at.push(position)
  }

  if @refused_at.has(copy position) { return }

  row.keys = object.keys
  row.tags = object.tags
  var fixed = List<Text>()
  if here.first() is some(ruling) {
    keys = key_counts(objects, @made.thresholds)
    counts = if keys.keys > @made.limits.max_keys { none } else { some(keys) }
    row.keys = match ruling.decision {
      :records => KeyEvidence { reason: :ruled_records, counts }
      :dictionaries(_) => KeyEvidence { reason: :ruled_dictionaries, counts }
      :tagged_by(_) => none
    }

    if ruling.decision is :dictionaries(names) { fixed = names }
    for edit tag in row.tags {
      if tag.verdict == :chosen { tag.verdict = :overruled }
      if ruling.decision == :tagged_by(tag.name) { tag.verdict = :ruled }
    }
  }

  @rows.push(row)
  if row.tags.first_where(tag => tag.verdict is :chosen | :ruled) is some(tag) {
    for value in texts_at(tag.name, objects) {
      own = objects.filter(each => each.at(tag.name).as_text() == value)
      @visit_fields(
        then(position, variant_step(value)),
        own,
        keys_of(own).filter(key => key != tag.name),
      )
    }
  } else if row.keys?.reason.is_dictionary == true {
    @visit_fields(position, objects, keys_of(objects).filter(key => fixed.has(key)))
    others = objects.flat_map(each => members_of(each)).filter(member => not fixed.has(member.name))
    @visit(then(position, ".*"), others.map(member => member.value))
  } else {
    @visit_fields(position, objects, keys_of(objects))
  }
}

fn Model.visit_fields(edit self, position: [Text], objects: [Node], names: [Text]) {
  for name in names {
    values = objects.filter_map(object => object.get(name))
    @visit(then(position, field_step(name)), values, objects.size - values.size)
  }
}

fn model_of(made: Feed, given: [Given]) -> Model {
  var model = Model { made, given }
  documents = made.samples.map(sample => json.parse(sample))
  model.visit([], documents.map(document => document.root()))
  for each in given {
    starts = List.filled_by(each.steps.size + 1, size => each.steps[..size])
    is_blocked = model.refused_at.any(position => starts.any(start => reaches(start, position)))
    if not is_blocked and not model.sites.any(site => reaches(each.steps, site.position)) {
      model.refusals.push(Refusal { path: each.path(), reason: :no_objects })
    }
  }

  model
}

table rank(reason: RefusalReason) -> Int {
  :malformed_path      => 1
  :no_objects          => 2
  :conflict            => 3
  :over_limits         => 4
  :tag_not_text(_)     => 5
  :field_never_seen(_) => 6
}

fn rows_of(schema: Schema, position: [Text], absent: Size = 0) -> List<Row> {
  var rows = List<Row>()
  if schema.items is some(items) { rows += rows_of(items.value, then(position, "[*]")) }
  row = Row { position, counts: schema.counts, range: schema.range, absent }
  object = schema.object else return rows + [row]
  rows.push(Row { ..row, keys: object.keys, tags: object.tags })
  if object.fixed is some(record) { rows += field_rows(record, position) }
  rows + match object.layout {
    :record(record) => field_rows(record, position)
    :dictionary(values) => rows_of(values, then(position, ".*"))
    :union(union) => union.variants.flat_map(
      each => field_rows(each.record, then(position, variant_step(each.value)))
    )
  }
}

fn field_rows(record: Record, position: [Text]) -> List<Row> {
  record.fields.flat_map(
    each => rows_of(each.schema, then(position, field_step(each.name)), each.absent)
  )
}

// The ruling usually reaches the site, and often other variants too.
fn ruling_near(edit rng: Rng, site: Site) -> Given {
  var steps = site.position.filter(step => not step.starts_with("(") or rng.below(2) == 0)
  if rng.below(10) == 0 { steps.push([".*", "[*]", `["a"]`][rng.below(3)]) }
  if rng.below(10) == 0 and steps.size > 0 { steps.insert(rng.below(steps.size), `("0")`) }

  stock = then(site.keys, "new")
  names = List.filled_by(3, _ => copy stock[rng.below(stock.size)])
  decision: Decision = match rng.below(4) {
    0 => :records
    1 => :tagged_by(names[0])
    else => :dictionaries(names[..rng.below(4)])
  }

  Given { steps, decision }
}

// Adds rulings one by one, and keeps those that are obeyed and a few that aren't. Returns the
// outline or the refusal's message for each.
fn try_rulings(seed: u64, has_many_numbers: Bool = false) -> List<Text> {
  var rng = random.new(seed)
  plain = [feed(seed), keyed_feed(seed), tagged_feed(seed), ids_feed(seed)][Int(seed % 4)]
  made = if has_many_numbers { with_numbers(plain, seed) } else { plain }
  var samples = copy made.samples, merged = Summary.new(made.limits)
  rng.shuffle(edit samples)
  for batch in samples.chunks(1 + rng.below(9)) { merged.merge(summary_of(batch, made.limits)) }
  whole = summary_of(made.samples, made.limits)

  var kept = model_of(made, []), outcomes = List<Text>()
  for _ in 0..6 {
    site = rng.choice(kept.sites) else break
    model = model_of(made, kept.given + [ruling_near(edit rng, site)])
    rulings = model.given.map(each => Ruling { path: each.path(), decision: each.decision })
    var shuffled = copy rulings
    rng.shuffle(edit shuffled)

    if model.refusals.min_by(each => (rank(each.reason), copy each.path, "{each}"))
        is some(refusal) {
      expect refusal_of(whole, rulings, made) == refusal
      expect refusal_of(merged, shuffled, made) == refusal
      outcomes.push("{refusal}")
      if rng.below(4) > 0 { continue }
    } else {
      schema = whole.infer_with(rulings, made.thresholds)
      expect rows_of(schema, []) == model.rows
      expect merged.infer_with(shuffled, made.thresholds) == schema
      read_back(schema)
      check_samples(edit rng, schema, made.samples)
      outcomes.push(schema.describe())
    }

    kept = model
  }

  outcomes
}

fn refusal_of(summary: Summary, rulings: [Ruling], made: Feed) -> Refusal? {
  _ = summary.infer_with(rulings, made.thresholds) catch refusal { return refusal }
  none
}

// Every sample is valid, and the export agrees with `check` on a changed one.
fn check_samples(edit rng: Rng, schema: Schema, samples: [Text]) {
  exported = json.parse(schema.to_json_schema())
  for sample in samples {
    expect compare(schema, exported.root(), sample) is none
    _ = compare(schema, exported.root(), changed(edit rng, json.parse(sample).root()))
  }
}

test "rulings give the model's schema or refusal, in any order and any batches" (seed: u64) {
  _ = try_rulings(seed)
}

test "rulings on a feed with many numbers give the model's schema or refusal" (seed: u64) {
  _ = try_rulings(seed, has_many_numbers: true)
}

test "the made-up rulings are obeyed, and refused, in every way" {
  set_time_limit(120s)
  outcomes = List.filled_by(200, seed => try_rulings(u64(seed))).flat_map(each => copy each)
  for words in [
    "record: the caller said so",
    "is the tag: the caller said so",
    "the caller said otherwise",
    "dictionary: the caller said so (",
    "dictionary: the caller said so\n",
    ".*: nothing",
    "reaches no objects",
    "differs from another",
    "limits keep",
    "isn't text in every object",
    "which no object has",
  ] {
    expect outcomes.count(outcome => outcome.contains(words)) >= 10
  }
}
