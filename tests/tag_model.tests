// Scores each field as a tag from the objects themselves. It counts ways in whole numbers of any
// size, where the package adds up logarithms, so nothing here is rounded.

import big { Nat }
import json { Node }
import shapes { Limits, Object, TagVerdict, Thresholds }
import ./feeds { Feed }
import ./key_model { key_row, looks_like_data }
import ./values { items_in, keys_of, members_of, texts_at, type_of }

// `length` is that of the nearest list that the value is in, if there's one below the tag.
data Found { node: Node, length: Int = 0 }

// As far as a summary can tell, `count` values come from between `fewest` and `most` of the tagged
// objects, and at most `most_each` come from one.
data Bounds { count: Int, fewest: Int, most: Int, most_each: Int }

// The values at one position under one value of the tag. `lists` bounds the nearest lists that
// they're in, unless a dictionary is nearer.
data Part {
  tagged: Int,
  values: List<Found>,
  bounds: Bounds,
  lists: Bounds? = none,
  has_passed_possible_tag: Bool = false,
  may_be_pooled: Bool = true,
}

// The number of ways to say which values have a feature, without the tag and with it.
data Ways { feature: Text, without_tag: Nat, with_tag: Nat }

// A field cuts the ways from `before` to `after`.
data Score { features: Size, predicted: List<Ways>, before: Nat, after: Nat }

const types: List<Str> = ["null", "boolean", "number", "text", "list", "object"]

fn whole(n: Int) -> Nat { Nat.from_u64(u64(n)) }

fn choose(n: Int, k: Int) -> Nat {
  var ways = whole(1)
  for at in 1..=k {
    ways = ways.mul(whole(n - k + at)).div_rem(whole(at))?.quotient else panic("`at` isn't 0")
  }

  ways
}

fn Bounds.keeping(self, count: Int) -> Bounds {
  var fewest = max(0, @fewest - (@count - count))
  while fewest * @most_each < count { fewest += 1 }
  Bounds { count, fewest, most: min(@most, count), most_each: @most_each }
}

// An item of a list of n is 1/n of a list. Returns the sum of those fractions, rounded up.
fn lists_filled(values: [Found]) -> Int {
  var above = whole(0), below = whole(1), lists = 0
  for length in Set.of(values.map(value => value.length)) {
    items = whole(values.count(value => value.length == length))
    above = above.mul(whole(length)).add(items.mul(below))
    below = below.mul(whole(length))
  }

  while below.mul(whole(lists)).compare(above) < 0 { lists += 1 }
  lists
}

fn Part.nodes(self) -> List<Node> { @values.map(value => value.node) }

// Keeps some of a part's values, or one field of each.
fn Part.keeping(self, take values: List<Found>) -> Part {
  var bounds = @bounds.keeping(values.size)
  if @lists is some(lists) {
    bounds.fewest = max(bounds.fewest, lists.keeping(lists_filled(values)).fewest)
  }

  Part { ..self, values, bounds }
}

fn Part.only(self, is_kept: fn(Node) -> Bool) -> Part {
  @keeping(@values.filter(value => is_kept(value.node)))
}

fn Part.field(self, key: Str) -> Part {
  from self

  @keeping(@values.filter_map(value => value.node.get(key).map(node => Found { ..value, node })))
}

// Goes down to the contents of a part's lists, or else of its dictionaries, without `left_out`.
fn Part.opening(self, is_list: Bool, left_out: [Text] = []) -> Part {
  from self

  var values = List<Found>(), lengths = List<Int>()
  for value in @values {
    members = members_of(value.node)
    contents = if is_list {
      items_in([value.node])
    } else {
      members.filter(member => not left_out.any(key => key == member.name)).map(each => each.value)
    }

    for node in contents { values.push(Found { node, length: contents.size }) }
    lengths.push(if is_list { contents.size } else { members.size })
  }

  lengths.retain(length => length > 0)
  holders = @bounds.keeping(lengths.size)
  most_each = holders.most_each * (lengths.max() else 0)
  all = Bounds { ..holders, count: lengths.sum(), most_each }
  gone = left_out.count(key => @holders(key) > 0)
  is_in_each = lengths.all(length => length > gone)
  bounds = if is_in_each { Bounds { ..all, count: values.size } } else { all.keeping(values.size) }
  Part { ..self, values, bounds, lists: if is_list { holders } else { none } }
}

fn Part.holders(self, key: Str) -> Int { @values.count(value => value.node.get(key) is not none) }

fn Part.filled(self) -> Int {
  @values.count(value => not members_of(value.node).is_empty())
}

fn Part.names(self) -> List<Text> { keys_of(@nodes()).filter(key => not looks_like_data(key)) }

fn Part.steady_names(self, thresholds: Thresholds) -> List<Text> {
  objects = @filled()
  if objects < thresholds.min_changing_objects { return [] }
  @names().filter(name => 100 * (objects - @holders(name)) <= thresholds.rare_key_percent * objects)
}

fn Part.often_has(self, key: Str, thresholds: Thresholds) -> Bool {
  @holders(key) > 1 and 100 * @holders(key) > thresholds.rare_key_percent * @filled()
}

// Returns the number of objects that count, and the least and the most that have the feature.
fn scaled(having: Bounds, lacking: Bounds, asked: Bounds) -> (Int, Int, Int)? {
  if asked.count == 0 { return none }
  if having.count == 0 { return (asked.fewest, 0, 0) }
  if lacking.count == 0 { return (asked.fewest, asked.fewest, asked.fewest) }
  if asked.most == 1 { return none }
  least = min(having.fewest, asked.most - 1)
  (asked.most, least, max(least, asked.most - lacking.fewest))
}

// `ask` returns none for a value that the question isn't asked of.
fn ways_for(feature: Str, parts: [Part], made: Feed, ask: fn(Node) -> Bool?) -> List<Ways> {
  shares = parts.filter_map(part => {
    asked = part.only(value => ask(value) is not none)
    having = asked.only(value => ask(value) == true)
    lacking = asked.only(value => ask(value) == false)
    (size, least, most) = try scaled(having.bounds, lacking.bounds, asked.bounds)
    (size, least, most, part.tagged)
  })

  never_have = shares.filter(share => share.1 == 0)
  mixed = shares.filter(share => share.1 != 0 and share.1 != share.0)
  (size, mixed_size) = (shares.sum(share => share.0), mixed.sum(share => share.0))
  pure_size = size - mixed_size
  pure_having = pure_size - never_have.sum(share => share.0)

  // Objects that are in doubt have the feature for as long as the pure values have it more often.
  var mixed_having = mixed.sum(share => share.1)
  while pure_size > 0
      and mixed_having < mixed.sum(share => share.2)
      and (mixed_having + 1) * pure_size <= pure_having * mixed_size {
    mixed_having += 1
  }

  having = pure_having + mixed_having
  if shares.size <= 1 or having <= 1 or having >= size - 1 { return [] }

  with_tag = choose(shares.size, never_have.size)
    .mul(choose(shares.size - never_have.size, mixed.size))
    .mul(choose(mixed_size, mixed_having))

  // If some values give one answer in all their objects, and the rest never do, all objects count.
  always_have = shares.filter(share => share.1 == share.0)
  is_sure = mixed.is_empty() and [always_have, never_have].any(giving => {
    tagged = giving.sum(share => share.3)
    tagged >= made.thresholds.min_changing_objects and giving.sum(share => share.0) == tagged
  })

  without_tag = if is_sure {
    choose(shares.sum(share => share.3), always_have.sum(share => share.3))
  } else {
    choose(size, having)
  }

  [Ways { feature, without_tag, with_tag }]
}

fn step(key: Str) -> Text {
  is_plain =
    key.bytes.first() is some('a'..='z') and key.bytes.all(c => c.is_letter() or c.is_digit())
  if is_plain { ".{key}" } else { "[\"{key}\"]" }
}

fn has_possible_tag(objects: [Node], limits: Limits) -> Bool {
  keys = keys_of(objects)
  keys.size <= limits.max_keys and keys.any(key => {
    texts = texts_at(key, objects)
    objects.all(object => object.at(key).as_text() is not none)
      and (limits.tag_names?.has(key) else true)
      and texts.all(text => text.size <= limits.max_tag_bytes)
      and 2 <= texts.size <= min(limits.max_tag_values, objects.size - 1)
  })
}

fn object_features(path: Str, records: [Part], dictionaries: [Part], made: Feed) -> List<Ways> {
  all = records + dictionaries
  named = dictionaries.filter(part => part.names().size <= made.limits.max_keys)
  var fixed = List<Text>()
  if 0 < dictionaries.size == named.size {
    fixed = Set.of(all.flat_map(part => part.steady_names(made.thresholds)))
      .keys()
      .filter(name => all.count(part => part.often_has(name, made.thresholds)) > 1)
  }

  var found = List<Ways>(), fields = Set.of(keys_of(records.flat_map(part => part.nodes())))
  for part in named {
    if part.has_passed_possible_tag { fields.extend(part.steady_names(made.thresholds)) }
  }

  for key in fields {
    asked = if looks_like_data(key) { copy records } else { records + named }
    found += ways_for(
      "{path}{step(key)} present",
      asked,
      made,
      object => object.get(key) is not none,
    )
    if fixed.has(key) { continue }
    by_key = records.map(part => Part {
      ..part.field(key),
      may_be_pooled: part.may_be_pooled and dictionaries.is_empty(),
    })

    found += value_features("{path}{step(key)}", by_key, made)
  }

  for name in fixed {
    found += value_features("{path}{step(name)}", all.map(part => part.field(name)), made)
  }

  // A record is also taken for a dictionary, unless a name surely tells it from those.
  var pooled = copy dictionaries
  for part in records {
    is_apart = named.size == dictionaries.size and part.names().any(name => {
      part.holders(name) == part.filled() and named.all(other => other.holders(name) == 0)
    })

    if part.may_be_pooled and not dictionaries.is_empty() and not is_apart { pooled.push(part) }
  }

  found + value_features("{path}.*", pooled.map(part => part.opening(false, fixed)), made)
}

fn value_features(path: Str, parts: [Part], made: Feed) -> List<Ways> {
  if parts.all(part => part.values.is_empty()) { return [] }

  var found = List<Ways>(), records = List<Part>(), dictionaries = List<Part>()
  for at, type in types[..types.size - 1] {
    found += ways_for("{path} {type}", parts, made, value => {
      if types[..at].has(type_of(value)) { none } else { some(type_of(value) == type) }
    })
  }

  for part in parts {
    var objects = part.only(value => type_of(value) == "object")
    if has_possible_tag(objects.nodes(), made.limits) { objects.has_passed_possible_tag = true }
    is_dictionary = key_row(objects.nodes(), made.limits, made.thresholds).1
    if is_dictionary { dictionaries.push(objects) } else { records.push(objects) }
  }

  found
    + value_features("{path}[*]", parts.map(part => part.opening(is_list: true)), made)
    + object_features(path, records, dictionaries, made)
}

// A tag saves p% of the bits if with_tag^100 <= without_tag^(100 - p).
fn is_predicted(ways: Ways, thresholds: Thresholds) -> Bool {
  ways.with_tag.compare(ways.without_tag) < 0
    and ways.with_tag.pow(100).compare(ways.without_tag.pow(100 - thresholds.min_saved_percent))
      <= 0
}

fn score_of(tag: Str, objects: [Node], rivals: Int, made: Feed) -> Score {
  parts = texts_at(tag, objects).map(text => {
    values = objects.filter(object => object.at(tag).as_text() == text)
    bounds = Bounds { count: values.size, fewest: values.size, most: values.size, most_each: 1 }
    Part { tagged: values.size, values: values.map(node => Found { node }), bounds }
  })

  features = object_features("", parts, [], made)
  predicted = features.filter(ways => is_predicted(ways, made.thresholds))
  var best = Score {
    features: features.size,
    predicted: predicted.sorted_by(ways => ways.feature[..]),
    before: whole(1),
    after: whole(rivals),
  }

  // The field counts one or more of the features that it predicts, whichever do the most for it.
  var strongest = copy predicted, before = whole(1), after = whole(rivals)
  strongest.sort_with((a, b) => is_greater(a.without_tag, a.with_tag, b.without_tag, b.with_tag))
  for at, ways in strongest {
    before = before.mul(ways.without_tag)
    after = after.mul(ways.with_tag)
    charged = after.mul(choose(features.size, at + 1))
    if at == 0 or is_greater(before, charged, best.before, best.after) {
      best.before = before
      best.after = charged
    }
  }

  best
}

// True if a / b is greater than c / d.
fn is_greater(a: Nat, b: Nat, c: Nat, d: Nat) -> Bool { a.mul(d).compare(c.mul(b)) > 0 }

fn Score.is_enough(self, thresholds: Thresholds) -> Bool {
  @predicted.size > 0 and @before.compare(@after.shl(thresholds.min_tag_bits)) >= 0
}

fn Score.beats(self, other: Score) -> Bool {
  is_greater(@before, @after, other.before, other.after)
}

fn log2(ways: Nat) -> F64 {
  dropped = max(0, ways.bit_length() - 60)
  F64(ways.shr(dropped).to_u64() else panic("60 bits are left")).log2() + F64(dropped)
}

fn is_close(bits: F64, exact: F64) -> Bool { (bits - exact).abs() < 1e-9 }

// Checks the score and the verdict of each field that's within the limits. The recount has already
// checked which those are.
pub fn audit_tags(object: Object, objects: [Node], made: Feed) {
  allowed = object.tags.filter(tag => tag.verdict != :over_limits)
  rivals = allowed.filter(tag => texts_at(tag.name, objects).size > 1)
  for tag in allowed {
    expect (tag.verdict == :one_value) == (texts_at(tag.name, objects).size == 1)
    expect (tag.verdict == :one_value) == (tag.score is none)
  }

  scores = rivals.map(tag => score_of(tag.name, objects, rivals.size, made))
  for at, tag in rivals {
    exact = scores[at]
    is_best = scores[..at].all(other => not other.is_enough(made.thresholds) or exact.beats(other))
      and scores[at..].all(other => not other.is_enough(made.thresholds) or not other.beats(exact))
    verdict: TagVerdict = if not exact.is_enough(made.thresholds) {
      :too_weak
    } else if is_best {
      :chosen
    } else {
      :outdone
    }

    expect tag.verdict == verdict

    // Whatever the scores say, an id is never the tag.
    if texts_at(tag.name, objects).size == objects.size { expect tag.verdict == :too_weak }

    score = tag.score else panic("it has several values")
    predicted = score.predicted
      .map(each => ("{each.path} {each.question.name}", each.cost))
      .sorted_by(each => each.0[..])
    expect score.features == exact.features
    expect predicted.map(each => copy each.0) == exact.predicted.map(ways => copy ways.feature)
    expect is_close(score.bits, log2(exact.before) - log2(exact.after))
    for place, (_, cost) in predicted {
      expect is_close(cost.without_tag, log2(exact.predicted[place].without_tag))
      expect is_close(cost.with_tag, log2(exact.predicted[place].with_tag))
    }
  }
}
