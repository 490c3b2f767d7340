// Scores each field as a tag from the objects themselves. It counts ways in whole numbers of any
// size, where the package adds up logarithms, so nothing here is rounded.

import big { Nat }
import json { Node }
import shapes { Object, TagVerdict, Thresholds }
import ./feeds { Feed }
import ./key_model { key_row, looks_like_data }
import ./values { entries_in, items_in, keys_of, members_of, objects_in, texts_at, type_of }

// The values at one position under one value of the tag. As far as a summary can tell, they come
// from between `fewest` and `most` of the tagged objects, and at most `most_each` come from one.
data Part { values: List<Node>, fewest: Int, most: Int, most_each: Int }

// The number of ways to say which values have a feature, without the tag and with it.
data Ways { feature: Text, without_tag: Nat, with_tag: Nat }

// A field cuts the ways from `before` to `after`.
data Score { features: Size, predicted: List<Ways>, before: Nat, after: Nat }

const types: List<Str> = ["null", "boolean", "number", "text", "list", "object"]

fn whole(n: Int) -> Nat { Nat.from_u64(u64(n)) }

fn choose(n: Int, k: Int) -> Nat {
  var ways = whole(1)
  for at in 1..=k {
    ways = ways.mul(whole(n - k + at)).div_rem(whole(at))?.quotient else panic("`at` isn't 0")
  }

  ways
}

// Keeps some of a part's values.
fn Part.keeping(self, take values: List<Node>) -> Part {
  left_out = @values.size - values.size
  var fewest = max(0, @fewest - left_out)
  while fewest * @most_each < values.size { fewest += 1 }
  Part { fewest, most: min(@most, values.size), most_each: @most_each, values }
}

// Goes down to the `contents` of a part's lists or dictionaries.
fn Part.opening(self, take contents: List<Node>, length_of: fn(Node) -> Int) -> Part {
  filled = @keeping(@values.filter(value => length_of(value) > 0))
  longest = @values.map(value => length_of(value)).max() else 0
  Part { ..filled, values: contents, most_each: @most_each * longest }
}

// Returns the number of objects that count, and the least and the most that have the feature.
fn scaled(having: Part, lacking: Part, asked: Part) -> (Int, Int, Int)? {
  if asked.values.is_empty() { return none }
  if having.values.is_empty() { return (asked.fewest, 0, 0) }
  if lacking.values.is_empty() { return (asked.fewest, asked.fewest, asked.fewest) }
  if asked.most == 1 { return none }
  least = min(having.fewest, asked.most - 1)
  (asked.most, least, max(least, asked.most - lacking.fewest))
}

// `ask` returns none for a value that the question isn't asked of.
fn ways_for(feature: Str, parts: [Part], ask: fn(Node) -> Bool?) -> List<Ways> {
  shares = parts.filter_map(
    part => scaled(
      part.keeping(part.values.filter(value => ask(value) == true)),
      part.keeping(part.values.filter(value => ask(value) == false)),
      part.keeping(part.values.filter(value => ask(value) is not none)),
    )
  )

  never_have = shares.filter(share => share.1 == 0)
  mixed = shares.filter(share => share.1 != 0 and share.1 != share.0)
  (size, mixed_size) = (shares.sum(share => share.0), mixed.sum(share => share.0))
  pure_size = size - mixed_size
  pure_having = pure_size - never_have.sum(share => share.0)

  // Objects that are in doubt have the feature for as long as the pure values have it more often.
  var mixed_having = mixed.sum(share => share.1)
  while pure_size > 0
      and mixed_having < mixed.sum(share => share.2)
      and (mixed_having + 1) * pure_size <= pure_having * mixed_size {
    mixed_having += 1
  }

  having = pure_having + mixed_having
  if shares.size <= 1 or having <= 1 or having >= size - 1 { return [] }

  with_tag = choose(shares.size, never_have.size)
    .mul(choose(shares.size - never_have.size, mixed.size))
    .mul(choose(mixed_size, mixed_having))
  [Ways { feature, without_tag: choose(size, having), with_tag }]
}

fn step(key: Str) -> Text {
  is_plain =
    key.bytes.first() is some('a'..='z') and key.bytes.all(c => c.is_letter() or c.is_digit())
  if is_plain { ".{key}" } else { "[\"{key}\"]" }
}

fn field_features(path: Str, parts: [Part], dictionaries: [Part], made: Feed) -> List<Ways> {
  keys_of(parts.flat_map(part => copy part.values)).flat_map(key => {
    inner = parts.map(part => part.keeping(part.values.filter_map(each => each.get(key))))
    asked = if looks_like_data(key) { copy parts } else { parts + dictionaries }
    ways_for("{path}{step(key)} present", asked, object => object.get(key) is not none)
      + value_features("{path}{step(key)}", inner, made)
  })
}

fn value_features(path: Str, parts: [Part], made: Feed) -> List<Ways> {
  if parts.all(part => part.values.is_empty()) { return [] }

  var found = List<Ways>(), items = List<Part>(), records = List<Part>(), entries = List<Part>()
  var dictionaries = List<Part>()
  for at, type in types[..types.size - 1] {
    found += ways_for("{path} {type}", parts, value => {
      if types[..at].has(type_of(value)) { none } else { some(type_of(value) == type) }
    })
  }

  for part in parts {
    items.push(part.opening(items_in(part.values), value => items_in([value]).size))

    objects = objects_in(part.values)
    if key_row(objects, made.limits, made.thresholds).1 {
      entries.push(part.opening(entries_in(objects), value => members_of(value).size))
      if keys_of(objects).size <= made.limits.max_keys { dictionaries.push(part.keeping(objects)) }
    } else {
      records.push(part.keeping(objects))
    }
  }

  found
    + value_features("{path}[*]", items, made)
    + field_features(path, records, dictionaries, made)
    + value_features("{path}.*", entries, made)
}

// A tag saves p% of the bits if with_tag^100 <= without_tag^(100 - p).
fn is_predicted(ways: Ways, thresholds: Thresholds) -> Bool {
  ways.with_tag.compare(ways.without_tag) < 0
    and ways.with_tag.pow(100).compare(ways.without_tag.pow(100 - thresholds.min_saved_percent))
      <= 0
}

fn score_of(tag: Str, objects: [Node], rivals: Int, made: Feed) -> Score {
  parts = texts_at(tag, objects).map(text => {
    values = objects.filter(object => object.at(tag).as_text() == text)
    Part { fewest: values.size, most: values.size, most_each: 1, values }
  })

  features = field_features("", parts, [], made)
  predicted = features.filter(ways => is_predicted(ways, made.thresholds))
  var before = whole(1), after = whole(rivals).mul(choose(features.size, predicted.size))
  for ways in predicted {
    before = before.mul(ways.without_tag)
    after = after.mul(ways.with_tag)
  }

  Score {
    features: features.size,
    predicted: predicted.sorted_by(ways => ways.feature[..]),
    before,
    after,
  }
}

fn Score.is_enough(self, thresholds: Thresholds) -> Bool {
  @predicted.size > 0 and @before.compare(@after.shl(thresholds.min_tag_bits)) >= 0
}

fn Score.beats(self, other: Score) -> Bool {
  @before.mul(other.after).compare(other.before.mul(@after)) > 0
}

fn log2(ways: Nat) -> F64 {
  dropped = max(0, ways.bit_length() - 60)
  F64(ways.shr(dropped).to_u64() else panic("60 bits are left")).log2() + F64(dropped)
}

fn is_close(bits: F64, exact: F64) -> Bool { (bits - exact).abs() < 1e-9 }

// Checks the score and the verdict of each field that's within the limits. The recount has already
// checked which those are.
pub fn audit_tags(object: Object, objects: [Node], made: Feed) {
  allowed = object.tags.filter(tag => tag.verdict != :over_limits)
  rivals = allowed.filter(tag => texts_at(tag.name, objects).size > 1)
  for tag in allowed {
    expect (tag.verdict == :one_value) == (texts_at(tag.name, objects).size == 1)
    expect (tag.verdict == :one_value) == (tag.score is none)
  }

  scores = rivals.map(tag => score_of(tag.name, objects, rivals.size, made))
  for at, tag in rivals {
    exact = scores[at]
    is_best = scores[..at].all(other => not other.is_enough(made.thresholds) or exact.beats(other))
      and scores[at..].all(other => not other.is_enough(made.thresholds) or not other.beats(exact))
    verdict: TagVerdict = if not exact.is_enough(made.thresholds) {
      :too_weak
    } else if is_best {
      :chosen
    } else {
      :outdone
    }

    expect tag.verdict == verdict

    // Whatever the scores say, an id is never the tag.
    if texts_at(tag.name, objects).size == objects.size { expect tag.verdict == :too_weak }

    score = tag.score else panic("it has several values")
    predicted = score.predicted
      .map(each => ("{each.path} {each.question.name}", each.cost))
      .sorted_by(each => each.0[..])
    expect score.features == exact.features
    expect predicted.map(each => copy each.0) == exact.predicted.map(ways => copy ways.feature)
    expect is_close(score.bits, log2(exact.before) - log2(exact.after))
    for place, (_, cost) in predicted {
      expect is_close(cost.without_tag, log2(exact.predicted[place].without_tag))
      expect is_close(cost.with_tag, log2(exact.predicted[place].with_tag))
    }
  }
}
