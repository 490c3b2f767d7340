// Makes up feeds for the generated tests. They use few keys and values, so that these overlap, and
// an object's "t" usually decides its other keys, so that there are tags to find at every depth.

import json { Node }
import random { Rng }
import shapes { Limits, Schema, Thresholds }
import ./helpers { summary_of }
import ./holders { Holder, any_holder, list_of, object_of }
import ./number_model { close_numbers }

pub data Feed {
  samples: List<Text>,
  limits: Limits = Limits {},
  thresholds: Thresholds = Thresholds {},
}

pub fn Feed.infer(self) -> Schema { summary_of(@samples, @limits).infer(@thresholds) }

// Returns twenty samples of each of the variants "a" and "b", in turn. `value` is given a sample's
// number, and whether it's of "a".
pub fn two_variants(value: fn(Size, Bool) -> Text) -> List<Text> {
  List.filled_by(40, at => "\{\"t\":\"{["a", "b"][at % 2]}\",\"v\":{value(at, at % 2 == 0)}}")
}

const keys: List<Str> = ["a", "b", "c", "1", "2", ""]
const plain_names: List<Str> = ["a", "b", "c", "d", "e", "f", "g", "h", "i", "", "@id", "sha256"]
const data_names: List<Str> = ["7", "2nd", "x2027", "a1b2c3d4", "/", "a/b", "a@b", "b@"]
const scalars: List<Str> = ["null", "true", "1", "2.5", `"x"`, `"x"`, `"y"`, `"long"`]

// The limits are often low enough to be passed partway through the feed.
pub fn feed(seed: u64) -> Feed {
  var rng = random.new(seed)
  limits = Limits {
    max_keys: [2, 5, 7, 1000, 1000][rng.below(5)],
    max_tag_values: [0, 2, 3, 100, 100][rng.below(5)],
    max_tag_bytes: [1, 200, 200][rng.below(3)],
    tag_names: if rng.below(5) == 0 { Set<Text>.of(["t", "b"]) } else { none },
  }

  thresholds = any_thresholds(edit rng)
  noise = [0, 0, 2, 10, 60][rng.below(5)]
  var samples = List<Text>()
  for _ in 0..rng.below(40) { samples.push(object(edit rng, 3, noise)) }
  Feed { samples, limits, thresholds }
}

// Flat objects with keys from a larger stock, so that every row of the table for keys is reached.
pub fn keyed_feed(seed: u64) -> Feed {
  var rng = random.new(seed)
  stock = [plain_names + data_names, plain_names, plain_names, data_names][rng.below(4)]
  chosen = stock.filter(_ => rng.below(4) > 0)
  steady = [0, 0, 0, 1, 2, 20][rng.below(6)]
  percent = [5, 10, 25, 50][rng.below(4)]
  values = scalars[rng.below(3)..3 + rng.below(2)]

  var samples = List<Text>()
  for _ in 0..1 + rng.below(12) {
    var members = List<Text>()
    for at, key in chosen {
      if rng.below(100) < if at < steady { 90 } else { percent } {
        members.push("\"{key}\":{values[rng.below(values.size)]}")
      }
    }

    samples.push("\{{members.join(",")}}")
  }

  thresholds = if rng.below(2) == 0 { Thresholds {} } else { any_thresholds(edit rng) }
  Feed { samples, limits: Limits { max_keys: [10, 1000, 1000][rng.below(3)] }, thresholds }
}

// Every object has a tag, which usually decides the shape of its one other field. The noisy feeds
// above seldom keep a tag for long, so these are the ones that give the scores most to measure.
pub fn tagged_feed(seed: u64) -> Feed {
  var rng = random.new(seed)
  usual = List.filled_by(2 + rng.below(3), _ => shape(edit rng, 3))
  noise = [0, 10, 40][rng.below(3)]
  samples = List.filled_by(rng.below(25), _ => {
    variant = rng.below(usual.size)
    inner = if rng.below(100) < noise { shape(edit rng, 3) } else { copy usual[variant] }
    "\{\"t\":\"{variant}\",\"u\":\"{variant / 2}\",\"v\":{inner}}"
  })

  limits = Limits { max_keys: [3, 4, 1000][rng.below(3)] }
  Feed { samples, limits, thresholds: any_thresholds(edit rng) }
}

// The text fields have nothing to do with the shape. Up to three objects have a shape of their own,
// and repeat it many times, in lists and dictionaries up to two levels deep.
pub fn lopsided_feed(seed: u64, size: Size = 20) -> Feed {
  var rng = random.new(seed)
  holders = List.filled_by(1 + rng.below(2), _ => [Holder.dictionary, :list, :list][rng.below(3)])
  usual = shape(edit rng, 2)
  odd = 1 + rng.below(3)
  samples = List.filled_by(size, at => {
    var inner = if at < odd { shape(edit rng, 2) } else { copy usual }
    for holder in holders {
      inner = holder.wrap_copies(inner, 1 + rng.below(if at < odd { 20 } else { 2 }), "{at}")
    }

    "\{\"t\":\"{rng.below(2)}\",\"u\":\"{rng.below(1 + rng.below(6))}\",\"v\":{inner}}"
  })

  Feed { samples, thresholds: any_thresholds(edit rng) }
}

type Counterpart = one_shape | many_shapes | ids | names

// At one position, up to three levels down, the variant "a" always has a record with the field
// "only". The variant "b" has anything else: one shape, many, or a dictionary of ids or of names.
pub fn split_feed(seed: u64) -> Feed {
  var rng = random.new(seed)
  holders = List.filled_by(rng.below(4), _ => any_holder(edit rng))
  (other, usual) = (Counterpart.all[rng.below(Counterpart.all.size)], shape(edit rng, 2))
  samples = two_variants((at, is_a) => {
    var inner = match other {
      _ if is_a => `{"only":1}`
      :one_shape => copy usual
      :many_shapes => shape(edit rng, 2)
      :ids => Holder.dictionary.wrap_copies(usual, 1 + rng.below(3), "{at}")
      :names => Holder.dictionary.wrap_copies(usual, 1 + rng.below(3), "name{at}")
    }

    for holder in holders {
      count = if holder == :record { 1 } else { 1 + rng.below(2) }
      inner = holder.wrap_copies(inner, count, "{at}")
    }

    inner
  })

  Feed { samples }
}

// The variant "a" always has the field "only", a few levels down. Two to six samples of "b" are
// sure to go down as far, and the others stop at any level, with any plain value or an empty
// object.
pub fn thinning_feed(seed: u64) -> Feed {
  var rng = random.new(seed)
  holders = List.filled_by(1 + rng.below(3), _ => (any_holder(edit rng), 1 + rng.below(2)))
  whole = 2 + rng.below(5)
  samples = two_variants((at, is_a) => {
    is_whole = is_a or at / 2 < whole
    skipped = if is_whole { 0 } else { rng.below(holders.size + 1) }
    var inner = copy if is_a { `{"only":1}` } else { "\{}" }
    if not is_whole and rng.below(4) > 0 { inner = scalars[rng.below(scalars.size)] }
    for (holder, count) in holders[skipped..] { inner = holder.wrap_copies(inner, count, "{at}") }
    inner
  })

  Feed { samples }
}

// The variant "a" has records, and "b" has dictionaries of new ids, up to two levels down. Those
// may also have the records' fields, but never "only". The field "u" has nothing to do with either,
// and spreads the dictionaries over groups. There are often more ids than max_keys.
pub fn ids_feed(seed: u64) -> Feed {
  var rng = random.new(seed)
  id = ["#", "user-2027-#", "/users/#", "u#@example.com"][rng.below(4)]
  percents = List.filled_by(2, _ => [0, 0, 10, 90, 100][rng.below(5)])
  holders = List.filled_by(rng.below(3), _ => any_holder(edit rng))
  groups = 1 + rng.below(4)
  samples = List.filled_by(40, at => {
    var inner = List.filled_by(1 + rng.below(3), copy_at => {
      var members: List<Text> = [`"only":1`]
      if at % 2 == 1 {
        members = List.filled_by(3, n => "\"{id.replace("#", "{at}{copy_at}{n}")}\":1")
      }

      for place, member in [`"name":"n"`, `"age":1`] {
        if at % 2 == 0 or rng.below(100) < percents[place] { members.push(member) }
      }

      "\{{members.join(",")}}"
    })

    for holder in holders {
      inner = [holder.wrap(if holder == :list { inner[..] } else { inner[..1] }, "{at}")]
    }

    "\{\"t\":\"{["a", "b"][at % 2]}\",\"u\":\"{rng.below(groups)}\",\"v\":{inner[0]}}"
  })

  Feed { samples, limits: Limits { max_keys: 3 + rng.below(70) } }
}

// Each has the usual item of the variant "a", its odd one, and the item of "b". A # is 0, 1 or 2,
// so that the items have text fields that may be tags of their own.
const item_signs: List<(Str, Str, Str)> = [
  (`{"x":1}`, `{}`, `{}`),
  (`{"x":"#"}`, `{"y":1}`, `{"y":1}`),
  (`{"x":"#"}`, "null", `{}`),
  (`{"k":"#","x":[]}`, `{"k":"#"}`, `{"k":"#"}`),
  (`{"in":{"x":null}}`, `{"in":{}}`, `{"in":{}}`),
  (`{}`, `{"x":1}`, `{"x":1}`),
  (`{"x":2.5}`, `{"x":"#"}`, `{"x":"#"}`),
  ("null", "1", "1"),
]

type Spread = short | middling | any_scale | one_long

// Each variant has twenty lists, of any lengths up to `longest`. Nine in ten of the items of "a"
// differ from those of "b", by a field or by a type, and nothing else does.
pub fn uneven_feed(seed: u64, longest: Size = 1000) -> Feed {
  var rng = random.new(seed)
  (usual, odd, other) = item_signs[rng.below(item_signs.size)]
  spreads = List.filled_by(2, _ => Spread.all[rng.below(Spread.all.size)])
  holder = [none, some(Holder.record), :list][rng.below(3)]
  samples = two_variants((at, is_a) => {
    length = 1 + match spreads[at % 2] {
      :short => rng.below(3)
      :middling => rng.below(min(50, longest))
      :any_scale => rng.below(longest) >> rng.below(10)
      :one_long => if at >= 38 { longest - 1 } else { rng.below(min(12, longest)) }
    }

    // A tenth is rounded up in the first two lists, so a short one may have only the odd item.
    odd_ones = if at < 4 { length.ceil_div(10) } else { length / 10 }
    var items = List.filled_by(length, n => {
      item = if not is_a { other } else if n < odd_ones { odd } else { usual }
      item.replace("#", "{rng.below(3)}")
    })

    rng.shuffle(edit items)
    holder?.wrap([list_of(items)], "{at}") else list_of(items)
  })

  Feed { samples }
}

// Each object has an id, three text fields with few values, and ten optional fields that have
// nothing to do with those. If `has_variants`, the text field "t1" also decides two more keys.
pub fn noisy_samples(edit rng: Rng, size: Size, has_variants: Bool) -> List<Text> {
  var samples = List<Text>()
  for id in 0..size {
    variant = rng.below(2)
    var sample = "\{\"id\":\"{id}\",\"t1\":\"{variant}\""
    sample += ",\"t2\":\"{rng.below(3)}\",\"t3\":\"{rng.below(1 + rng.below(12))}\""
    for at, percent in [2, 5, 10, 20, 30, 50, 50, 70, 90, 98] {
      if rng.below(100) < percent { sample += ",\"optional{at}\":1" }
    }

    if has_variants { sample += ",\"only{variant}\":1" }
    samples.push(sample + "}")
  }

  samples
}

// There are `count` optional objects, each in `percent` of the samples. Each of their `fields` is
// there half of the time, and has one of the `values`.
pub data RareObjects { count: Size, percent: Int, fields: Size, values: List<Text> }

pub fn RareObjects.added_to(self, samples: [Text], edit rng: Rng) -> List<Text> {
  samples.map(sample => {
    var noisy = copy sample[..sample.size - 1]
    for at in 0..@count {
      if rng.below(100) >= @percent { continue }
      members = List.filled_by(@fields, n => ("f{n}", @values[rng.below(@values.size)]))
      noisy += ",\"rare{at}\":{object_of(members.filter(_ => rng.below(2) == 0))}"
    }

    noisy + "}"
  })
}

// The same feed with up to `most` optional objects, which have nothing to do with the rest of it.
// Their fields differ from one sample to the next, by being there or by their types.
pub fn with_rare_objects(made: Feed, seed: u64, most: Size = 120) -> Feed {
  var rng = random.new(seed)
  rare = RareObjects {
    count: 1 + rng.below(most),
    percent: [5, 10, 15, 30][rng.below(4)],
    fields: 1 + rng.below(7),
    values: if rng.below(2) == 0 { ["null"] } else { ["null", "true"] },
  }

  Feed { ..made, samples: rare.added_to(made.samples, edit rng) }
}

// The same feed with a field that has one shape in all the samples, or in nearly all.
pub fn with_even_field(made: Feed, seed: u64) -> Feed {
  var rng = random.new(seed)
  (usual, odd, percent) = (shape(edit rng, 3), shape(edit rng, 3), [0, 0, 20][rng.below(3)])
  samples = made.samples.map(sample => {
    "{sample[..sample.size - 1]},\"even\":{if rng.below(100) < percent { odd } else { usual }}}"
  })

  Feed { ..made, samples }
}

// The same feed with many different numbers, so that each position has a range of its own.
pub fn with_numbers(made: Feed, seed: u64) -> Feed {
  var rng = random.new(seed)
  stock = close_numbers(edit rng, 30)
  Feed {
    ..made,
    samples: made.samples.map(sample => renumbered(edit rng, json.parse(sample).root(), stock)),
  }
}

fn renumbered(edit rng: Rng, node: Node, stock: [Text]) -> Text {
  match node.value() {
    :number(_) => stock[rng.below(stock.size)]
    :list(items) => "[{items.map(item => renumbered(edit rng, item, stock)).join(",")}]"
    :object(members) => {
      parts =
        members.map(each => "{json.quote(each.name)}:{renumbered(edit rng, each.value, stock)}")
      "\{{parts.join(",")}}"
    }
    else => node.json()
  }
}

fn shape(edit rng: Rng, levels: Int) -> Text {
  kind = if levels == 0 { 0 } else { rng.below(4) }
  if kind == 0 { return scalars[rng.below(scalars.size)] }
  if kind == 1 {
    return list_of(List.filled_by(rng.below(4), _ => shape(edit rng, levels - 1)))
  }

  var members = List<(Text, Text)>()
  for key in keys {
    if rng.below(3) == 0 { members.push((key, shape(edit rng, levels - 1))) }
  }

  object_of(members)
}

fn any_thresholds(edit rng: Rng) -> Thresholds {
  Thresholds {
    min_dictionary_keys: rng.below(9),
    min_changing_objects: rng.below(9),
    min_tag_bits: rng.below(5),
    rare_key_percent: [25, 25, 0, 50, 100][rng.below(5)],
    min_saved_percent: [50, 50, 0, 25, 100][rng.below(5)],
  }
}

// `noise` is the chance in a hundred that each choice departs from the pattern.
fn object(edit rng: Rng, levels: Int, noise: Int) -> Text {
  variant = rng.below(3)
  var members = List<Text>()
  if rng.below(100) >= noise { members.push("\"t\":\"{variant}\"") }
  if rng.below(100) >= noise { members.push("\"u\":\"{rng.below(4).pow(2)}\"") }
  for at, key in keys {
    if (at % 3 == variant) != (rng.below(100) < noise) {
      kind = if rng.below(100) < noise { rng.below(6) } else { at }
      members.push("\"{key}\":{value(edit rng, kind, levels - 1, noise)}")
    }
  }

  rng.shuffle(edit members)
  "\{{members.join(",")}}"
}

fn value(edit rng: Rng, kind: Int, levels: Int, noise: Int) -> Text {
  if levels == 0 or kind > 2 { return scalars[rng.below(scalars.size)] }
  if kind == 0 { return object(edit rng, levels, noise) }

  var parts = List<Text>()
  for at in 0..rng.below(3) {
    part = value(edit rng, if rng.below(100) < noise { rng.below(6) } else { 0 }, levels, noise)
    parts.push(if kind == 1 { part } else { "\"{at}{rng.below(4)}\":{part}" })
  }

  if kind == 1 { "[{parts.join(",")}]" } else { "\{{parts.join(",")}}" }
}
