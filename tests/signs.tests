// Makes up feeds in which the variant "a" always has a field, a few levels down, that "b" has
// nowhere. Each variant's way of holding each level is drawn apart from the other's, so records and
// dictionaries meet at any level.

import random { Rng }
import ./feeds { Feed, two_variants }
import ./holders { Holder, list_of, object_of }

// Which ids a variant's objects have. Only new ones make them dictionaries.
type Ids = new | one | two | one_of_three_names

// What a variant's objects have beside a name.
type Company = nothing | new_ids | rare_names

// The way down goes through a list's items, a record's name or a dictionary's ids. With
// `has_total`, there's a name beside the ids, which doesn't lead to the field.
data Level {
  holder: Holder,
  company: List<Company>,
  is_in_half_of_b: Bool,
  ids: List<Ids>,
  has_total: Bool,
}

// What the objects at the bottom have beside the field. A payload's fields depend on a tag, which
// is its own or is in an object above it. They're all of one type, and so look like a dictionary's.
type Payload = plain | own_tag | tag_above

pub fn signed_feed(seed: u64, most_levels: Size = 3, has_sign: Bool = true) -> Feed {
  var rng = random.new(seed)
  levels = List.filled_by(rng.below(most_levels + 1), at => Level {
    holder: [Holder.list, :dictionary, :record][rng.below(3)],
    company: List.filled_by(2, _ => Company.all[rng.below(Company.all.size)]),
    is_in_half_of_b: at == 0 and rng.below(3) == 0,
    ids: any_ids(edit rng),
    has_total: rng.below(3) == 0,
  })

  payload = Payload.all[rng.below(Payload.all.size)]
  (kinds, sign) = (2 + rng.below(5), [`"x"`, "null"][rng.below(2)])
  samples = two_variants((at, is_a) => {
    sample = Sample { variant: at % 2, number: at / 2, payload, kind: at / 2 % kinds, sign }
    sample.value(edit rng, levels, has_sign and is_a)
  })

  Feed { samples }
}

data Sample { variant: Size, number: Size, payload: Payload, kind: Size, sign: Str }

fn Sample.bottom(self, has_sign: Bool) -> Text {
  only = if has_sign { "\"only\":{@sign}," } else { "" }
  if @payload == :plain { return "\{{only}\"both\":1}" }

  tag = "\"kind\":\"{@kind}\""
  fields = List.filled_by(4, at => "\"f{@kind}x{at}\":\"x\"").join(",")
  if @payload == :own_tag { "\{{only}{tag},{fields}}" } else { "\{{tag},\"in\":\{{only}{fields}}}" }
}

fn Sample.value(self, edit rng: Rng, levels: [Level], has_sign: Bool) -> Text {
  level = levels.first() else return @bottom(has_sign)
  rest = levels[1..]
  if level.holder == :list {
    return list_of(List.filled_by(1 + rng.below(2), _ => @value(edit rng, rest, has_sign)))
  }

  // Only some of the keys lead to the sign.
  var leading = List<Text>(), others = List<Text>()
  if level.holder == :dictionary {
    leading = match level.ids[@variant] {
      :new => new_ids(edit rng, 2 + rng.below(2))
      :one => ["1"]
      :two => ["1", "2"]
      :one_of_three_names => [["north", "south", "east"][rng.below(3)]]
    }

    if level.has_total { others.push("total") }
  } else {
    is_left_out = level.is_in_half_of_b and @variant == 1 and @number % 2 == 0
    if not is_left_out { leading.push("main") }
    others = company_keys(edit rng, level.company[@variant])
  }

  object_of(
    leading.map(key => (key, @value(edit rng, rest, has_sign)))
      + others.map(key => (key, @value(edit rng, rest, false)))
  )
}

// At least one variant has dictionaries.
fn any_ids(edit rng: Rng) -> List<Ids> {
  var ids: List<Ids> = [:new, Ids.all[rng.below(Ids.all.size)]]
  rng.shuffle(edit ids)
  ids
}

fn company_keys(edit rng: Rng, company: Company) -> List<Text> {
  match company {
    :nothing => []
    :new_ids => new_ids(edit rng, 2)
    :rare_names => List.filled_by(2, at => "name{at}x{rng.below(20)}")
  }
}

fn new_ids(edit rng: Rng, count: Size) -> List<Text> {
  List.filled_by(count, at => "{at}-{rng.below(1_000_000)}")
}
