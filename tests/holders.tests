// Puts JSON values inside records, lists and dictionaries, for the made-up feeds.

import random { Rng }

pub type Holder = record | list | dictionary

pub fn any_holder(edit rng: Rng) -> Holder { Holder.all[rng.below(Holder.all.size)] }

// A record has the first of the values in its field "in". A list or a dictionary has them all, and
// the dictionary's keys start with `id`.
pub fn Holder.wrap(self, values: [Text], id: Str) -> Text {
  match self {
    :record => object_of([("in", values[0])])
    :list => list_of(values)
    :dictionary => object_of(List.filled_by(values.size, n => ("{id}-{n}", values[n])))
  }
}

pub fn Holder.wrap_copies(self, value: Str, count: Size, id: Str) -> Text {
  @wrap(List.filled(count, copy value), id)
}

pub fn list_of(items: [Text]) -> Text { "[{items.join(",")}]" }

// The keys mustn't need escaping.
pub fn object_of(members: [(Text, Text)]) -> Text {
  "\{{members.map(((key, value)) => "\"{key}\":{value}").join(",")}}"
}
