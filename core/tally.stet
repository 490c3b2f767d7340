// Gathers the counts of keys and types at every position of some documents.
//
// A Tally depends only on which values it was given, and not on their order or batching. Only the
// order of the entries in its Maps does, so nothing that reads a Tally may depend on that.

import json
import ./counts { Counts, kind_of }

// The values at one position. An empty list or object shows only in `counts`.
pub data Tally {
  counts: Counts = Counts {},
  items: Box<Tally>? = none,
  filled_objects: Size = 0,  // The objects that aren't empty.
  fields: Map<Text, Tally> = Map(),
}

pub fn Tally.add(edit self, node: json.Node) {
  value = node.value()
  @counts.add(kind_of(value))
  if value is :list(items) {
    for item in items { @item_tally().add(item) }
  } else if value is :object(members) {
    if members.count() > 0 { @filled_objects += 1 }
    for member in members {
      @fields.get_or_insert(member.name, Tally {}).add(member.value)
    }
  }
}

pub fn Tally.merge(edit self, take other: Tally) {
  Tally { counts, items, filled_objects, fields } = take other
  @counts.merge(counts)
  if take items is some(theirs) { @item_tally().merge(take theirs.value) }
  @filled_objects += filled_objects
  for (name, field) in fields.into_list() { @fields.get_or_insert(name, Tally {}).merge(field) }
}

fn Tally.item_tally(edit self) -> edit Tally {
  if @items is none { @items = Box.of(Tally {}) }
  edit items = @items else panic("it was just set")
  items.value
}
