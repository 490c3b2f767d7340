// Gathers the counts of keys and types at every position of some documents.
//
// A Tally depends only on which values it was given, and not on their order or batching. Only the
// order of the entries in its Maps does, so nothing that reads a Tally may depend on that.
//
// Detail is dropped when a limit is passed. Each limit is one that more values can never bring a
// Tally back under, so the same detail is dropped whichever way the values arrive.

part groups

import ./counts { Counts, Kind }
import ./reading { Node }
import ./settings { Limits }

// The values at one position. An empty list or object shows only in `counts`.
pub data Tally {
  counts: Counts = Counts {},
  lists: Box<Lists>? = none,
  objects: Box<Objects>? = none,
}

// `filled` counts those that aren't empty.
pub data Lists { filled: Size = 0, items: Tally = Tally {} }
pub data Objects { filled: Size = 0, members: Members = :by_key(Groups {}) }

// Once there are more than `max_keys` keys, they're forgotten, and their values are pooled.
pub type Members = by_key(Groups) | pooled(Tally)

// allow(may-not-terminate): it descends a sample, which the parser limits to `max_depth` levels.
pub fn Tally.add(edit self, node: Node, limits: Limits) {
  claim @counts.total() == (old @counts).total() + 1

  kind = node.kind()
  @counts.add(kind)
  if kind == :list and not node.items().is_empty() {
    edit lists = @ensure_lists()
    lists.filled += 1
    for item in node.items() { lists.items.add(item, limits) }
  } else if kind == :object {
    @ensure_objects().add(node.members(), limits)
  }
}

// allow(may-not-terminate): each call is a level further down the samples, whose depth is limited.
pub fn Tally.merge(edit self, take other: Tally, limits: Limits) {
  claim every kind: Kind {
    @counts.count(kind) == (old @counts).count(kind) + (old other.counts).count(kind)
  }

  claim @counts.total() == (old @counts).total() + (old other.counts).total()

  Tally { counts, lists, objects } = take other
  @counts.merge(counts)
  if take lists is some(theirs) {
    if edit @lists is some(ours) {
      ours.filled += theirs.filled
      ours.items.merge(take theirs.value.items, limits)
    } else {
      @lists = theirs
    }
  }

  if take objects is some(theirs) {
    if edit @objects is some(ours) {
      ours.merge(take theirs.value, limits)
    } else {
      @objects = theirs
    }
  }
}

fn Tally.ensure_lists(edit self) -> edit Lists {
  if @lists is none { @lists = Box.of(Lists {}) }
  edit lists = @lists else panic("it was just set")
  lists.value
}

fn Tally.ensure_objects(edit self) -> edit Objects {
  if @objects is none { @objects = Box.of(Objects {}) }
  edit objects = @objects else panic("it was just set")
  objects.value
}

fn Objects.add(edit self, members: reading.Members, limits: Limits) {
  if not members.is_empty() { @filled += 1 }

  // The keys are noted first, so that one huge dictionary isn't counted key by key.
  if edit @members is :by_key(groups) {
    for member in members {
      groups.keys.add(member.name)
      if groups.keys.size > limits.max_keys { break }
    }
  }

  @pool_if_over(limits)
  match edit @members {
    :by_key(groups) => groups.add(members, limits)
    :pooled(values) => for member in members { values.add(member.node, limits) }
  }
}

fn Objects.merge(edit self, take other: Objects, limits: Limits) {
  @filled += other.filled
  if edit @members is :by_key(ours) and other.members is :by_key(_) {
    :by_key(theirs) = take other.members else panic("it was just tested")
    ours.merge(theirs, limits)
    @pool_if_over(limits)
  } else {
    var values = @take_values(limits)
    values.merge(other.members.into_values(limits), limits)
    @members = :pooled(values)
  }
}

fn Objects.pool_if_over(edit self, limits: Limits) {
  if @members is :by_key(groups) and groups.keys.size > limits.max_keys {
    @members = :pooled(@take_values(limits))
  }
}

fn Objects.take_values(edit self, limits: Limits) -> Tally {
  replace(edit @members, :pooled(Tally {})).into_values(limits)
}

// Pools the values of all the keys.
fn Members.into_values(take self, limits: Limits) -> Tally {
  match take self {
    :pooled(values) => values
    :by_key(groups) => groups.into_one(limits).into_values(limits)
  }
}
