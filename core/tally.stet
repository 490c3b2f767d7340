// Gathers the counts of keys and types at every position of some documents.
//
// A Tally depends only on which values it was given, and not on their order or batching. Only the
// order of the entries in its Maps and Weights does, so nothing that reads a Tally may depend on
// that.
//
// Detail is dropped when a limit is passed. Each limit is one that more values can never bring a
// Tally back under, so the same detail is dropped whichever way the values arrive.

part answers, groups, invariants, pool, proofs/groups

import ./counts { Counts, Kind }
import ./keys { looks_like_data }
import ./proofs/counting { count_in_objects }
import ./queries {
  Keys, ObjectQuery, Query, Tagged, count_in, count_in_all, is_kept, is_sum, values_at,
}
import ./ranges { Extent }
import ./reading { Members, Node }
import ./settings { Limits }
import ./truth { objects_in }
import ./values { Member, Value, are_distinct, have_unique_keys, lookup }
import ./weights { Amount, Weight, Weights, weight_of_item }

// The values at one position. An empty list shows only in `counts` and `weights`. An empty object
// is also counted in a group, since it lacks every key.
pub data Tally {
  counts: Counts = Counts {},
  weights: Weights = Weights.new(),
  numbers: Box<Extent>? = none,
  lists: Box<Lists>? = none,
  objects: Box<Objects>? = none,
}

pub fn Tally.is_nested(self) -> Bool { @lists is not none or @objects is not none }

pub data Lists { lengths: Lengths = Lengths {}, items: Tally = Tally {} }
pub data Objects { lengths: Lengths = Lengths {}, breakdown: Breakdown = :by_key(Groups {}) }

// Of some lists or objects, how many aren't empty, and the fewest and the most values that one of
// those holds.
pub data Lengths { filled: Size = 0, shortest: Size = 0, longest: Size = 0 }

fn Lengths.add(edit self, length: Size) {
  @merge(Lengths { filled: min(length, 1), shortest: length, longest: length })
}

pub fn Lengths.merge(edit self, other: Lengths) {
  if other.filled == 0 { return }
  @shortest = if @filled == 0 { other.shortest } else { min(@shortest, other.shortest) }
  @filled += other.filled
  @longest = max(@longest, other.longest)
}

// How the objects at a position are counted. They're pooled once they have more than `max_keys`
// keys.
pub type Breakdown = by_key(Groups) | pooled(Pool)

// True if some object has this key, and it hasn't been forgotten.
pub fn Breakdown.counts_key(self, key: Str) -> Bool {
  match self {
    :by_key(groups) => groups.keys.has(key)
    :pooled(pool) => pool.named.fields.has(key)
  }
}

// allow(may-not-terminate): it descends a sample, which the parser limits to `max_depth` levels.
pub fn Tally.add(edit self, node: Node, weight: Weight, limits: Limits) {
  claim @counts.total() == (old @counts).total() + 1
  claim if node.value().has_unique_keys() {
    every query: Query {
      is_sum(@answer(query), (old self).answer(query), count_in(node.value(), query))
    }
  }

  kind = node.kind()
  @counts.add(kind)
  @weights.add(kind, weight)
  if kind == :list and node.items().length() > 0 {
    edit lists = @ensure_lists()
    length = node.items().length()
    lists.lengths.add(length)
    lists.items.add_items(node.items(), weight_of_item(length), limits)
  } else if kind == :object {
    @ensure_objects().add(node.members(), weight, limits)
  } else if kind is :integer | :float {
    @add_number(node.number())
  }
}

fn Tally.add_number(edit self, written: Str) {
  if edit @numbers is some(extent) {
    extent.add(written)
  } else {
    @numbers = Box.of(Extent.new(written))
  }
}

fn Tally.add_items(edit self, items: reading.Items, weight: Weight, limits: Limits) {
  spec all = items.remaining()
  claim if Value.list(all).has_unique_keys() {
    every query: Query {
      is_sum(@answer(query), (old self).answer(query), all.sum(each => count_in(each, query)))
    }
  }

  for item in items {
    spec done = all.size - _rest.remaining().size

    invariant 0 <= done and _rest.remaining() == all[done..]
    invariant if Value.list(all).has_unique_keys() {
      every query: Query {
        is_sum(
          @answer(query),
          (old self).answer(query),
          all[..done].sum(each => count_in(each, query)),
        )
      }
    }

    @add(item, weight, limits)
  }
}

// allow(may-not-terminate): each call is a level further down the samples, whose depth is limited.
pub fn Tally.merge(edit self, take other: Tally, limits: Limits) {
  claim every kind: Kind {
    @counts.count(kind) == (old @counts).count(kind) + (old other.counts).count(kind)
  }

  claim every query: Query {
    is_sum(@answer(query), (old self).answer(query), (old other).answer(query))
  }

  claim @counts.total() == (old @counts).total() + (old other.counts).total()

  Tally { counts, weights, numbers, lists, objects } = take other
  @counts.merge(counts)
  @weights.merge(weights)
  if take numbers is some(theirs) {
    if edit @numbers is some(ours) { ours.merge(theirs.value) } else { @numbers = theirs }
  }

  if take lists is some(theirs) {
    if edit @lists is some(ours) {
      ours.lengths.merge(theirs.lengths)
      ours.items.merge(take theirs.value.items, limits)
    } else {
      @lists = theirs
    }
  }

  if take objects is some(theirs) {
    if edit @objects is some(ours) {
      ours.merge(take theirs.value, limits)
    } else {
      @objects = theirs
    }
  }
}

fn Tally.ensure_lists(edit self) -> edit Lists {
  if @lists is none { @lists = Box.of(Lists {}) }
  edit lists = @lists else panic("it was just set")
  lists.value
}

fn Tally.ensure_objects(edit self) -> edit Objects {
  if @objects is none { @objects = Box.of(Objects {}) }
  edit objects = @objects else panic("it was just set")
  objects.value
}

fn Objects.add(edit self, members: Members, weight: Weight, limits: Limits) {
  spec object = Value.object(members.remaining())
  claim if object.has_unique_keys() {
    every only: Tagged?, query: ObjectQuery {
      is_sum(
        @breakdown.answer(only, query),
        (old @breakdown).answer(only, query),
        count_in(object, :in_object(only, query)),
      )
    }
  }

  @lengths.add(members.length())

  // The keys are noted first, so that one huge dictionary isn't counted key by key.
  if edit @breakdown is :by_key(groups) { note_keys(edit groups.keys, members, limits) }
  @pool_if_over(limits)
  match edit @breakdown {
    :by_key(groups) => groups.add(members, weight, limits)
    :pooled(pool) => pool.add(members, weight, limits)
  }
}

fn note_keys(edit keys: Set<Text>, members: Members, limits: Limits) {
  for member in members {
    keys.add(member.name)
    if keys.size > limits.max_keys { break }
  }
}

fn Objects.merge(edit self, take other: Objects, limits: Limits) {
  claim every only: Tagged?, query: ObjectQuery {
    is_sum(
      @breakdown.answer(only, query),
      (old @breakdown).answer(only, query),
      (old other.breakdown).answer(only, query),
    )
  }

  @lengths.merge(other.lengths)
  if edit @breakdown is :by_key(ours) and other.breakdown is :by_key(_) {
    :by_key(theirs) = take other.breakdown else panic("it was just tested")
    ours.merge(theirs, limits)
    @pool_if_over(limits)
  } else {
    var pool = @take_pool(limits)
    pool.merge(other.breakdown.into_pool(limits), limits)
    @breakdown = :pooled(pool)
  }
}

fn Objects.pool_if_over(edit self, limits: Limits) {
  claim every only: Tagged?, query: ObjectQuery {
    is_kept(@breakdown.answer(only, query), (old @breakdown).answer(only, query))
  }

  if @breakdown is :by_key(groups) and groups.keys.size > limits.max_keys {
    @breakdown = :pooled(@take_pool(limits))
  }
}

fn Objects.take_pool(edit self, limits: Limits) -> Pool {
  claim every query: ObjectQuery {
    is_kept(result.answer(query), (old @breakdown).answer(none, query))
  }

  replace(edit @breakdown, :pooled(Pool {})).into_pool(limits)
}

fn Breakdown.into_pool(take self, limits: Limits) -> Pool {
  claim every query: ObjectQuery {
    is_kept(result.answer(query), (old self).answer(none, query))
  }

  match take self {
    :pooled(pool) => pool
    :by_key(groups) => Pool.of(groups.into_one(limits), limits)
  }
}
