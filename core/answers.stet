// The count that a Tally holds for each Query, or none if it has dropped that detail. These are
// only for claims.

part of tally

// True if every count that this Tally still holds is the true count in these values.
pub spec fn Tally.summarizes(self, values: [Value]) -> Bool {
  have_unique_keys(values)
    and every query: Query { is_kept(@answer(query), count_in_all(values, query)) }
}

pub spec fn Breakdown.summarizes(self, values: [Value]) -> Bool {
  have_unique_keys(values) and every only: Tagged?, query: ObjectQuery {
    is_kept(@answer(only, query), count_in_objects(objects_in(values, only), query))
  }
}

// True if there's a variant for each value of the tag that some object has.
pub spec fn Groups.splits_into(self, variants: [(Text, Group)], tag: Text) -> Bool {
  (every variant in variants {
    @has_variant(variant.1, Tagged { name: tag, value: variant.0 })
  })
    and every only: Tagged {
      only.name != tag
        or @answer(only, :itself) == 0
        or any variant in variants { variant.0 == only.value }
    }
}

// True if a group holds the objects that have one value of the tag, without the tag.
pub spec fn Groups.has_variant(self, group: Group, only: Tagged) -> Bool {
  not group.fields.has(only.name) and every query: ObjectQuery {
    not query.avoids(only.name) or is_kept(group.answer(query), @answer(only, query))
  }
}

pub spec fn Tally.answer(self, query: Query) -> Int? {
  decreases (query.steps(), 0, 0)

  match query {
    :kind(kind) => @counts.count(kind)
    :in_items(inner) => if @lists is some(lists) { lists.items.answer(inner) } else { 0 }
    :in_object(only, inner) => if @objects is some(objects) {
      objects.breakdown.answer(only, inner)
    } else {
      0
    }
  }
}

pub spec fn Breakdown.answer(self, only: Tagged?, query: ObjectQuery) -> Int? {
  decreases (query.steps(), 4, 0)

  match self {
    :by_key(groups) => groups.answer(only, query)
    :pooled(pool) => if only is none { pool.answer(query) } else { none }
  }
}

pub spec fn Pool.answer(self, query: ObjectQuery) -> Int? {
  decreases (query.steps(), 2, 0)

  if any name: Text { query.singles_out(name) and not @keeps(name) } { return none }
  answer_with(@named, @others, query)
}

// The answer for a group, some of whose fields have had their values pooled in `others`. It only
// means something if the query singles out none of those.
pub spec fn answer_with(group: Group, others: Tally, query: ObjectQuery) -> Int? {
  decreases (query.steps(), 1, 0)

  :in_members(:all_but(_), inner) = query else return group.answer(query)
  (try group.answer(query)) + (try others.answer(inner))
}

pub spec fn Groups.answer(self, only: Tagged?, query: ObjectQuery) -> Int? {
  decreases (query.steps(), 3, 0)

  if any label, group in @by_label { share(@candidates, label, group, only, query) is none } {
    return none
  }

  add_shares(@candidates, @by_label.entry_list(), only, query)
}

// One group's part of the answer. It has a text for each candidate, as well as its fields.
pub spec fn share(
  candidates: Candidates,
  label: [Int],
  group: Group,
  only: Tagged?,
  query: ObjectQuery,
) -> Int? {
  decreases (query.steps(), 1, 0)

  if only is some(tag) {
    if try value_for(candidates, label, tag.name) != tag.value { return 0 }
  }

  (try group.answer(query)) + texts_picked(candidates, query) * group.count
}

pub spec fn Group.answer(self, query: ObjectQuery) -> Int? {
  decreases (query.steps(), 0, 0)

  match query {
    :itself => @count
    :in_members(:one(name), inner) => if @fields.get(name) is some(field) {
      field.answer(inner)
    } else {
      0
    }
    :in_members(keys, inner) => {
      if any name, field in @fields { keys.picks(name) and field.answer(inner) is none } {
        return none
      }

      add_answers(@fields.entry_list(), keys, inner)
    }
  }
}

// These two are plain sums, written like `count_in_all` for the same reason.
spec fn add_answers(fields: [MapEntry<Text, Tally>], keys: Keys, query: Query) -> Int {
  decreases (query.steps(), 1, fields.size)

  last = fields.last() else return 0
  add_answers(fields[..fields.size - 1], keys, query)
    + if keys.picks(last.key) { last.value.answer(query) else 0 } else { 0 }
}

spec fn add_shares(
  candidates: Candidates,
  entries: [MapEntry<List<Int>, Group>],
  only: Tagged?,
  query: ObjectQuery,
) -> Int {
  decreases (query.steps(), 2, entries.size)

  last = entries.last() else return 0
  add_shares(candidates, entries[..entries.size - 1], only, query)
    + (share(candidates, last.key, last.value, only, query) else 0)
}

proof fn answers_add_up(fields: [MapEntry<Text, Tally>], keys: Keys, query: Query) {
  about add_answers(fields, keys, query)
  claim add_answers(fields, keys, query)
    == fields.sum(field => if keys.picks(field.key) { field.value.answer(query) else 0 } else { 0 })
}

proof fn shares_add_up(
  candidates: Candidates,
  entries: [MapEntry<List<Int>, Group>],
  only: Tagged?,
  query: ObjectQuery,
) {
  about add_shares(candidates, entries, only, query)
  claim add_shares(candidates, entries, only, query)
    == entries.sum(entry => share(candidates, entry.key, entry.value, only, query) else 0)
}

// The number of candidates whose texts a query picks.
pub spec fn texts_picked(candidates: Candidates, query: ObjectQuery) -> Int {
  match query {
    :in_members(:one(name), :kind(:text)) => if candidates.has(name) { 1 } else { 0 }
    :in_members(keys, :kind(:text)) => count_picked(candidates.keys(), keys)
    else => 0
  }
}

pub spec fn count_picked(names: [Text], keys: Keys) -> Int { names.count(name => keys.picks(name)) }

// The text that a label stands for in one field, or none if that isn't a candidate.
pub spec fn value_for(candidates: Candidates, label: [Int], name: Text) -> Text? {
  at = try candidates.position(name)
  candidates.value_at(at).keys().get(try label.get(at))
}

// True if a label has the position of one of its values for each candidate.
pub spec fn is_label(candidates: Candidates, label: [Int]) -> Bool {
  label.size == candidates.size
    and every at in 0..label.size { 0 <= label[at] < candidates.value_at(at).size }
}

// True if none of a group's fields is a candidate.
pub spec fn are_apart(candidates: Candidates, group: Group) -> Bool {
  every name, _ in group.fields { not candidates.has(name) }
}

// The answer of a list of groups with their labels.
spec fn shares(
  candidates: Candidates,
  entries: [(List<Int>, Group)],
  only: Tagged?,
  query: ObjectQuery,
) -> Int? {
  if any entry in entries { share(candidates, entry.0, entry.1, only, query) is none } {
    return none
  }

  entries.sum(entry => share(candidates, entry.0, entry.1, only, query) else 0)
}

// The same as `texts_picked`, for a list of names.
spec fn texts_among(names: [Text], query: ObjectQuery) -> Int {
  match query {
    :in_members(:one(name), :kind(:text)) => if names.has(name) { 1 } else { 0 }
    :in_members(keys, :kind(:text)) => count_picked(names, keys)
    else => 0
  }
}

// True if the candidates are the same, and have only had values added at the end.
spec fn extends(after: Candidates, before: Candidates) -> Bool {
  after.size == before.size and every at in 0..before.size {
    after.key_at(at) == before.key_at(at)
      and before.value_at(at).keys().is_prefix_of(after.value_at(at).keys())
  }
}

// True if this is the split of the first `done` candidates.
spec fn Split.is_of(self, all: Candidates, keeps: [Bool], done: Int) -> Bool {
  0 <= done <= all.size
    and keeps.size == all.size
    and @positions.size == @candidates.size
    and (every keys: Keys {
      count_picked(@candidates.keys(), keys) + count_picked(@dropped.keys(), keys)
        == count_picked(all.keys()[..done], keys)
    })
    and (every at, position in @positions {
      0 <= position < done
        and @candidates.key_at(at) == all.key_at(position)
        and identical(@candidates.value_at(at), all.value_at(position))
    })
    and every name: Text {
      @candidates.has(name) == (all.position(name) is some(at) and at < done and keeps[at])
        and @dropped.has(name) == (all.position(name) is some(at) and at < done and not keeps[at])
    }
}

// True if a group has had these members added to its fields, apart from the candidates.
spec fn has_added(after: Group, before: Group, candidates: Candidates, members: [Member]) -> Bool {
  every query: ObjectQuery {
    if query is :in_members(keys, inner) {
      is_sum(
        after.answer(query),
        before.answer(query),
        count_outside(candidates, members, keys, inner),
      )
    }
  }
}

// The same for a pool, which has no candidates.
spec fn Pool.has_added(self, before: Pool, members: [Member]) -> Bool {
  every keys: Keys, query: Query {
    is_sum(
      @answer(:in_members(keys, query)),
      before.answer(:in_members(keys, query)),
      members.sum(member => if keys.picks(member.name) {
        count_in(member.value, query)
      } else {
        0
      }),
    )
  }
}

// True if a query can still be answered once the fields that aren't in `kept` have been pooled.
pub spec fn survives(query: ObjectQuery, fields: Map<Text, Tally>, kept: Set<Text>) -> Bool {
  every name, _ in fields { kept.has(name) or not query.singles_out(name) }
}

// What the first `done` of these fields add to a group's answer.
spec fn fields_answer(fields: Map<Text, Tally>, done: Int, query: ObjectQuery) -> Int? {
  match query {
    :itself => 0
    :in_members(:one(name), inner) => {
      if fields.position(name) is some(at) and at < done {
        fields.value_at(at).answer(inner)
      } else {
        0
      }
    }
    :in_members(keys, inner) => {
      first = fields.entry_list()[..done.clamp(0, fields.size)]
      if any field in first { keys.picks(field.key) and field.value.answer(inner) is none } {
        return none
      }

      first.sum(field => if keys.picks(field.key) { field.value.answer(inner) else 0 } else { 0 })
    }
  }
}

// True if an object has the text at this position of this candidate's values.
spec fn holds(candidates: Candidates, at: Int, position: Int, members: [Member]) -> Bool {
  0 <= at < candidates.size
    and 0 <= position < candidates.value_at(at).size
    and any member in members {
      member.name == candidates.key_at(at)
        and member.value == :text(candidates.value_at(at).key_at(position))
    }
}

// The true count in the members that aren't candidates.
spec fn count_outside(candidates: Candidates, members: [Member], keys: Keys, query: Query) -> Int {
  members.sum(member => {
    if not candidates.has(member.name) and keys.picks(member.name) {
      count_in(member.value, query)
    } else {
      0
    }
  })
}
