// The count that a Tally holds for each Query, or none if it has dropped that detail. These are
// only for claims.

part of tally

// True if every count that this Tally still holds is the true count in these values.
pub spec fn Tally.summarizes(self, values: [Value]) -> Bool {
  have_unique_keys(values)
    and every query: Query { is_kept(@answer(query), count_in_all(values, query)) }
}

pub spec fn Breakdown.summarizes(self, values: [Value]) -> Bool {
  have_unique_keys(values) and every only: Tagged?, query: ObjectQuery {
    is_kept(@answer(only, query), count_in_objects(objects_in(values, only), query))
  }
}

// True if there's a variant for each value of the tag that some object has.
pub spec fn Groups.splits_into(self, variants: [(Text, Group)], tag: Text) -> Bool {
  (every variant in variants {
    @has_variant(variant.1, Tagged { name: tag, value: variant.0 })
  })
    and every only: Tagged {
      only.name != tag
        or @answer(only, :itself) == 0
        or any variant in variants { variant.0 == only.value }
    }
}

// True if a group holds the objects that have one value of the tag, without the tag.
pub spec fn Groups.has_variant(self, group: Group, only: Tagged) -> Bool {
  not group.fields.has(only.name) and every query: ObjectQuery {
    not query.avoids(only.name) or is_kept(group.answer(query), @answer(only, query))
  }
}

pub spec fn Tally.answer(self, query: Query) -> Int? {
  decreases (query.steps(), 0, 0)

  match query {
    :kind(kind) => @counts.count(kind)
    :in_items(inner) => if @lists is some(lists) { lists.items.answer(inner) } else { 0 }
    :in_object(only, inner) => if @objects is some(objects) {
      objects.breakdown.answer(only, inner)
    } else {
      0
    }
  }
}

pub spec fn Breakdown.answer(self, only: Tagged?, query: ObjectQuery) -> Int? {
  decreases (query.steps(), 4, 0)

  match self {
    :by_key(groups) => groups.answer(only, query)
    :pooled(pool) => if only is none { pool.answer(query) } else { none }
  }
}

pub spec fn Pool.answer(self, query: ObjectQuery) -> Int? {
  decreases (query.steps(), 2, 0)

  if any name: Text { query.singles_out(name) and not @keeps(name) } { return none }
  answer_with(@named, @others, query)
}

// The answer for a group, some of whose fields have had their values pooled in `others`. It only
// means something if the query singles out none of those.
pub spec fn answer_with(group: Group, others: Tally, query: ObjectQuery) -> Int? {
  decreases (query.steps(), 1, 0)

  :in_members(:all_but(_), inner) = query else return group.answer(query)
  (try group.answer(query)) + (try others.answer(inner))
}

pub spec fn Groups.answer(self, only: Tagged?, query: ObjectQuery) -> Int? {
  decreases (query.steps(), 3, 0)

  if any label, group in @by_label { share(@candidates, label, group, only, query) is none } {
    return none
  }

  add_shares(@candidates, @by_label.entry_list(), only, query)
}

// One group's part of the answer. It has a text for each candidate, as well as its fields.
pub spec fn share(
  candidates: Candidates,
  label: [Int],
  group: Group,
  only: Tagged?,
  query: ObjectQuery,
) -> Int? {
  decreases (query.steps(), 1, 0)

  if only is some(tag) {
    if try value_for(candidates, label, tag.name) != tag.value { return 0 }
  }

  (try group.answer(query)) + texts_picked(candidates, query) * group.count
}

pub spec fn Group.answer(self, query: ObjectQuery) -> Int? {
  decreases (query.steps(), 0, 0)

  match query {
    :itself => @count
    :in_members(:one(name), inner) => if @fields.get(name) is some(field) {
      field.answer(inner)
    } else {
      0
    }
    :in_members(keys, inner) => {
      if any name, field in @fields { keys.picks(name) and field.answer(inner) is none } {
        return none
      }

      add_answers(@fields.entry_list(), keys, inner)
    }
  }
}

// These two are plain sums, written like `count_in_all` for the same reason.
spec fn add_answers(fields: [MapEntry<Text, Tally>], keys: Keys, query: Query) -> Int {
  decreases (query.steps(), 1, fields.size)

  last = fields.last() else return 0
  add_answers(fields[..fields.size - 1], keys, query)
    + if keys.picks(last.key) { last.value.answer(query) else 0 } else { 0 }
}

spec fn add_shares(
  candidates: Candidates,
  entries: [MapEntry<List<Int>, Group>],
  only: Tagged?,
  query: ObjectQuery,
) -> Int {
  decreases (query.steps(), 2, entries.size)

  last = entries.last() else return 0
  add_shares(candidates, entries[..entries.size - 1], only, query)
    + (share(candidates, last.key, last.value, only, query) else 0)
}

proof fn answers_add_up(fields: [MapEntry<Text, Tally>], keys: Keys, query: Query) {
  about add_answers(fields, keys, query)
  claim add_answers(fields, keys, query)
    == fields.sum(field => if keys.picks(field.key) { field.value.answer(query) else 0 } else { 0 })
}

proof fn shares_add_up(
  candidates: Candidates,
  entries: [MapEntry<List<Int>, Group>],
  only: Tagged?,
  query: ObjectQuery,
) {
  about add_shares(candidates, entries, only, query)
  claim add_shares(candidates, entries, only, query)
    == entries.sum(entry => share(candidates, entry.key, entry.value, only, query) else 0)
}

// The number of candidates whose texts a query picks.
pub spec fn texts_picked(candidates: Candidates, query: ObjectQuery) -> Int {
  match query {
    :in_members(:one(name), :kind(:text)) => if candidates.has(name) { 1 } else { 0 }
    :in_members(keys, :kind(:text)) => count_picked(candidates.keys(), keys)
    else => 0
  }
}

pub spec fn count_picked(names: [Text], keys: Keys) -> Int { names.count(name => keys.picks(name)) }

// The text that a label stands for in one field, or none if that isn't a candidate.
pub spec fn value_for(candidates: Candidates, label: [Int], name: Text) -> Text? {
  at = try candidates.position(name)
  candidates.value_at(at).keys().get(try label.get(at))
}
