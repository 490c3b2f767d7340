// The lemmas that show that a change to one label or one group keeps a Groups' answers right.

part of tally

proof fn extending_keeps_answers(after: Groups, before: Groups) {
  require extends(after.candidates, before.candidates), identical(after.by_label, before.by_label)
  claim every only: Tagged?, query: ObjectQuery {
    after.answer(only, query) == before.answer(only, query)
  } by {
    extending_keeps_answer(after, before, only, query)
  }
}

proof fn extending_keeps_answer(after: Groups, before: Groups, only: Tagged?, query: ObjectQuery) {
  require extends(after.candidates, before.candidates), identical(after.by_label, before.by_label)
  claim after.answer(only, query) == before.answer(only, query)

  prove every label, group in before.by_label {
    share(after.candidates, label, group, only, query)
      == share(before.candidates, label, group, only, query)
  }
}

proof fn adding_an_object(
  after: Groups,
  before: Groups,
  label: List<Int>,
  earlier: Group,
  members: [Member],
) {
  require identical(after.candidates, before.candidates),
    differs_only_at(after.by_label, before.by_label, label)
  require identical(earlier, before.by_label.get(label) else Group {})
  require are_distinct(members),
    every at, position in label { holds(after.candidates, at, position, members) }
  require after.by_label[label].count == earlier.count + 1
  require has_added(after.by_label[label], earlier, after.candidates, members)
  claim every only: Tagged?, query: ObjectQuery {
    is_sum(
      after.answer(only, query),
      before.answer(only, query),
      count_in(:object(members), :in_object(only, query)),
    )
  } by {
    counting_an_object(
      after.candidates,
      label,
      after.by_label[label],
      earlier,
      members,
      only,
      query,
    )
    adding_to_a_group(
      after,
      before,
      label,
      only,
      query,
      count_in(:object(members), :in_object(only, query)),
    )
  }
}

// What's added to one group's share is added to the whole answer.
proof fn adding_to_a_group(
  after: Groups,
  before: Groups,
  label: List<Int>,
  only: Tagged?,
  query: ObjectQuery,
  added: Int?,
) {
  require identical(after.candidates, before.candidates),
    differs_only_at(after.by_label, before.by_label, label)
  require is_sum(
    share(after.candidates, label, after.by_label[label], only, query),
    if before.by_label.get(label) is some(group) {
      share(before.candidates, label, group, only, query)
    } else {
      0
    },
    added,
  )
  claim is_sum(after.answer(only, query), before.answer(only, query), added)

  (now, then) = (after.by_label.entry_list(), before.by_label.entry_list())
  at = after.by_label.position(label) else 0
  if before.by_label.has(label) { prove identical(now, then.with_item_at(at, now[at])) }
}

spec fn differs_only_at(
  after: Map<List<Int>, Group>,
  before: Map<List<Int>, Group>,
  label: List<Int>,
) -> Bool {
  after.has(label)
    and after.size == before.size + (if before.has(label) { 0 } else { 1 })
    and every at in 0..before.size {
      after.key_at(at) == before.key_at(at)
        and (before.key_at(at) == label or identical(after.value_at(at), before.value_at(at)))
    }
}

// Two lists of candidates with the same names give a group the same share, if its labels match.
proof fn translating_keeps_share(
  ours: Candidates,
  label: [Int],
  theirs: Candidates,
  their_label: [Int],
  group: Group,
  only: Tagged?,
  query: ObjectQuery,
) {
  require every name, _ in ours {
    theirs.has(name) and value_for(ours, label, name) == value_for(theirs, their_label, name)
  }

  require every name, _ in theirs { ours.has(name) }
  claim share(ours, label, group, only, query) == share(theirs, their_label, group, only, query)

  if query is :in_members(:all_but(skipped), _) { skipping_the_same(ours, theirs, skipped) }
}

proof fn skipping_the_same(ours: Candidates, theirs: Candidates, skipped: [Text]) {
  require ours.size == theirs.size, every name: Text { ours.has(name) == theirs.has(name) }
  claim count_picked(ours.keys(), :all_but(skipped))
    == count_picked(theirs.keys(), :all_but(skipped))
  decreases skipped.size

  if skipped.size > 0 {
    (rest, name) = (skipped[..skipped.size - 1], skipped[skipped.size - 1])
    skipping_the_same(ours, theirs, rest)
    prove skipped == rest + [name]
    skipping_one_more(ours.keys(), rest, name)
    skipping_one_more(theirs.keys(), rest, name)
  }
}

proof fn skipping_one_more(names: [Text], skipped: [Text], name: Text) {
  require every i in 0..names.size {
    every j in 0..i { names[i] != names[j] }
  }

  claim count_picked(names, :all_but(skipped + [name]))
    == count_picked(names, :all_but(skipped))
      - if names.has(name) and not skipped.has(name) { 1 } else { 0 }
  decreases names.size

  if names.size > 0 { skipping_one_more(names[..names.size - 1], skipped, name) }
}

// An object that has a label's texts adds what's in its other members, and one text for each
// candidate.
proof fn counting_an_object(
  candidates: Candidates,
  label: [Int],
  after: Group,
  before: Group,
  members: [Member],
  only: Tagged?,
  query: ObjectQuery,
) {
  require are_distinct(members), is_label(candidates, label)
  require every at, position in label { holds(candidates, at, position, members) }
  require after.count == before.count + 1
  require if query is :in_members(keys, inner) {
    is_sum(
      after.answer(query),
      before.answer(query),
      count_outside(candidates, members, keys, inner),
    )
  }

  claim is_sum(
    share(candidates, label, after, only, query),
    share(candidates, label, before, only, query),
    count_in(:object(members), :in_object(only, query)),
  )

  // The object has a tag's value just if its label does.
  if only is some(tag) and candidates.position(tag.name) is some(at) {
    prove holds(candidates, at, label[at], members)
  }

  if query is :in_members(keys, inner) {
    counting_texts(candidates.keys(), members, keys, inner)
    prove texts_among(candidates.keys(), query) == texts_picked(candidates, query)
    prove count_outside(candidates, members, keys, inner)
      == count_besides(candidates.keys(), members, keys, inner)
  }
}

spec fn count_besides(names: [Text], members: [Member], keys: Keys, query: Query) -> Int {
  members.sum(member => {
    if not names.has(member.name) and keys.picks(member.name) {
      count_in(member.value, query)
    } else {
      0
    }
  })
}

proof fn counting_texts(names: [Text], members: [Member], keys: Keys, query: Query) {
  require are_distinct(members),
    every i in 0..names.size {
      every j in 0..i { names[i] != names[j] }
    }

  require every name in names {
    any member in members { member.name == name and member.value is :text(_) }
  }

  claim count_in_all(values_at(members, keys), query)
    == count_besides(names, members, keys, query) + texts_among(names, :in_members(keys, query))
  decreases names.size

  if names.last() is some(name) {
    rest = names[..names.size - 1]
    counting_texts(rest, members, keys, query)
    at = members.find_where(member => member.name == name) else 0
    prove count_besides(rest, members, keys, query)
        == count_besides(names, members, keys, query)
          + (if keys.picks(name) { count_in(members[at].value, query) } else { 0 }) by {
      sum_differs_at(
        members,
        at,
        member => if not rest.has(member.name) and keys.picks(member.name) {
          count_in(member.value, query)
        } else {
          0
        },
        member => if not names.has(member.name) and keys.picks(member.name) {
          count_in(member.value, query)
        } else {
          0
        },
      )
    }
  }
}

// If the tag is the only candidate, each group is one variant.
proof fn one_candidate_splits(groups: Groups, tag: Text) {
  require groups.candidates.has(tag), every name, _ in groups.candidates { name == tag }
  claim groups.candidates.size == 1 and groups.candidates.position(tag) == 0
  claim every at in 0..groups.by_label.size {
    value_for(groups.candidates, groups.by_label.key_at(at), tag) is some(value)
      and groups.has_variant(groups.by_label.value_at(at), Tagged { name: tag, value })
  } by {
    group_is_a_variant(groups, tag, at)
  }

  claim every only: Tagged {
    only.name != tag or groups.answer(only, :itself) == 0 or any at in 0..groups.by_label.size {
      value_for(groups.candidates, groups.by_label.key_at(at), tag) == only.value
    }
  }
}

proof fn group_is_a_variant(groups: Groups, tag: Text, at: Int) {
  require groups.candidates.size == 1,
    groups.candidates.position(tag) == 0,
    0 <= at < groups.by_label.size

  spec label = groups.by_label.key_at(at)
  spec group = groups.by_label.value_at(at)
  claim value_for(groups.candidates, label, tag) is some(value)
    and groups.has_variant(group, Tagged { name: tag, value })

  only = Tagged { name: tag, value: value_for(groups.candidates, label, tag) else "" }

  prove every query: ObjectQuery {
    not query.avoids(tag) or is_kept(group.answer(query), groups.answer(only, query))
  } by {
    if query.avoids(tag) { only_one_share(groups, at, only, query) }
  }
}

proof fn only_one_share(groups: Groups, at: Int, only: Tagged, query: ObjectQuery) {
  spec entries = groups.by_label.entry_list()

  require 0 <= at < entries.size
  require every other, entry in entries {
    other == at or share(groups.candidates, entry.key, entry.value, only, query) == 0
  }

  claim groups.answer(only, query)
    == share(groups.candidates, entries[at].key, entries[at].value, only, query)
}
