// What groups.stet and pool.stet keep true of their labels, and partway through their loops. These
// are only for claims.

part of tally

// True if a label has the position of one of its values for each candidate.
pub spec fn is_label(candidates: Candidates, label: [Int]) -> Bool {
  label.size == candidates.size
    and every at in 0..label.size { 0 <= label[at] < candidates.value_at(at).size }
}

// True if none of a group's fields is a candidate.
pub spec fn are_apart(candidates: Candidates, group: Group) -> Bool {
  every name, _ in group.fields { not candidates.has(name) }
}

// The answer of a list of groups with their labels.
spec fn shares(
  candidates: Candidates,
  entries: [(List<Int>, Group)],
  only: Tagged?,
  query: ObjectQuery,
) -> Int? {
  if any entry in entries { share(candidates, entry.0, entry.1, only, query) is none } {
    return none
  }

  entries.sum(entry => share(candidates, entry.0, entry.1, only, query) else 0)
}

// The same as `texts_picked`, for a list of names.
spec fn texts_among(names: [Text], query: ObjectQuery) -> Int {
  match query {
    :in_members(:one(name), :kind(:text)) => if names.has(name) { 1 } else { 0 }
    :in_members(keys, :kind(:text)) => count_picked(names, keys)
    else => 0
  }
}

// True if the candidates are the same, and have only had values added at the end.
spec fn extends(after: Candidates, before: Candidates) -> Bool {
  after.size == before.size and every at in 0..before.size {
    after.key_at(at) == before.key_at(at)
      and before.value_at(at).keys().is_prefix_of(after.value_at(at).keys())
  }
}

// True if this is the split of the first `done` candidates.
spec fn Split.is_of(self, all: Candidates, keeps: [Bool], done: Int) -> Bool {
  0 <= done <= all.size
    and keeps.size == all.size
    and @positions.size == @candidates.size
    and (every keys: Keys {
      count_picked(@candidates.keys(), keys) + count_picked(@dropped.keys(), keys)
        == count_picked(all.keys()[..done], keys)
    })
    and (every at, position in @positions {
      0 <= position < done
        and @candidates.key_at(at) == all.key_at(position)
        and identical(@candidates.value_at(at), all.value_at(position))
    })
    and every name: Text {
      @candidates.has(name) == (all.position(name) is some(at) and at < done and keeps[at])
        and @dropped.has(name) == (all.position(name) is some(at) and at < done and not keeps[at])
    }
}

// True if a group has had these members added to its fields, apart from the candidates.
spec fn has_added(after: Group, before: Group, candidates: Candidates, members: [Member]) -> Bool {
  every query: ObjectQuery {
    if query is :in_members(keys, inner) {
      is_sum(
        after.answer(query),
        before.answer(query),
        count_outside(candidates, members, keys, inner),
      )
    }
  }
}

// The same for a pool, which has no candidates.
spec fn Pool.has_added(self, before: Pool, members: [Member]) -> Bool {
  every keys: Keys, query: Query {
    is_sum(
      @answer(:in_members(keys, query)),
      before.answer(:in_members(keys, query)),
      members.sum(member => if keys.picks(member.name) {
        count_in(member.value, query)
      } else {
        0
      }),
    )
  }
}

// True if a query can still be answered once the fields that aren't in `kept` have been pooled.
pub spec fn survives(query: ObjectQuery, fields: Map<Text, Tally>, kept: Set<Text>) -> Bool {
  every name, _ in fields { kept.has(name) or not query.singles_out(name) }
}

// What the first `done` of these fields add to a group's answer.
spec fn fields_answer(fields: Map<Text, Tally>, done: Int, query: ObjectQuery) -> Int? {
  match query {
    :itself => 0
    :in_members(:one(name), inner) => {
      if fields.position(name) is some(at) and at < done {
        fields.value_at(at).answer(inner)
      } else {
        0
      }
    }
    :in_members(keys, inner) => {
      first = fields.entry_list()[..done.clamp(0, fields.size)]
      if any field in first { keys.picks(field.key) and field.value.answer(inner) is none } {
        return none
      }

      first.sum(field => if keys.picks(field.key) { field.value.answer(inner) else 0 } else { 0 })
    }
  }
}

// True if an object has the text at this position of this candidate's values.
spec fn holds(candidates: Candidates, at: Int, position: Int, members: [Member]) -> Bool {
  0 <= at < candidates.size
    and 0 <= position < candidates.value_at(at).size
    and any member in members {
      member.name == candidates.key_at(at)
        and member.value == :text(candidates.value_at(at).key_at(position))
    }
}

// The true count in the members that aren't candidates.
spec fn count_outside(candidates: Candidates, members: [Member], keys: Keys, query: Query) -> Int {
  members.sum(member => {
    if not candidates.has(member.name) and keys.picks(member.name) {
      count_in(member.value, query)
    } else {
      0
    }
  })
}
