// Counts objects that have more than `max_keys` keys between them.
//
// The keys that look like data are forgotten, and their values are pooled. Those that look like
// names are still counted apart, since a search for a tag asks about them, and any of them may be
// wanted as a fixed field. Once there are more than `max_keys` names, those are pooled too.

part of tally

// `named` counts all the objects. Each value is either in one of its fields or in `others`.
pub data Pool { named: Group = Group {}, others: Tally = Tally {}, has_names: Bool = true }

// True if this key's values are counted apart, or would be if it had any.
pub fn Pool.keeps(self, key: Str) -> Bool { @has_names and not looks_like_data(key) }

fn Pool.of(take group: Group, limits: Limits) -> Pool {
  claim every query: ObjectQuery { is_kept(result.answer(query), (old group).answer(query)) }

  names = Set.of(group.fields.keys().filter(key => not looks_like_data(key)))
  (named, others) = group.pool_all_but(names, limits)
  var pool = Pool { named, others }
  pool.forget_names_if_over(limits)
  pool
}

fn Pool.add(edit self, members: Members, weight: Weight, limits: Limits) {
  spec all = members.remaining()
  claim @named.count == old @named.count + 1
  claim if Value.object(all).has_unique_keys() { @has_added(old self, all) }

  @named.count += 1
  @named.weight += weight
  for member in members {
    spec done = all.size - _rest.remaining().size

    invariant 0 <= done and _rest.remaining() == all[done..]
    invariant if Value.object(all).has_unique_keys() { @has_added(old self, all[..done]) }

    @add_member(member, weight, limits)
  }
}

fn Pool.add_member(edit self, member: reading.Member, weight: Weight, limits: Limits) {
  spec value = member.node.value()
  claim @named.count == old @named.count
  claim if value.has_unique_keys() {
    every keys: Keys, query: Query {
      is_sum(
        @answer(:in_members(keys, query)),
        (old self).answer(:in_members(keys, query)),
        if keys.picks(member.name) { count_in(value, query) } else { 0 },
      )
    }
  }

  if @keeps(member.name) {
    @named.add_member(member, weight, limits)
    @forget_names_if_over(limits)
  } else {
    @others.add(member.node, weight, limits)
  }
}

fn Pool.merge(edit self, take other: Pool, limits: Limits) {
  claim every query: ObjectQuery {
    is_sum(@answer(query), (old self).answer(query), (old other).answer(query))
  }

  Pool { named, others, has_names } = take other
  @named.merge(named, limits)
  @others.merge(others, limits)
  @has_names = @has_names and has_names
  @forget_names_if_over(limits)
}

fn Pool.forget_names_if_over(edit self, limits: Limits) {
  claim @named.count == old @named.count
  claim every query: ObjectQuery { is_kept(@answer(query), (old self).answer(query)) }

  if @has_names and @named.fields.size <= limits.max_keys { return }

  (named, values) = replace(edit @named, Group {}).pool_all_but(Set(), limits)
  @named = named
  @others.merge(values, limits)
  @has_names = false
}

// Returns the group with only the fields in `kept`, and the values of all its other fields.
pub fn Group.pool_all_but(take self, kept: Set<Text>, limits: Limits) -> (Group, Tally) {
  claim result.0.count == old @count
  claim every name: Text {
    result.0.fields.has(name) == (kept.has(name) and (old @fields).has(name))
  }

  claim every query: ObjectQuery {
    if survives(query, old @fields, kept) {
      is_kept(answer_with(result.0, result.1, query), (old self).answer(query))
    }
  }

  var group = Group { count: @count, weight: @weight }, others = Tally {}
  for at, (name, field) in (take @fields).into_list() {
    invariant group.count == old @count
    invariant every each: Text {
      group.fields.has(each)
        == (kept.has(each) and (old @fields).position(each) is some(place) and place < at)
    }

    invariant every keys: Keys, query: Query {
      if survives(:in_members(keys, query), old @fields, kept) {
        is_kept(
          answer_with(group, others, :in_members(keys, query)),
          fields_answer(old @fields, at, :in_members(keys, query)),
        )
      }
    }

    if kept.has(name) {
      group.merge_field(name, field, limits)
    } else {
      others.merge(field, limits)
    }
  }

  (group, others)
}
