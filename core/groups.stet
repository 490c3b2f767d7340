// Counts objects in groups, so that they can later be split by any field that may be their tag.
//
// A *candidate* is a field that has held a short text in every object so far, with few distinct
// values. Objects that agree on all the candidates share a group. Each object is counted once, in
// one group, whereas a separate Tally for each candidate would multiply at every level of nesting.
// When a field stops being a candidate, the groups that only it kept apart are merged.

part of tally

pub type Candidates = Map<Text, Set<Text>>

// A label has the position of a value in each candidate's Set, in the order of `candidates`.
pub type Groups {
  pub readonly keys: Set<Text> = Set(),
  pub readonly candidates: Candidates = Map(),
  pub readonly by_label: Map<List<Int>, Group> = Map(),
}
  claim every label, group in @by_label {
    is_label(@candidates, label) and are_apart(@candidates, group)
  }

// The candidates aren't among the fields, since each is known to have `count` texts. `weight`
// is what the objects weigh in all.
pub data Group { count: Size = 0, weight: Weight = 0, fields: Map<Text, Tally> = Map() }

// The caller has already put the object's keys in `keys`.
fn Groups.add(edit self, members: Members, weight: Weight, limits: Limits) {
  spec object = Value.object(members.remaining())
  claim if object.has_unique_keys() {
    every only: Tagged?, query: ObjectQuery {
      is_sum(
        @answer(only, query),
        (old self).answer(only, query),
        count_in(object, :in_object(only, query)),
      )
    }
  }

  if @by_label.is_empty() { @candidates = first_candidates(members, limits) }
  label = @label_for(members, limits)
  spec before = self
  edit group = @by_label.get_or_insert(label, Group {})
  spec earlier = group
  group.add(members, weight, @candidates, limits)
  proof if object.has_unique_keys() {
    adding_an_object(self, before, label, earlier, members.remaining())
  }
}

fn first_candidates(members: Members, limits: Limits) -> Candidates {
  var candidates = Candidates()
  for member in members {
    is_allowed = limits.allows_tag(member.name)
    if is_allowed and tag_value(member, limits) is not none { candidates[member.name] = Set() }
  }

  candidates
}

// Counts one object, apart from its candidates.
fn Group.add(edit self, members: Members, weight: Weight, candidates: Candidates, limits: Limits) {
  spec all = members.remaining()
  claim @count == old @count + 1
  claim if are_apart(candidates, old self) { are_apart(candidates, self) }
  claim if Value.object(all).has_unique_keys() { has_added(self, old self, candidates, all) }

  @count += 1
  @weight += weight
  for member in members {
    spec done = all.size - _rest.remaining().size

    invariant 0 <= done and _rest.remaining() == all[done..]
    invariant if Value.object(all).has_unique_keys() {
      has_added(self, old self, candidates, all[..done])
    }

    if not candidates.has(member.name) { @add_member(member, weight, limits) }
  }
}

fn Group.add_member(edit self, member: reading.Member, weight: Weight, limits: Limits) {
  spec value = member.node.value()
  claim @count == old @count
  claim every name, _ in @fields { (old @fields).has(name) or name == member.name }
  claim if value.has_unique_keys() {
    every query: ObjectQuery {
      if query is :in_members(keys, inner) {
        is_sum(
          @answer(query),
          (old self).answer(query),
          if keys.picks(member.name) { count_in(value, inner) } else { 0 },
        )
      }
    }
  }

  @fields.get_or_insert(member.name, Tally {}).add(member.node, weight, limits)
}

// Returns an object's label, after dropping the candidates that it rules out.
fn Groups.label_for(edit self, members: Members, limits: Limits) -> List<Int> {
  claim is_label(@candidates, result)
  claim every at, position in result { holds(@candidates, at, position, members.remaining()) }
  claim every only: Tagged?, query: ObjectQuery {
    is_kept(@answer(only, query), (old self).answer(only, query))
  }

  if @candidates.is_empty() { return [] }

  var positions = @note_values(members, limits)
  if positions.has(none) {
    @keep_candidates(positions.map(position => position is not none), limits)
    positions = @note_values(members, limits)
  }

  positions.map(position => position else panic("the others were dropped"))
}

// Adds an object's value to each candidate. Returns where each is, or none if it rules the field
// out.
fn Groups.note_values(edit self, members: Members, limits: Limits) -> List<Int?> {
  spec all = members.remaining()
  claim result.size == @candidates.size
  claim every at, found in result {
    if found is some(position) { holds(@candidates, at, position, all) }
  }

  claim every only: Tagged?, query: ObjectQuery {
    @answer(only, query) == (old self).answer(only, query)
  }

  var positions = List<Int?>.filled(@candidates.size, none)
  for member in members {
    spec done = all.size - _rest.remaining().size

    invariant 0 <= done and _rest.remaining() == all[done..]
    invariant extends(@candidates, old @candidates) and identical(@by_label, old @by_label)
    invariant every at, found in positions {
      if found is some(position) { holds(@candidates, at, position, all) }
    }

    at = @candidates.position(member.name) else continue
    value = tag_value(member, limits) else continue
    edit values = @candidates.value_at(at)
    values.add(value)
    if values.size <= limits.max_tag_values { positions[at] = values.position(value) }
  }

  proof extending_keeps_answers(self, old self)
  positions
}

fn tag_value(member: reading.Member, limits: Limits) -> Str? {
  text = try member.node.as_text()
  if text.size <= limits.max_tag_bytes { text } else { none }
}

fn Groups.merge(edit self, take other: Groups, limits: Limits) {
  claim every only: Tagged?, query: ObjectQuery {
    is_sum(@answer(only, query), (old self).answer(only, query), (old other).answer(only, query))
  }

  @keys.add_all(other.keys)
  @add_values(other.candidates)
  keeps = @candidates.map(
    (name, values) => other.candidates.has(name) and values.size <= limits.max_tag_values
  )
  @keep_candidates(keeps, limits)
  other.keep_candidates(other.candidates.map((name, _) => @candidates.has(name)), limits)
  @add_groups(other, limits)
}

// Adds each of the other side's values to the candidate with the same name.
fn Groups.add_values(edit self, theirs: Candidates) {
  claim every only: Tagged?, query: ObjectQuery {
    @answer(only, query) == (old self).answer(only, query)
  }

  for at in 0..@candidates.size {
    invariant extends(@candidates, old @candidates) and identical(@by_label, old @by_label)

    if theirs.get(@candidates.key_at(at)) is some(values) {
      @candidates.value_at(at).add_all(values)
    }
  }

  proof extending_keeps_answers(self, old self)
}

// Both have the same candidates, but may have them and their values in different orders.
fn Groups.add_groups(edit self, take other: Groups, limits: Limits) {
  proved require every name, _ in @candidates { other.candidates.has(name) }
  proved require every name, _ in other.candidates { @candidates.has(name) }
  claim every only: Tagged?, query: ObjectQuery {
    is_sum(@answer(only, query), (old self).answer(only, query), (old other).answer(only, query))
  }

  entries = replace(edit other.by_label, Map()).into_list()
  spec all = entries
  for at, (their_label, group) in take entries {
    invariant every only: Tagged?, query: ObjectQuery {
      is_sum(
        @answer(only, query),
        (old self).answer(only, query),
        shares(other.candidates, all[..at], only, query),
      )
    }

    label = translate(their_label, other.candidates, @candidates)
    prove every only: Tagged?, query: ObjectQuery {
      share(@candidates, label, group, only, query)
        == share(other.candidates, their_label, group, only, query)
    } by {
      translating_keeps_share(@candidates, label, other.candidates, their_label, group, only, query)
    }

    @put(label, group, limits)
  }
}

// Returns our label for the values that one of theirs stands for.
fn translate(label: [Int], theirs: Candidates, ours: Candidates) -> List<Int> {
  claim is_label(ours, result)
  claim every name, _ in ours {
    value_for(ours, result, name) == value_for(theirs, label, name)
  }

  ours.map((name, values) => {
    at = theirs.position(name) else panic("both have the same candidates")
    values.position(theirs.value_at(at).key_at(label[at]))
      else panic("their values were added to ours")
  })
}

// `keeps` has a flag for each candidate. Those that are dropped become ordinary fields.
fn Groups.keep_candidates(edit self, keeps: [Bool], limits: Limits) {
  require keeps.size == @candidates.size
  claim every name: Text {
    @candidates.has(name) == ((old @candidates).position(name) is some(at) and keeps[at])
  }

  claim every only: Tagged?, query: ObjectQuery {
    is_kept(@answer(only, query), (old self).answer(only, query))
  }

  if not keeps.has(false) { return }
  entries = replace(edit @by_label, Map()).into_list()
  Split { candidates, positions, dropped } = split(replace(edit @candidates, Map()), keeps)
  @candidates = candidates
  spec all = entries
  spec after = @candidates
  prove every query: ObjectQuery {
    texts_picked(old @candidates, query)
      == texts_picked(after, query) + texts_among(dropped.keys(), query)
  }

  for at, (label, group) in take entries {
    invariant identical(@candidates, after)
    invariant every only: Tagged?, query: ObjectQuery {
      is_kept(@answer(only, query), shares(old @candidates, all[..at], only, query))
    }

    @put(positions.map(position => label[position]), group.with_texts(dropped), limits)
  }
}

// The candidates that are kept, the position that each one had, and the names of the others.
data Split { candidates: Candidates = Map(), positions: List<Int> = [], dropped: Set<Text> = Set() }

fn split(take candidates: Candidates, keeps: [Bool]) -> Split {
  require keeps.size == candidates.size
  claim result.is_of(old candidates, keeps, keeps.size)

  var parts = Split {}
  for at, (name, values) in candidates.into_list() {
    invariant parts.is_of(old candidates, keeps, at)

    if keeps[at] {
      parts.candidates.put(name, values)
      parts.positions.push(at)
    } else {
      parts.dropped.add(name)
    }
  }

  parts
}

// Adds fields that have a text in every object.
fn Group.with_texts(take self, names: Set<Text>) -> Group {
  proved require every name in names { not @fields.has(name) }
  claim result.count == old @count
  claim every name, _ in result.fields { (old @fields).has(name) or names.has(name) }
  claim every query: ObjectQuery {
    is_sum(
      result.answer(query),
      (old self).answer(query),
      texts_among(names.keys(), query) * old @count,
    )
  }

  for at in 0..names.size {
    invariant @count == old @count
    invariant every name, _ in @fields { (old @fields).has(name) or names.keys()[..at].has(name) }
    invariant every query: ObjectQuery {
      is_sum(
        @answer(query),
        (old self).answer(query),
        texts_among(names.keys()[..at], query) * @count,
      )
    }

    prove every query: ObjectQuery {
      texts_among(names.keys()[..at + 1], query) * @count
        == texts_among(names.keys()[..at], query) * @count
          + if query is :in_members(keys, :kind(:text)) and keys.picks(names.key_at(at)) {
            @count
          } else {
            0
          }
    }

    @fields[names.key_at(at)] = Tally {
      counts: Counts { texts: @count },
      weights: Weights.new(:text, @weight),
    }
  }

  self
}

fn Groups.put(edit self, label: [Int], take group: Group, limits: Limits) {
  proved require is_label(@candidates, label) and are_apart(@candidates, group)
  claim identical(@candidates, old @candidates)
  claim every only: Tagged?, query: ObjectQuery {
    is_sum(
      @answer(only, query),
      (old self).answer(only, query),
      share(@candidates, label, old group, only, query),
    )
  } by {
    adding_to_a_group(
      self,
      old self,
      label,
      only,
      query,
      share(@candidates, label, old group, only, query),
    )
  }

  if edit @by_label.get(label) is some(ours) {
    ours.merge(group, limits)
  } else {
    @by_label[label] = group
  }
}

fn Group.merge(edit self, take other: Group, limits: Limits) {
  claim @count == old @count + old other.count
  claim every name, _ in @fields { (old @fields).has(name) or (old other.fields).has(name) }
  claim every query: ObjectQuery {
    is_sum(@answer(query), (old self).answer(query), (old other).answer(query))
  }

  @count += other.count
  @weight += other.weight
  for at, (name, field) in (take other.fields).into_list() {
    invariant @count == old @count + old other.count
    invariant every each, _ in @fields { (old @fields).has(each) or (old other.fields).has(each) }
    invariant every keys: Keys, query: Query {
      is_sum(
        @answer(:in_members(keys, query)),
        (old self).answer(:in_members(keys, query)),
        fields_answer(old other.fields, at, :in_members(keys, query)),
      )
    }

    @merge_field(name, field, limits)
  }
}

fn Group.merge_field(edit self, name: Str, take field: Tally, limits: Limits) {
  claim @count == old @count
  claim every each: Text {
    @fields.has(each) == ((old @fields).has(each) or each == name)
  }

  claim every keys: Keys, query: Query {
    is_sum(
      @answer(:in_members(keys, query)),
      (old self).answer(:in_members(keys, query)),
      if keys.picks(name) { (old field).answer(query) } else { 0 },
    )
  }

  @fields.get_or_insert(name, Tally {}).merge(field, limits)
}

// Returns all the objects as one group. There are none yet if the first had too many keys.
pub fn Groups.into_one(take self, limits: Limits) -> Group {
  claim every query: ObjectQuery {
    is_kept(result.answer(query), (old self).answer(none, query))
  }

  @keep_candidates(List.filled(@candidates.size, false), limits)
  @by_label.swap_remove(List<Int>()) else Group {}
}

// Returns the objects for each value of a candidate, sorted by that value. The candidate itself
// isn't among their fields.
pub fn Groups.into_variants(take self, tag: Str, limits: Limits) -> List<(Text, Group)> {
  require @candidates.has(tag)
  claim (old self).splits_into(result, tag)

  @keep_candidates(@candidates.map((name, _) => name == tag), limits)
  spec by_tag = self
  proof one_candidate_splits(self, tag)
  values = @candidates[tag].keys()
  var variants = List<(Text, Group)>()
  for at, (label, group) in replace(edit @by_label, Map()).into_list() {
    invariant variants.size == at and every place, variant in variants {
      variant.0 == value_for(by_tag.candidates, by_tag.by_label.key_at(place), tag)
        and identical(variant.1, by_tag.by_label.value_at(place))
    }

    variants.push((values[label[0]], group))
  }

  prove by_tag.splits_into(variants, tag)
  variants.sort_by(((value, _)) => value[..])
  prove by_tag.splits_into(variants, tag)
  variants
}

// Returns the fields that are text in every object, and that a limit has ruled out as candidates.
pub fn Groups.former_candidates(self) -> List<Text> {
  @keys.filter_map(name => {
    is_text = @by_label.all((_, group) => group.fields.get(name)?.counts.texts == group.count)
    if is_text { some(copy name) } else { none }
  })
}
