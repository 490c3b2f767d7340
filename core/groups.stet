// Counts objects in groups, so that they can later be split by any field that may be their tag.
//
// A *candidate* is a field that has held a short text in every object so far, with few distinct
// values. Objects that agree on all the candidates share a group. Each object is counted once, in
// one group, whereas a separate Tally for each candidate would multiply at every level of nesting.
// When a field stops being a candidate, the groups that only it kept apart are merged.

part of tally

// A label has the position of a value in each candidate's Set, in the order of `candidates`.
pub data Groups {
  keys: Set<Text> = Set(),
  candidates: Map<Text, Set<Text>> = Map(),
  by_label: Map<List<Int>, Group> = Map(),
}

// The candidates aren't among the fields, since each is known to have `count` texts.
pub data Group { count: Size = 0, fields: Map<Text, Tally> = Map() }

// The caller has already put the object's keys in `keys`.
fn Groups.add(edit self, members: reading.Members, limits: Limits) {
  if @by_label.is_empty() {
    for member in members {
      is_allowed = limits.tag_names?.has(member.name) else true
      if is_allowed and tag_value(member, limits) is not none { @candidates[member.name] = Set() }
    }
  }

  label = @label_for(members, limits)
  edit group = @by_label.get_or_insert(label, Group {})
  group.count += 1
  for member in members {
    if @candidates.has(member.name) { continue }
    group.fields.get_or_insert(member.name, Tally {}).add(member.node, limits)
  }
}

// Returns an object's label, after dropping the candidates that it rules out.
fn Groups.label_for(edit self, members: reading.Members, limits: Limits) -> List<Int> {
  if @candidates.is_empty() { return [] }

  var positions = List<Int?>.filled(@candidates.size, none)
  for member in members {
    at = @candidates.position(member.name) else continue
    value = tag_value(member, limits) else continue
    edit values = @candidates.value_at(at)
    values.add(value)
    if values.size <= limits.max_tag_values { positions[at] = values.position(value) }
  }

  @keep_candidates(positions.map(position => position is not none), limits)
  positions.filter_map(position => position)
}

fn tag_value(member: reading.Member, limits: Limits) -> Str? {
  text = try member.node.as_text()
  if text.size <= limits.max_tag_bytes { text } else { none }
}

fn Groups.merge(edit self, take other: Groups, limits: Limits) {
  @keys.add_all(other.keys)

  var keeps = List<Bool>()
  for name, edit values in @candidates {
    if other.candidates.get(name) is some(theirs) { values.add_all(theirs) }
    keeps.push(other.candidates.has(name) and values.size <= limits.max_tag_values)
  }

  @keep_candidates(keeps, limits)
  other.keep_candidates(other.candidates.map((name, _) => @candidates.has(name)), limits)

  // Both now have the same candidates, but may have them and their values in different orders.
  for (their_label, group) in (take other.by_label).into_list() {
    label = @candidates.map((name, values) => {
      at = other.candidates.position(name) else panic("both have the same candidates")
      value = other.candidates.value_at(at).key_at(their_label[at])
      values.position(value) else panic("their values were added to ours")
    })

    @put(label, group, limits)
  }
}

// `keeps` has a flag for each candidate. Those that are dropped become ordinary fields.
fn Groups.keep_candidates(edit self, keeps: [Bool], limits: Limits) {
  require keeps.size == @candidates.size

  if not keeps.has(false) { return }
  for (old_label, old_group) in replace(edit @by_label, Map()).into_list() {
    var label = List<Int>(), group = old_group
    for at, is_kept in keeps {
      if is_kept {
        label.push(old_label[at])
      } else {
        group.fields[@candidates.key_at(at)] = Tally { counts: Counts { texts: group.count } }
      }
    }

    @put(label, group, limits)
  }

  for at, (name, values) in replace(edit @candidates, Map()).into_list() {
    if keeps[at] { @candidates.put(name, values) }
  }
}

fn Groups.put(edit self, label: [Int], take group: Group, limits: Limits) {
  @by_label.get_or_insert(label, Group {}).merge(group, limits)
}

fn Group.merge(edit self, take other: Group, limits: Limits) {
  if @count == 0 {
    self = other
    return
  }

  @count += other.count
  for (name, field) in (take other.fields).into_list() {
    @fields.get_or_insert(name, Tally {}).merge(field, limits)
  }
}

// Returns all the objects as one group. There are none yet if the first had too many keys.
pub fn Groups.into_one(take self, limits: Limits) -> Group {
  @keep_candidates(List.filled(@candidates.size, false), limits)
  @by_label.swap_remove(List<Int>()) else Group {}
}

// Pools the values of all the fields.
pub fn Group.into_values(take self, limits: Limits) -> Tally {
  var values = Tally {}
  for (_, field) in (take @fields).into_list() { values.merge(field, limits) }
  values
}

// Returns the objects for each value of a candidate, sorted by that value. The candidate itself
// isn't among their fields.
pub fn Groups.into_variants(take self, tag: Str, limits: Limits) -> List<(Text, Group)> {
  require @candidates.has(tag)

  @keep_candidates(@candidates.map((name, _) => name == tag), limits)
  values = @candidates[tag].keys()
  var variants = List<(Text, Group)>()
  for (label, group) in (take @by_label).into_list() { variants.push((values[label[0]], group)) }
  variants.sort_by(((value, _)) => value[..])
  variants
}

// Returns the fields that are text in every object, and that a limit has ruled out as candidates.
pub fn Groups.former_candidates(self) -> List<Text> {
  @keys.filter_map(name => {
    is_text = @by_label.all((_, group) => group.fields.get(name)?.counts.texts == group.count)
    if is_text { some(copy name) } else { none }
  })
}
