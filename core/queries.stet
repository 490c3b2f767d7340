// A Query picks out some of the values inside a document, at any depth. The claims about counting
// are made for every Query, so they cover every position. Nothing here is ever built.

import ./counts { Kind }
import ./values { Member, Value, lookup }

pub spec type Query =
  | kind(Kind)                       // The value itself, if it's of this kind.
  | in_items(Query)                  // What's picked in each item of a list.
  | in_object(Tagged?, ObjectQuery)  // What's picked in an object, or only in one with this tag.

pub spec type ObjectQuery =
  | itself
  | in_members(Keys, Query)  // What's picked in the members with these keys.

pub spec type Keys = one(Text) | all_but(List<Text>)

pub spec fn Keys.picks(self, name: Text) -> Bool {
  match self {
    :one(key) => key == name
    :all_but(skipped) => not skipped.has(name)
  }
}

// True if a query treats this key differently from the rest.
pub spec fn ObjectQuery.singles_out(self, name: Text) -> Bool {
  match self {
    :itself => false
    :in_members(:one(key), _) => key == name
    :in_members(:all_but(skipped), _) => skipped.has(name)
  }
}

pub spec data Tagged { name: Text, value: Text }

// True if a query can't pick an object's tag.
pub spec fn ObjectQuery.avoids(self, tag: Text?) -> Bool {
  if self is :in_members(keys, _) {
    tag is none or (keys is :one(name) and name != tag)
  } else {
    true
  }
}

// These only show that recursions over a query end.
pub spec fn Query.steps(self) -> Int {
  claim result >= 0

  match self {
    :kind(_) => 0
    :in_items(inner) => 1 + inner.steps()
    :in_object(_, inner) => 1 + inner.steps()
  }
}

pub spec fn ObjectQuery.steps(self) -> Int {
  claim result >= 0

  if self is :in_members(_, inner) { 1 + inner.steps() } else { 0 }
}

// The true count.
pub spec fn count_in(value: Value, query: Query) -> Int {
  decreases (query.steps(), 0)

  match query {
    :kind(kind) => if value.kind() == kind { 1 } else { 0 }
    :in_items(inner) => count_in_all(value.items(), inner)
    :in_object(only, picked) => {
      :object(members) = value else return 0
      if not has_tag(members, only) { return 0 }
      if picked is :in_members(keys, inner) {
        count_in_all(values_at(members, keys), inner)
      } else {
        1
      }
    }
  }
}

// This is a plain sum, as the lemma after it says. The prover can't show that a recursion on a
// query ends if it goes through the closure of `sum`.
pub spec fn count_in_all(values: [Value], query: Query) -> Int {
  decreases (query.steps(), values.size + 1)

  last = values.last() else return 0
  count_in_all(values[..values.size - 1], query) + count_in(last, query)
}

pub proof fn counts_add_up(values: [Value], query: Query) {
  about count_in_all(values, query)
  claim count_in_all(values, query) == values.sum(value => count_in(value, query))
}

// Returns the values of the members with these keys.
pub spec fn values_at(members: [Member], keys: Keys) -> List<Value> {
  members.filter(member => keys.picks(member.name)).map(member => member.value)
}

pub proof fn members_add_up(members: [Member], keys: Keys, query: Query) {
  about count_in_all(values_at(members, keys), query)
  claim count_in_all(values_at(members, keys), query)
    == members.sum(member => if keys.picks(member.name) {
      count_in(member.value, query)
    } else {
      0
    })
}

pub spec fn has_tag(members: [Member], only: Tagged?) -> Bool {
  tag = only else return true
  lookup(members, tag.name) == :text(tag.value)
}

// A summary's count is none if it has dropped the detail that's asked for. This says that a count
// is the sum of two others, unless it has been dropped.
pub spec fn is_sum(total: Int?, first: Int?, second: Int?) -> Bool {
  total is none or (first is some(a) and second is some(b) and total == a + b)
}

// True if a count is the same as it was, unless it has been dropped.
pub spec fn is_kept(after: Int?, before: Int?) -> Bool { after is none or after == before }
