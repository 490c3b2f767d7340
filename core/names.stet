// Counts the keys that look like names in some dictionaries. Those are the only keys that a search
// for a tag asks a dictionary about, so they're still counted when the ids have been forgotten.

import ./keys { looks_like_data }
import ./settings { Limits }
import ./weights { Amount }

// `amounts` is none once there have been more than `max_keys` names.
pub type Names { amounts: Map<Text, Amount>? }

pub fn Names.new() -> Names { Names { amounts: Map() } }

pub inline fn Names.add(edit self, key: Str, amount: Amount, limits: Limits) {
  edit amounts = @amounts else return
  if looks_like_data(key) { return }

  edit total = amounts.get_or_insert(key, Amount {})
  total = total.plus(amount)
  if amounts.size > limits.max_keys { @amounts = none }
}

// This is for when one of the dictionaries has already had too many names.
pub fn Names.forget(edit self) { @amounts = none }

// Returns the objects that have this key, or none if that isn't known.
pub fn Names.holders(self, key: Str) -> Amount? {
  if looks_like_data(key) { return none }
  (try @amounts).get(key) else Amount {}
}
