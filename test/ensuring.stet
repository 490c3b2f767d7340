// Stops a script, and says what wasn't so.

pub data Wrong { what: Text }

pub fn ensure(holds: Bool, what: Str) {
  if not holds { fail Wrong { what } }
}
