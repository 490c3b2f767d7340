// Follows a caller's rulings down the positions as they're inferred, and says which can't be
// obeyed.

import ./paths { Step }
import ./settings { Limits }
import ./tally { Breakdown }

// Says what the objects at a path are, such as $.orders[*] or $("scores").data.*.
pub data Ruling { path: Text, decision: Decision }

// A dictionary's list names its fixed fields, and may be empty.
pub type Decision = records | tagged_by(Text) | dictionaries(List<Text>)

internal fn Decision.tag(self) -> Str? {
  if self is :tagged_by(name) { name } else { none }
}

internal fn Decision.fixed_names(self) -> Set<Text> {
  if self is :dictionaries(names) { Set.of(names) } else { Set() }
}

// Two decisions that mean the same are equal in this form.
fn Decision.normalized(self) -> Decision {
  :dictionaries(names) = self else return self
  :dictionaries(Set.of(names).keys().sorted())
}

// A ruling that can't be obeyed. `path` is as the caller wrote it, so only the message is safe to
// print.
pub data Refusal { path: Text, reason: RefusalReason }

pub type RefusalReason =
  | malformed_path
  | no_objects
  | conflict
  | over_limits
  | tag_not_text(Text)
  | field_never_seen(Text)

Refusal is Shown {
  fn text(self) -> Text {
    problem = match @reason {
      :malformed_path => return "the path {paths.quote(@path)} is malformed"
      :no_objects => "reaches no objects"
      :conflict => "differs from another that reaches the same objects"
      :over_limits => "needs more detail than the summary's limits keep"
      :tag_not_text(name) => "names the tag {paths.quote(name)}, which isn't text in every object"
      :field_never_seen(name) => "names the fixed field {paths.quote(name)}, which no object has"
    }

    "the ruling on {paths.escape(@path)} {problem}"
  }
}

// The caller gets the refusal that sorts first, so that no order of rulings or samples matters.
fn Refusal.sort_key(self) -> (Int, Str, Str) {
  match @reason {
    :malformed_path => (1, @path, "")
    :no_objects => (2, @path, "")
    :conflict => (3, @path, "")
    :over_limits => (4, @path, "")
    :tag_not_text(name) => (5, @path, name)
    :field_never_seen(name) => (6, @path, name)
  }
}

// The rulings of one inference, and what has become of them so far.
pub type Rulings { entries: List<Entry> = [], refusal: Refusal? = none }

// A ruling is waiting until it reaches some objects, or a refused ruling blocks its way.
data Entry { path: Text, decision: Decision, steps: List<Step>, is_waiting: Bool = true }

// The rulings whose paths lead to one position, or through it.
pub type Place { cursors: List<Cursor> }

data Cursor { entry: Size, steps_taken: Size = 0 }

pub fn Rulings.new(given: [Ruling]) -> Rulings {
  var rulings = Rulings {}
  for ruling in given {
    if paths.parse(ruling.path) is some(steps) {
      rulings.entries.push(Entry {
        path: ruling.path,
        decision: ruling.decision.normalized(),
        steps,
      })
    } else {
      rulings.refuse(Refusal { path: ruling.path, reason: :malformed_path })
    }
  }

  rulings
}

fn Rulings.refuse(edit self, take refusal: Refusal) {
  if @refusal is some(earlier) and earlier.sort_key() <= refusal.sort_key() { return }
  @refusal = refusal
}

pub fn Rulings.root(self) -> Place {
  Place { cursors: List.filled_by(@entries.size, entry => Cursor { entry }) }
}

fn Rulings.next_step(self, cursor: Cursor) -> read Step? {
  @entries[cursor.entry].steps.get(cursor.steps_taken)
}

// A path that doesn't pick a variant goes on into all of them.
pub fn Rulings.below(self, place: Place, step: Step) -> Place {
  var cursors = List<Cursor>()
  for cursor in place.cursors {
    next = @next_step(cursor) else continue
    if next == step {
      cursors.push(Cursor { ..cursor, steps_taken: cursor.steps_taken + 1 })
    } else if step is :variant(_) and next is not :variant(_) {
      cursors.push(cursor)
    }
  }

  Place { cursors }
}

// Returns what the objects at a place are ruled to be, or none if that's left to inference. If a
// ruling on them is refused, the paths that go further have no meaning, and are dropped from
// `place`.
pub fn Rulings.decide(
  edit self,
  edit place: Place,
  breakdown: Breakdown,
  limits: Limits,
) -> Decision? {
  claim if result is some(ruled) { has_detail_for(breakdown, ruled) }

  arrived = place.cursors.filter(cursor => @next_step(cursor) is none)
  decision = copy @entries[(try arrived.first()).entry].decision
  for cursor in arrived { @entries[cursor.entry].is_waiting = false }

  is_agreed = arrived.all(cursor => @entries[cursor.entry].decision == decision)
  found: RefusalReason? = if is_agreed { obstacle(decision, breakdown, limits) } else { :conflict }
  reason = found else return decision

  for cursor in arrived {
    @refuse(Refusal { path: @entries[cursor.entry].path, reason })
  }

  for cursor in place.cursors { @entries[cursor.entry].is_waiting = false }
  place.cursors.clear()
  none
}

// True if a summary has kept the counts that it takes to obey a decision.
pub spec fn has_detail_for(breakdown: Breakdown, decision: Decision) -> Bool {
  match decision {
    :records => breakdown is :by_key(_)
    :tagged_by(name) => breakdown is :by_key(groups) and groups.candidates.has(name)
    :dictionaries(names) => if breakdown is :pooled(pool) {
      every name in names { pool.keeps(name) }
    } else {
      true
    }
  }
}

// Returns why a decision about some objects can't be obeyed, or none if it can.
fn obstacle(decision: Decision, breakdown: Breakdown, limits: Limits) -> RefusalReason? {
  claim if result is none { has_detail_for(breakdown, decision) }

  match decision {
    :records => if breakdown is :pooled(_) { :over_limits } else { none }
    :tagged_by(name) => {
      :by_key(groups) = breakdown else return :over_limits
      if groups.candidates.has(name) { return none }
      is_ruled_out = not limits.allows_tag(name) or groups.former_candidates().has(name)
      if is_ruled_out { :over_limits } else { :tag_not_text(name) }
    }
    :dictionaries(names) => {
      if breakdown is :pooled(pool) and not names.all(name => pool.keeps(name)) {
        return :over_limits
      }

      :field_never_seen(try names.first_where(name => not breakdown.counts_key(name)))
    }
  }
}

// Fails unless every ruling was obeyed. This is for when all the positions have been inferred.
pub fn Rulings.finish(take self) fails Refusal {
  for entry in replace(edit @entries, []) {
    if entry.is_waiting { @refuse(Refusal { path: entry.path, reason: :no_objects }) }
  }

  if @refusal is some(refusal) { fail refusal }
}
