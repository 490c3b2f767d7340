// What a caller can adjust.

pub type Percent = Int where 0 <= it <= 100

// Documents are walked by recursion, and this many levels fit on a native stack.
pub const deepest = 1000

pub type Depth = Int where 1 <= it <= deepest

// How much detail a summary keeps. These apply as samples are added.
pub data Limits {
  // Objects with more distinct keys than this at one position are dictionaries. Their keys are
  // forgotten, apart from those that look like names, until there are more than this of those too.
  max_keys: Size = 1000,
  // A field with more distinct values than this isn't a tag. With 0, no text from a sample is kept,
  // apart from its keys.
  max_tag_values: Size = 100,
  // Nor is a field that holds a longer text than this.
  max_tag_bytes: Size = 200,
  // If this is given, no other field is a tag. A summary counts objects apart for each combination
  // of values in the fields that may be tags, so this saves memory if there are many such fields.
  tag_names: Set<Text>? = none,
  // A sample with more levels of lists and objects than this is refused.
  max_depth: Depth = 100,
}

internal fn Limits.allows_tag(self, name: Str) -> Bool { @tag_names?.has(name) else true }

// How much evidence each decision takes. These only matter when a schema is inferred, so one
// summary can be tried with several. Every sample is valid under its schema, whatever they are.
pub data Thresholds {
  // With fewer distinct keys than this, objects are records unless their keys look like data.
  min_dictionary_keys: Size = 8,
  // A key is rare if no more than this share of the objects have it, or only one does. It's
  // steady if no more than this share lack it.
  rare_key_percent: Percent = 25,
  // It takes this many objects to conclude that new keys will keep coming, or that a key or a type
  // that they keep having isn't chance.
  min_changing_objects: Size = 8,
  // A field predicts a feature if it saves this share of the bits that say which objects have it.
  min_saved_percent: Percent = 50,
  // A tag has to save this many bits in all. Each one roughly halves the odds of a coincidence, if
  // the features are independent of each other.
  min_tag_bits: Size = 4,
}
