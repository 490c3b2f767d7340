import shapes { Decision, Limits, Ruling, Schema, Summary }

pub fn summary_of(samples: [Text], limits: Limits = Limits {}) -> Summary {
  var summary = Summary.new(limits)
  for sample in samples { summary.add(sample) }
  summary
}

pub fn schema_of(samples: [Text]) -> Schema { summary_of(samples).infer() }

pub fn rule(path: Str, take decision: Decision) -> Ruling { Ruling { path, decision } }

// Returns "valid", or else what's wrong with the document.
pub fn verdict(schema: Schema, document: Str) -> Text {
  schema.check(document) catch e { return "{e}" }
  "valid"
}

// Returns `count` copies of each sample, in which every # is replaced by a new number.
pub fn numbered(count: Size, samples: [Str]) -> List<Text> {
  List.filled_by(count * samples.size, n => samples[n % samples.size].replace("#", "{n}"))
}

// Returns a sample for each id from 1 to 1001, which is one more than max_keys. A # is the id.
pub fn past_max_keys(sample: Str) -> List<Text> {
  List.filled_by(1001, n => sample.replace("#", "{n + 1}"))
}

// Lists the verdict on each field that could be the tag at the root.
pub fn tag_verdicts(schema: Schema) -> Text {
  object = schema.object else return ""
  object.tags.map(tag => "{tag.name} {tag.verdict.name}").join(", ")
}

// Splits a feature's or a mismatch's path, if its keys have no dot or bracket in them.
pub fn steps_of(path: Str) -> List<Text> {
  path.replace("[", ".[").split('.').list()[1..].map(step => copy step)
}
