import shapes { Decision, Limits, Ruling, Schema, Summary }

pub fn summary_of(samples: [Text], limits: Limits = Limits {}) -> Summary {
  var summary = Summary.new(limits)
  for sample in samples { summary.add(sample) }
  summary
}

pub fn schema_of(samples: [Text]) -> Schema { summary_of(samples).infer() }

pub fn rule(path: Str, take decision: Decision) -> Ruling { Ruling { path, decision } }

// Returns "valid", or else what's wrong with the document.
pub fn verdict(schema: Schema, document: Str) -> Text {
  schema.check(document) catch e { return "{e}" }
  "valid"
}

// Returns `count` copies of each sample, in which every # is replaced by a new number.
pub fn numbered(count: Size, samples: [Str]) -> List<Text> {
  List.filled_by(count * samples.size, n => samples[n % samples.size].replace("#", "{n}"))
}
