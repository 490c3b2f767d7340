import shapes { Limits, Schema, Summary }

pub fn summary_of(samples: [Text], limits: Limits = Limits {}) -> Summary {
  var summary = Summary.new(limits)
  for sample in samples { summary.add(sample) }
  summary
}

pub fn schema_of(samples: [Text]) -> Schema { summary_of(samples).infer() }

// Returns "valid", or else what's wrong with the document.
pub fn verdict(schema: Schema, document: Str) -> Text {
  schema.check(document) catch e { return "{e}" }
  "valid"
}
