import shapes { Schema, Summary }

pub fn summary_of(samples: [Text]) -> Summary {
  var summary = Summary.new()
  for sample in samples { summary.add(sample) }
  summary
}

pub fn schema_of(samples: [Text]) -> Schema { summary_of(samples).infer() }
