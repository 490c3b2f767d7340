// Learns a structural schema from example JSON documents.

pub module

import json
import ./core/bits
import ./core/counts
import ./core/features
import ./core/infer { Inference }
import ./core/keys
import ./core/proofs/validity as validity_proofs { each_is_accepted }
import ./core/ranges
import ./core/reading
import ./core/rulings as ruling { Rulings }
import ./core/schema
import ./core/settings
import ./core/tags
import ./core/tally { Tally }
import ./core/truth { describes }
import ./core/validity { accepts }
import ./core/values { Seen, Value, is_readable, value_in }
import ./core/weights { outside_lists }

pub type Percent = settings.Percent

pub type Limits = settings.Limits
pub type Depth = settings.Depth
pub type Thresholds = settings.Thresholds
pub type Counts = counts.Counts
pub type Kind = counts.Kind
pub type Schema = schema.Schema
pub type Range = ranges.Range
pub type Object = schema.Object
pub type Layout = schema.Layout
pub type Record = schema.Record
pub type Field = schema.Field
pub type Union = schema.Union
pub type Variant = schema.Variant
pub type KeyEvidence = schema.KeyEvidence
pub type KeyReason = keys.KeyReason
pub type KeyCounts = keys.KeyCounts
pub type TagEvidence = tags.TagEvidence
pub type TagVerdict = tags.TagVerdict
pub type TagScore = tags.TagScore
pub type Feature = features.Feature
pub type Question = features.Question
pub type Cost = bits.Cost
pub type Mismatch = schema.Mismatch
pub type Problem = schema.Problem
pub type Ruling = ruling.Ruling
pub type Decision = ruling.Decision
pub type Refusal = ruling.Refusal
pub type RefusalReason = ruling.RefusalReason

// The counts of keys and types at every position of some samples.
pub type Summary { pub readonly limits: Limits, root: Tally }

// Summaries with different limits have dropped different details, so they can't be merged.
pub data LimitsDiffer {}

LimitsDiffer is Shown {
  fn text(self) -> Text { "summaries can only be merged if they have the same limits" }
}

// True if every count that a summary still holds, at any depth, is the true count in these samples.
internal spec fn summarizes(summary: Summary, samples: [Value]) -> Bool {
  summary.root.summarizes(samples)
}

pub fn Summary.new(limits: Limits = Limits {}) -> Summary {
  claim result.sample_count() == 0
  claim summarizes(result, [])

  Summary { limits, root: Tally {} }
}

pub fn Summary.sample_count(self) -> Int { @root.counts.total() }

// Adds one JSON document. It fails, and changes nothing, if the document isn't JSON or is nested
// too deeply, or if an object repeats a key, since nothing says which of its values is meant.
pub fn Summary.add(edit self, sample: [u8]) fails json.Error {
  claim succeeds == is_readable(sample, old @limits.max_depth)
  claim if succeeds {
    @sample_count() == (old self).sample_count() + 1
  } else {
    identical(self, old self)
  }

  // The parser refuses a repeated key, but its claims don't say so in a way that a proof can use.
  claim if succeeds and value_in(sample).has_unique_keys() {
    every seen: Seen {
      if summarizes(old self, seen.values) { summarizes(self, seen.values + [value_in(sample)]) }
    }
  }

  document = reading.parse(sample, @limits.max_depth)
  @root.add(document.root(), outside_lists, @limits)
}

// Adds all the samples that another summary has counted.
pub fn Summary.merge(edit self, take other: Summary) fails LimitsDiffer {
  claim fails == ((old other).limits != old @limits)
  claim if succeeds {
    @sample_count() == (old self).sample_count() + (old other).sample_count()
  } else {
    identical(self, old self)
  }

  claim if succeeds {
    every ours: Seen, theirs: Seen {
      if summarizes(old self, ours.values) and summarizes(old other, theirs.values) {
        summarizes(self, ours.values + theirs.values)
      }
    }
  }

  if other.limits != @limits { fail LimitsDiffer {} }
  @root.merge(take other.root, @limits)
}

// Returns the schema of the samples so far. More can be added afterward, but then inferring has to
// work on a copy of the summary.
pub fn Summary.infer(take self, thresholds: Thresholds = Thresholds {}) -> Schema {
  claim result.counts.total() == (old self).sample_count()
  claim every seen: Seen {
    if summarizes(old self, seen.values) { describes(result, seen.values) }
  }

  // Every sample is valid.
  claim every seen: Seen {
    every sample in seen.values {
      if summarizes(old self, seen.values) { accepts(result, sample) }
    }
  } by {
    if summarizes(old self, seen.values) { each_is_accepted(result, seen.values, sample) }
  }

  var inference = Inference { limits: @limits, thresholds, rulings: Rulings.new([]) }
  inference.schema(take @root, inference.rulings.root())
}

// The same as `infer`, but the objects that a ruling reaches are what it says they are. It fails if
// any ruling can't be obeyed.
pub fn Summary.infer_with(
  take self,
  rulings: [Ruling],
  thresholds: Thresholds = Thresholds {},
) -> Schema fails Refusal {
  claim if succeeds { result.counts.total() == (old self).sample_count() }
  claim every seen: Seen {
    if succeeds and summarizes(old self, seen.values) { describes(result, seen.values) }
  }

  // Every sample is valid, whatever the rulings are.
  claim every seen: Seen {
    every sample in seen.values {
      if succeeds and summarizes(old self, seen.values) { accepts(result, sample) }
    }
  } by {
    if succeeds and summarizes(old self, seen.values) {
      each_is_accepted(result, seen.values, sample)
    }
  }

  var inference = Inference { limits: @limits, thresholds, rulings: Rulings.new(rulings) }
  inferred = inference.schema(take @root, inference.rulings.root())
  inference.rulings.finish()
  inferred
}
