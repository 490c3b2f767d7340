// Learns a structural schema from example JSON documents.

pub module

import json
import ./core/counts
import ./core/infer
import ./core/keys
import ./core/schema
import ./core/settings
import ./core/tally { Tally }

pub type Percent = settings.Percent

pub type Thresholds = settings.Thresholds
pub type Counts = counts.Counts
pub type Kind = counts.Kind
pub type Schema = schema.Schema
pub type Object = schema.Object
pub type Layout = schema.Layout
pub type Record = schema.Record
pub type Field = schema.Field
pub type KeyEvidence = schema.KeyEvidence
pub type KeyReason = keys.KeyReason
pub type KeyCounts = keys.KeyCounts
pub type Mismatch = schema.Mismatch
pub type Problem = schema.Problem

// The counts of keys and types at every position of some samples.
pub type Summary { root: Tally }

pub fn Summary.new() -> Summary { Summary { root: Tally {} } }

pub fn Summary.sample_count(self) -> Int { @root.counts.total() }

// Adds one JSON document. It fails, and changes nothing, if the document isn't JSON or is nested
// too deeply, or if an object repeats a key, since nothing says which of its values is meant.
pub fn Summary.add(edit self, sample: [u8]) fails json.Error {
  document = json.parse_with(sample, json.Options {})
  @root.add(document.root())
}

// Adds all the samples that another summary has counted.
pub fn Summary.merge(edit self, take other: Summary) { @root.merge(take other.root) }

// Returns the schema of the samples so far. More can be added afterward.
pub fn Summary.infer(self, thresholds: Thresholds = Thresholds {}) -> Schema {
  infer.infer(copy @root, thresholds)
}
