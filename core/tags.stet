// Decides whether some text field tells variants apart, and which.

import ./bits { rounding, to_choose }
import ./columns { GroupedColumn }
import ./features { Feature, find_features }
import ./settings { Limits, Thresholds }
import ./tally { Groups }
import ./varying { varying_fields }

pub table TagVerdict | explanation: Str {
  chosen             | "it predicts the shape best"
  outdone            | "another field predicts at least as much"
  too_weak           | "it predicts too little"
  one_value          | "it always has the same value"
  over_limits        | "max_tag_values, max_tag_bytes or tag_names rules it out"
  ruled              | "the caller said so"
  overruled          | "the caller said otherwise"
}

pub fn TagVerdict.is_the_tag(self) -> Bool { self is :chosen | :ruled }

// The evidence about one field that is text in every object. `score` is none if it wasn't scored,
// which its verdict explains.
pub data TagEvidence { name: Text, verdict: TagVerdict, score: TagScore? = none }

pub data TagScore {
  values: Size,  // The number of distinct values.
  features: Size,  // The number of features that differ between the objects.
  predicted: List<Feature>,  // Those that the field predicts.
  bits: F64,  // What the best of those save, less an allowance for having searched for them.
}

// Returns the evidence about each field that is text in all the objects, sorted by name.
pub fn judge_tags(groups: Groups, limits: Limits, thresholds: Thresholds) -> List<TagEvidence> {
  var tags = groups.former_candidates().map(name => TagEvidence { name, verdict: :over_limits })
  rivals = groups.candidates.count((_, values) => values.size > 1)
  varying = if rivals > 0 {
    varying_fields(groups, limits, thresholds)
  } else {
    Map<Str, GroupedColumn>()
  }

  for at in 0..groups.candidates.size {
    name = groups.candidates.key_at(at)
    values = groups.candidates.value_at(at).size
    if values == 1 {
      tags.push(TagEvidence { name, verdict: :one_value })
      continue
    }

    features = find_features(groups, varying, at, limits, thresholds)
    score = score_of(values, features, rivals, thresholds)
    verdict: TagVerdict = if score.is_enough(thresholds) { :outdone } else { :too_weak }
    tags.push(TagEvidence { name, verdict, score })
  }

  tags.sort_by(tag => tag.name[..])
  if find_best(tags) is some(at) { tags[at].verdict = :chosen }
  tags
}

// Gives the verdicts once the caller has named the tag, or said that there's none. The scores stay
// as they are.
pub fn overrule(edit tags: List<TagEvidence>, ruled_tag: Str?) {
  for edit tag in tags {
    if tag.name == ruled_tag {
      tag.verdict = :ruled
    } else if tag.verdict == :chosen {
      tag.verdict = :overruled
    }
  }
}

// With enough features and enough fields to try, some will agree by chance. So a field is charged
// for saying which field it is, and which features it predicts. A weak feature can cost more to
// name than it saves, so the field only names its strongest, as many as give it the most bits.
fn score_of(values: Size, features: [Feature], rivals: Int, thresholds: Thresholds) -> TagScore {
  predicted = features.filter(feature => is_predicted(feature, thresholds))
  var saved = 0.0, most = 0.0
  for at, bits in predicted.map(feature => feature.saved_bits()).sorted_by(bits => -bits) {
    saved += bits
    net = saved - to_choose(features.size, at + 1)
    if at == 0 or net > most { most = net }
  }

  TagScore { values, features: features.size, predicted, bits: most - to_choose(rivals, 1) }
}

fn is_predicted(feature: Feature, thresholds: Thresholds) -> Bool {
  saved = feature.saved_bits()
  needed = feature.cost.without_tag * F64(thresholds.min_saved_percent) / 100.0
  slack = rounding(feature.cost.without_tag)
  saved > slack and saved + slack >= needed
}

fn TagScore.is_enough(self, thresholds: Thresholds) -> Bool {
  not @predicted.is_empty() and @bits + @slack() >= F64(thresholds.min_tag_bits)
}

// Returns how far rounding may have moved `bits`.
fn TagScore.slack(self) -> F64 {
  var without_tag = 0.0
  for feature in @predicted { without_tag += feature.cost.without_tag }
  rounding(without_tag)
}

// Returns the field with the most bits, of those that have enough. A tie goes to the first.
fn find_best(tags: [TagEvidence]) -> Size? {
  var best: Size? = none, to_beat = 0.0
  for at, tag in tags {
    score = tag.score else continue
    if tag.verdict == :outdone and (best is none or score.bits - score.slack() > to_beat) {
      best = at
      to_beat = score.bits + score.slack()
    }
  }

  best
}
