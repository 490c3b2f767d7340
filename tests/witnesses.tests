// The evidence for a tag has to come from several objects, however many values one of them holds.
// These tests look for those objects in the samples, and know nothing of how tags are scored.

import json { Node }
import shapes { Feature, Question }
import ./feeds { feed, ids_feed, lopsided_feed, tagged_feed }
import ./helpers { steps_of }
import ./signs { signed_feed }
import ./values { entries_in, items_in, objects_in, type_of }

fn follow(take values: List<Node>, step: Str) -> List<Node> {
  match step {
    "[*]" => items_in(values)
    "*" => entries_in(values)
    else => values.filter_map(value => value.get(step.trim_prefix("[\"").trim_suffix("\"]")))
  }
}

// Returns a feature's answer at each place in one object where it can be asked.
fn answers_in(object: Node, feature: Feature) -> List<Bool> {
  steps = steps_of(feature.path)
  last = steps[steps.size - 1]
  var parents: List<Node> = [object]
  for step in steps[..steps.size - 1] { parents = follow(parents, step) }

  if feature.question == Question.present {
    objects_in(parents).map(parent => not follow([parent], last).is_empty())
  } else {
    follow(parents, last).map(value => type_of(value) == feature.question.name)
  }
}

test "two objects have each feature that's predicted, and two lack it" (seed: u64) {
  made = each(feed(seed), tagged_feed(seed), lopsided_feed(seed), ids_feed(seed), signed_feed(seed))
  object = made.infer().object else return
  documents = made.samples.map(sample => json.parse(sample))
  for tag in object.tags {
    score = tag.score else continue
    for feature in score.predicted {
      answers = documents.map(document => answers_in(document.root(), feature))
      expect answers.count(each => each.has(true)) >= 2
      expect answers.count(each => each.has(false)) >= 2
    }
  }
}
