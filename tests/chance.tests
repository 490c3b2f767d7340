// Counts how often a field that has nothing to do with the shape becomes the tag of a random feed.
// The seeds are fixed, so the counts are too.

import random
import ./feeds { lopsided_feed, noisy_samples, with_rare_objects }
import ./helpers { schema_of }

const trials = 100

test "by default, fewer than one feed in sixteen gets a tag by coincidence" {
  size = each(4, 6, 10, 20, 60)
  var rng = random.new(u64(size))
  schemas =
    List.filled_by(trials, _ => schema_of(noisy_samples(edit rng, size, has_variants: false)))
  found = schemas.filter_map(schema => schema.union()?.tag)
  expect found.size * 16 < trials and not found.has("id")
}

test "a coincidence seldom makes a tag, even if a few objects hold most of the values" {
  size = each(10, 20, 60)
  schemas = List.filled_by(trials, seed => schema_of(lopsided_feed(u64(seed), size).samples))
  expect schemas.count(schema => schema.union() is not none) * 16 < trials
}

test "unrelated rare objects seldom make a tag" {
  size = each(10, 20, 60)
  found = List.filled_by(trials, seed => {
    made = with_rare_objects(lopsided_feed(u64(seed), size), u64(seed))
    schema_of(made.samples).union() is not none
  })

  expect found.count(is_found => is_found) * 16 < trials
}

// The long lists nearly all have a rare field somewhere, and the short ones seldom do.
test "a field that only predicts how long the lists are is seldom the tag" {
  percent = each(2, 10, 50, 90, 98)
  var rng = random.new(u64(percent)), found = 0
  for _ in 0..trials {
    samples = List.filled_by(40, at => {
      length = 1 + rng.below(if at % 2 == 0 { 2 } else { 200 })
      items = List.filled_by(length, _ => if rng.below(100) < percent { `{"x":1}` } else { `{}` })
      "\{\"t\":\"{at % 2}\",\"v\":[{items.join(",")}]}"
    })

    found += Int(schema_of(samples).union() is not none)
  }

  expect found * 16 < trials
}
