// Counts how often a tag is found in random feeds. The seeds are fixed, so the counts are too.

import random { Rng }
import ./feeds {
  ids_feed, lopsided_feed, split_feed, thinning_feed, uneven_feed, with_rare_objects,
}
import ./helpers { schema_of }

const trials = 100

// Each object has an id, three text fields with few values, and ten optional fields that have
// nothing to do with those. If `has_variants`, the text field "t1" also decides two more keys.
fn noisy_feed(edit rng: Rng, size: Size, has_variants: Bool) -> List<Text> {
  var samples = List<Text>()
  for id in 0..size {
    variant = rng.below(2)
    var sample = "\{\"id\":\"{id}\",\"t1\":\"{variant}\""
    sample += ",\"t2\":\"{rng.below(3)}\",\"t3\":\"{rng.below(1 + rng.below(12))}\""
    for at, percent in [2, 5, 10, 20, 30, 50, 50, 70, 90, 98] {
      if rng.below(100) < percent { sample += ",\"optional{at}\":1" }
    }

    if has_variants { sample += ",\"only{variant}\":1" }
    samples.push(sample + "}")
  }

  samples
}

fn tags_found(size: Size, has_variants: Bool) -> List<Text> {
  var rng = random.new(u64(size)), tags = List<Text>()
  for _ in 0..trials {
    if schema_of(noisy_feed(edit rng, size, has_variants)).union() is some(union) {
      tags.push(union.tag)
    }
  }

  tags
}

test "by default, fewer than one feed in sixteen gets a tag by coincidence" {
  found = tags_found(each(4, 6, 10, 20, 60), has_variants: false)
  expect found.size * 16 < trials and not found.has("id")
}

test "twenty samples are enough to find a real tag among the noise" {
  expect tags_found(20, has_variants: true) == List.filled(trials, "t1")
}

test "coincidences are as rare when a few objects hold most of the values" {
  size = each(10, 20, 60)
  schemas = List.filled_by(trials, seed => schema_of(lopsided_feed(u64(seed), size).samples))
  expect schemas.count(schema => schema.union() is not none) * 16 < trials
}

test "a field that one variant always has is enough, whatever the other has there" (seed: u64) {
  expect schema_of(split_feed(seed).samples).union()?.tag == "t"
}

test "forgetting a dictionary's ids changes neither the tag nor its evidence" (seed: u64) {
  made = ids_feed(seed)
  limited = made.infer()
  unlimited = schema_of(made.samples)
  expect limited.union()?.tag == "t"
  expect (try limited.object).tags[0] == (try unlimited.object).tags[0]
}

test "a difference in nine of ten items is enough, however long the lists are" (seed: u64) {
  expect schema_of(uneven_feed(seed).samples).union()?.tag == "t"
}

test "no number of unrelated fields hides any of those tags" (seed: u64, noise: u64) {
  made = each(split_feed(seed), ids_feed(seed), uneven_feed(seed, longest: 30))
  expect schema_of(with_rare_objects(made, noise).samples).union()?.tag == "t"
}

test "nor a tag whose field few of the other variant's samples have a place for" (seed: u64) {
  expect schema_of(with_rare_objects(thinning_feed(seed), seed).samples).union()?.tag == "t"
}

test "nor do they often make a tag" {
  size = each(10, 20, 60)
  found = List.filled_by(trials, seed => {
    made = with_rare_objects(lopsided_feed(u64(seed), size), u64(seed))
    schema_of(made.samples).union() is not none
  })

  expect found.count(is_found => is_found) * 16 < trials
}

// The long lists nearly all have a rare field somewhere, and the short ones seldom do.
test "a field that only predicts how long the lists are is seldom the tag" {
  percent = each(2, 10, 50, 90, 98)
  var rng = random.new(u64(percent)), found = 0
  for _ in 0..trials {
    samples = List.filled_by(40, at => {
      length = 1 + rng.below(if at % 2 == 0 { 2 } else { 200 })
      items = List.filled_by(length, _ => if rng.below(100) < percent { `{"x":1}` } else { `{}` })
      "\{\"t\":\"{at % 2}\",\"v\":[{items.join(",")}]}"
    })

    found += Int(schema_of(samples).union() is not none)
  }

  expect found * 16 < trials
}
