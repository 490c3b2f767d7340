import random
import shapes { Summary }
import ./feeds { feed, ids_feed, keyed_feed, lopsided_feed, tagged_feed, uneven_feed, with_numbers }
import ./signs { signed_feed }

test "order and batching never change the schema or its evidence" (seed: u64, order: u64) {
  plain = each(
    feed(seed),
    keyed_feed(seed),
    tagged_feed(seed),
    lopsided_feed(seed),
    ids_feed(seed),
    signed_feed(seed, most_levels: 2),
    uneven_feed(seed, longest: 30),
  )
  made = each(plain, with_numbers(plain, seed))
  var rng = random.new(order), samples = copy made.samples
  rng.shuffle(edit samples)

  // Each sample goes to any batch, and batches are merged in any order, even between two samples.
  var batches = List.filled(1 + rng.below(8), Summary.new(made.limits))
  for sample in samples {
    batches[rng.below(batches.size)].add(sample)
    if rng.below(8) == 0 {
      batch = replace(edit batches[rng.below(batches.size)], Summary.new(made.limits))
      batches[rng.below(batches.size)].merge(batch)
    }
  }

  while batches.size > 1 {
    batch = batches.swap_remove(rng.below(batches.size))
    batches[rng.below(batches.size)].merge(batch)
  }

  expect batches[0].infer(made.thresholds) == made.infer()
}

test "the made-up feeds have unions, records and dictionaries to compare" {
  var unions = 0, records = 0, dictionaries = 0
  for seed in 0..40 {
    schema = feed(u64(seed)).infer()
    unions += Int(schema.union() is not none)
    records += Int(schema.record() is not none)
    dictionaries += Int(schema.dictionary() is not none)
  }

  expect unions >= 3 and records >= 3 and dictionaries >= 3
}
