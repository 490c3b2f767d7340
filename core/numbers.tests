import random
import ../tests/number_model { close_numbers, compare_numbers }

// The rows rise, and the numbers in each are equal.
const ladder: List<Str> = [
  "0 0.000 0e99999999999999999999 0E-7",
  "1e-100000000000000000000 0.1e-99999999999999999999",
  "2e-100000000000000000000",
  "1e-99999999999999999999 100e-100000000000000000001",
  "1e-100000000000000001 0.01e-99999999999999999",
  "1e-100000000000000000 0.1e-99999999999999999",
  "1e-400",
  "0.05 5e-2 0.5E-01",
  "1 1.0 10e-1 0.1e+1 1e-0 1e0000000000000000000000",
  "1.0000000000000000001",
  "1.00000000000000000011",
  "1.5 1.50",
  "999",
  "2000 2E3",
  "9007199254740992",
  "9007199254740992.5",
  "9007199254740993",
  "9999999999999999999",
  "9999999999999999999.5 99999999999999999995e-1",
  "18446744073709551616.5 1.84467440737095516165e19",
  "1e400",
  "9e99999999999999998 0.09e100000000000000000",
  "1e99999999999999999 10e99999999999999998",
  "1e1000000000000000000 10e999999999999999999",
  "9e99999999999999999998",
  "1e99999999999999999999 0.001e100000000000000000002",
  "1.1e99999999999999999999",
]

test "numbers are ranked by their exact values, on both sides of zero" {
  var rungs = List<(Int, Text)>()
  for at, row in ladder {
    for word in row.words() { rungs += [(at, "{word}"), (-at, "-{word}")] }
  }

  for (ours, a) in rungs {
    for (theirs, b) in rungs {
      expect (a, b, rank_of(a).is_below(rank_of(b))) == (a, b, ours < theirs)
    }
  }
}

test "ranks agree with big integers" (seed: u64) {
  var rng = random.new(seed)
  numbers = close_numbers(edit rng, 12) + close_numbers(edit rng, 4)
  for a in numbers {
    for b in numbers {
      expect (a, b, rank_of(a).is_below(rank_of(b))) == (a, b, compare_numbers(a, b) < 0)
    }
  }
}
