// Makes up numbers that are hard to tell apart, and compares them with big integers.

import big { Integer }
import json { Node }
import random { Rng }
import shapes { Range }

// The number `units` times 10 to the power of `exponent`.
data Exact { units: Integer, exponent: Integer }

fn integer(written: Str) -> Integer {
  Integer.parse_decimal(written.trim_prefix("+")) else panic("{written} isn't an integer")
}

fn exact(written: Str) -> Exact {
  lower = written.lower_ascii()
  (mantissa, exponent) = lower.cut('e')
  places = mantissa.cut('.').1?.size else 0
  Exact {
    units: integer(mantissa.replace(".", "")),
    exponent: integer(exponent else "0").sub_int(places),
  }
}

// Returns -1, 0 or 1.
pub fn compare_numbers(a: Str, b: Str) -> Int {
  (ours, theirs) = (exact(a), exact(b))
  gap = ours.exponent.sub(theirs.exponent)
  if gap.negative { return -compare_numbers(b, a) }

  // Once ours has more zeros than theirs has digits, further ones make no difference.
  zeros = min(gap.to_int() else b.size, b.size)
  ours.units.mul(Integer.from_int(10).pow(zeros)).compare(theirs.units)
}

// Of several spellings of an end, the one that sorts first is given.
pub fn range_of(values: [Node]) -> Range? {
  all = values.filter_map(value => if value.value() is :number(written) {
    some(copy written)
  } else {
    none
  })

  numbers = Set.of(all).keys().sorted()
  Range {
    smallest: try numbers.first_where(a => numbers.all(b => compare_numbers(a, b) <= 0)),
    largest: try numbers.first_where(a => numbers.all(b => compare_numbers(a, b) >= 0)),
  }
}

// The numbers have nearly the same digits and size, and each is spelled in any way.
pub fn close_numbers(edit rng: Rng, count: Size) -> List<Text> {
  stock = ["0", "9", "09", "0123456789"][rng.below(4)]
  stem = List.filled_by([0, 2, 17, 18, 19, 40][rng.below(6)], _ => stock[rng.below(stock.size)])
  power = [0, 0, 0, 1, 3, 17, 17, 18, 19, 40][rng.below(10)]
  center = Integer.from_int(10).pow(power).mul_int([-1, 1][rng.below(2)])
  List.filled_by(count, _ => {
    digits = "{[1, 1, 9][rng.below(3)]}{stem.utf8_lossy()}{["", "", "1", "01", "9"][rng.below(5)]}"
    magnitude = spelled(edit rng, digits, center.add_int(rng.below(3) - 1))
    zero = ["0", "0.00", "0e5", "0.0E{center}"][rng.below(4)]
    "{["", "-"][rng.below(2)]}{if rng.below(12) == 0 { zero } else { magnitude }}"
  })
}

// Writes 0.DIGITS times 10 to the power of `scale`.
fn spelled(edit rng: Rng, digits: Str, scale: Integer) -> Text {
  padded = digits + "0".repeat(rng.below(3))
  point = if rng.below(2) == 0 { rng.below(4) - 2 } else { rng.below(padded.size + 1) }
  mantissa = if point <= 0 {
    "0.{"0".repeat(-point)}{padded}"
  } else {
    copy "{padded[..point]}.{padded[point..]}".trim_suffix(".")
  }

  exponent = scale.sub_int(point)
  if exponent.is_zero() and rng.below(4) > 0 { return mantissa }
  sign = if exponent.negative { "-" } else { ["", "+"][rng.below(2)] }
  zeros = "0".repeat([0, 0, 1, 30][rng.below(4)])
  "{mantissa}{["e", "E"][rng.below(2)]}{sign}{zeros}{exponent.abs()}"
}
