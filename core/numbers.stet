// Orders JSON numbers by their exact values, however long their digits or their exponents are.
//
// std's `json.Number.compare` gives up on a long exponent, and starts from the text each time. Here
// a number is read once, so one very long number doesn't slow down all that are compared with it.

// Any number but zero is ±0.DIGITS times 10 to the power of its *scale*, where the digits neither
// start nor end with 0. Two numbers have the same Rank exactly when they have the same value.
pub type Rank {
  tier: Int,                // 0 for zero. Otherwise it has the sign, and grows with the scale.
  head: u64 = 0,            // The first `head_size` digits, filled out with zeros.
  tail: Box<Text>? = none,  // Any further digits.
}

const head_size = 19
const powers_of_ten: List<u64> = List.filled_by(head_size + 1, n => u64(10).pow(n))

// All the scales that are at least this far above 0 share a tier, and so do those as far below it.
// Such a number has no head, and its tail has the scale and then all the digits.
const far = 100_000_000_000_000_000

// An exponent with more digits than this has a far scale, wherever the decimal point is.
const near_exponent_size = 18

const decimal_digits = ascii_set("0123456789")
const sign_or_zero = ascii_set("+-0")

pub fn Rank.is_below(self, other: Rank) -> Bool {
  if @tier != other.tier { return @tier < other.tier }
  if @tier < 0 { other.has_lower_digits(self) } else { @has_lower_digits(other) }
}

fn Rank.has_lower_digits(self, other: Rank) -> Bool {
  if @head != other.head { return @head < other.head }
  theirs = other.tail else return false
  ours = @tail else return true
  ours.value < theirs.value
}

// Takes a number that the JSON parser has accepted.
pub fn rank_of(written: Str) -> Rank {
  sign = if written[0] == '-' { -1 } else { 1 }
  point = written.bytes.skip(1, decimal_digits)
  end = if written.get(point) == '.' {
    written.bytes.skip(point + 1, decimal_digits)
  } else {
    point
  }

  var start = Int(sign < 0)
  while start < end and written[start] is '0' | '.' { start += 1 }
  if start == end { return Rank { tier: 0 } }

  digits = if start < point {
    Digits { whole: written.bytes[start..point], fraction: written.bytes[min(point + 1, end)..end] }
  } else {
    Digits { whole: [], fraction: written.bytes[start..end] }
  }

  shift = point - start + Int(start > point)
  if end == written.size { return near_rank(sign, shift, digits) }

  exponent = written[end + 1..]
  distance = exponent.trim_start_chars(sign_or_zero)
  if distance.size <= near_exponent_size {
    scale = shift + (exponent.to_int() else panic("a short exponent fits in an Int"))
    if scale.abs() < far { return near_rank(sign, scale, digits) }
  }

  direction = if exponent[0] == '-' { -1 } else { 1 }
  far_rank(sign, direction, plus(distance, direction * shift), digits)
}

// A number's digits on each side of the point, from the first that isn't 0.
data Digits { whole: [u8], fraction: [u8] }

inline fn Digits.head(self) -> u64 {
  whole = @whole.first_items(head_size)
  room = head_size - whole.size
  fraction = @fraction.first_items(room)
  value_of(whole) * powers_of_ten[room] + value_of(fraction) * powers_of_ten[room - fraction.size]
}

inline fn value_of(digits: [u8]) -> u64 {
  if digits.is_empty() { 0 } else { digits.to_u64() else panic("a head's digits fit in a u64") }
}

// Returns all but the first `skipped` digits, without the zeros at the end.
fn Digits.after(self, skipped: Size) -> Text {
  concat([@whole, @fraction])[skipped..].trim_end_chars("0").utf8_lossy()
}

fn tier_of(sign: Int, scale: Int) -> Int { sign * (scale + far + 1) }

inline fn near_rank(sign: Int, scale: Int, digits: Digits) -> Rank {
  var rank = Rank { tier: tier_of(sign, scale), head: digits.head() }
  if digits.whole.size + digits.fraction.size > head_size {
    tail = digits.after(head_size)
    if not tail.is_empty() { rank.tail = Box.of(tail) }
  }

  rank
}

// The scale is `direction` times `distance`, which is written in decimal.
fn far_rank(sign: Int, direction: Int, distance: Str, digits: Digits) -> Rank {
  // A longer distance sorts later, since its size comes first. Below 0, that order is turned over.
  var tail = ""
  for c in "{distance.size.zero_pad(head_size)}{distance}".bytes {
    tail.add_int(if direction < 0 { '9' - c } else { c - '0' })
  }

  tail.add(digits.after(0))
  Rank { tier: tier_of(sign, direction * far), tail: Box.of(tail) }
}

// Adds to a number that's written in decimal. The sum has to be positive.
fn plus(decimal: Str, amount: Int) -> Text {
  var digits = copy decimal.bytes, carry = amount
  for at in reverse 0..digits.size {
    sum = Int(digits[at] - '0') + carry
    digits[at] = '0' + u8(sum.floor_mod(10))
    carry = sum.floor_div(10)
  }

  copy "{carry}{digits.utf8_lossy()}".trim_start_chars("0")
}
