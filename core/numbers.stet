// Orders JSON numbers by their exact values, however long their digits or their exponents are.
//
// std's `json.Number.compare` gives up on a long exponent, and starts from the text each time. Here
// a number is read once, so one very long number doesn't slow down all that are compared with it.

// Any number but zero is ±0.DIGITS times 10 to the power of its *scale*, where the digits neither
// start nor end with 0. Two numbers have the same Rank exactly when they have the same value.
pub type Rank {
  tier: Int,                // 0 for zero. Otherwise it has the sign, and grows with the scale.
  head: u64 = 0,            // The first `head_size` digits, filled out with zeros.
  tail: Box<Text>? = none,  // Any further digits.
}

const head_size = 19
const powers_of_ten: List<u64> = List.filled_by(head_size + 1, n => u64(10).pow(n))

// All the scales that are at least this far above 0 share a tier, and so do those as far below it.
// Such a number has no head, and its tail has the scale and then all the digits.
const far = 100_000_000_000_000_000

// An exponent with more digits than this has a far scale, wherever the decimal point is.
const near_exponent_size = 18

pub fn Rank.is_below(self, other: Rank) -> Bool {
  if @tier != other.tier { return @tier < other.tier }
  if @tier < 0 { other.has_lower_digits(self) } else { @has_lower_digits(other) }
}

fn Rank.has_lower_digits(self, other: Rank) -> Bool {
  if @head != other.head { return @head < other.head }
  theirs = other.tail else return false
  ours = @tail else return true
  ours.value < theirs.value
}

// Takes a number that the JSON parser has accepted.
pub fn rank_of(written: Str) -> Rank {
  var point: Int? = none, first: Int? = none, last = 0, end = written.size
  for at, c in written.bytes {
    match c {
      '1'..='9' => {
        if first is none { first = at }
        last = at
      }
      '.' => point = at
      'e' | 'E' => {
        end = at
        break
      }
      else => {}
    }
  }

  start = first else return Rank { tier: 0 }
  sign = if written[0] == '-' { -1 } else { 1 }
  digits = written[start..last + 1]  // These may still have the point among them.
  whole_end = point else end
  shift = whole_end - start + Int(start > whole_end)
  if end == written.size { return near_rank(sign, shift, digits) }

  direction = if written[end + 1] == '-' { -1 } else { 1 }
  exponent = written[end + 1..].trim_start_chars(sign_or_zero)
  if exponent.size <= near_exponent_size {
    scale = shift + (written[end + 1..].to_int() else panic("a short exponent fits in an Int"))
    if scale.abs() < far { return near_rank(sign, scale, digits) }
  }

  far_rank(sign, direction, plus(exponent, direction * shift), digits)
}

const sign_or_zero = ascii_set("+-0")

fn tier_of(sign: Int, scale: Int) -> Int { sign * (scale + far + 1) }

fn near_rank(sign: Int, scale: Int, digits: Str) -> Rank {
  tier = tier_of(sign, scale)
  var head: u64 = 0, size = 0
  for at, c in digits.bytes {
    if c == '.' { continue }
    if size == head_size {
      return Rank { tier, head, tail: Box.of(digits[at..].replace(".", "")) }
    }

    head = head * 10 + u64(c - '0')
    size += 1
  }

  Rank { tier, head: head * powers_of_ten[head_size - size] }
}

// The scale is `direction` times `distance`, which is written in decimal.
fn far_rank(sign: Int, direction: Int, distance: Str, digits: Str) -> Rank {
  // A longer distance sorts later, since its size comes first. Below 0, that order is turned over.
  var tail = ""
  for c in "{distance.size.zero_pad(head_size)}{distance}".bytes {
    tail.add_int(if direction < 0 { '9' - c } else { c - '0' })
  }

  tail.add(digits.replace(".", ""))
  Rank { tier: tier_of(sign, direction * far), tail: Box.of(tail) }
}

// Adds to a number that's written in decimal. The sum has to be positive.
fn plus(decimal: Str, amount: Int) -> Text {
  var digits = copy decimal.bytes, carry = amount
  for at in reverse 0..digits.size {
    sum = Int(digits[at] - '0') + carry
    digits[at] = '0' + u8(sum.floor_mod(10))
    carry = sum.floor_div(10)
  }

  copy "{carry}{digits.utf8_lossy()}".trim_start_chars("0")
}
