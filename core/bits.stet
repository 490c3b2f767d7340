// Measures how well a tag predicts one yes-or-no feature of some objects, such as having a key.
//
// The measure is the number of bits that it takes to say which objects have the feature. Without
// the tag, they could be any of that many. With it, we say which of the tag's values always, never
// and sometimes have the feature, and then pick out objects only among the last of those. So a tag
// gains nothing from a mere tendency, which a schema couldn't express. Nor does an id, since
// listing its values costs as much as listing the objects.

import math { tau }

// Of the `size` objects with one value of the tag, `having` have the feature, and up to `in_doubt`
// more may. There's no doubt about a value that always or never has it. Such a value has
// `unasked` more objects, which aren't known to have any place for the feature.
pub data Share { size: Size, having: Size, in_doubt: Size = 0, unasked: Size = 0 }
  where 0 < size and having <= size and (in_doubt == 0 or 0 < having < size - in_doubt)

pub data Cost { without_tag: F64, with_tag: F64 }

// Returns none if there's nothing to predict. That's so if the tag has one value here, or if at
// most one object differs from the rest, since one object isn't a pattern.
pub fn cost_of(shares: [Share]) -> Cost? {
  mixed = shares.filter(share => share.is_mixed())
  pure = shares.filter(share => not share.is_mixed())
  (mixed_size, mixed_having) = (size_of(mixed), having_in_mixed(mixed, pure))
  size = size_of(pure) + mixed_size
  having = having_of(pure) + mixed_having
  if shares.size < 2 or having < 2 or size - having < 2 { return none }

  always = pure.count(share => share.having > 0)
  to_sort_values = to_choose(shares.size, mixed.size) + to_choose(pure.size, always)
  to_pick_objects = to_choose(mixed_size, mixed_having)
  Cost { without_tag: to_choose(size, having), with_tag: to_sort_values + to_pick_objects }
}

// A feature is a sure sign if `enough` objects give one answer, which are all that their values
// have, and the other values never give it. Their objects with no place for the feature then differ
// too, so this is the cost among all the objects. It's none for any other feature.
pub fn cost_of_sure_sign(shares: [Share], enough: Size) -> Cost? {
  if shares.any(share => share.is_mixed()) { return none }

  is_sure = [true, false].any(answer => {
    giving = shares.filter(share => (share.having > 0) == answer)
    size_of(giving) >= enough and giving.all(share => share.unasked == 0)
  })

  if not is_sure { return none }
  cost_of(shares.map(share => {
    size = share.size + share.unasked
    Share { size, having: if share.having > 0 { size } else { 0 } }
  }))
}

fn Share.is_mixed(self) -> Bool { 0 < @having < @size }

fn size_of(shares: [Share]) -> Int { shares.sum(share => share.size) }

fn having_of(shares: [Share]) -> Int { shares.sum(share => share.having) }

// Any doubt is settled against the tag, by taking the mixed values to have the feature as nearly
// as often as the pure ones as their counts allow.
fn having_in_mixed(mixed: [Share], pure: [Share]) -> Int {
  least = having_of(mixed)
  if pure.is_empty() { return least }

  as_often = size_of(mixed).mul_div(having_of(pure), size_of(pure), :floor)
    else panic("it's at most their size")
  as_often.clamp(least, least + mixed.sum(share => share.in_doubt))
}

// Returns the number of bits that it takes to name k out of n things. This is Stirling's formula,
// arranged so that nothing large cancels. Subtracting the logarithms of the three factorials would
// lose more digits the more samples there were, and `rounding` wouldn't cover that.
pub fn to_choose(n: Int, k: Int) -> F64 {
  require 0 <= k <= n

  if k == 0 or k == n { return 0.0 }
  (all, few, many) = (F64(n), F64(min(k, n - k)), F64(max(k, n - k)))
  leading = few * (all / few).ln() + many * (few / many).log1p()
  spread = 0.5 * (all / (tau * few * many)).ln()
  (leading + spread + stirling_gap(all) - stirling_gap(few) - stirling_gap(many)) / 2.0.ln()
}

// Returns ln(n!), less Stirling's estimate of it. From 16 on, the series is right to the last
// digit.
fn stirling_gap(n: F64) -> F64 {
  if n < 16.0 {
    return (n + 1.0).ln_gamma() - (n * n.ln() - n + 0.5 * (tau * n).ln())
  }

  x = 1.0 / (n * n)
  (1.0 / 12.0 - x * (1.0 / 360.0 - x * (1.0 / 1260.0 - x * (1.0 / 1680.0 - x / 1188.0)))) / n
}

// Returns how far rounding may have moved a number that was worked out from this many bits. Numbers
// that are closer than that are equal, so that a threshold or a tie doesn't hang on the last digit.
pub fn rounding(bits: F64) -> F64 { bits * 1e-11 }
