// Measures how well a tag predicts one yes-or-no feature of some objects, such as having a key.
//
// The measure is the number of bits that it takes to say which objects have the feature. Without
// the tag, they could be any of that many. With it, we say which of the tag's values always, never
// and sometimes have the feature, and then pick out objects only among the last of those. So a tag
// gains nothing from a mere tendency, which a schema couldn't express. Nor does an id, since
// listing its values costs as much as listing the objects.

import math { tau }

// Of the `size` objects with one value of the tag, `having` have the feature.
pub data Share { size: Size, having: Size } where 0 < size and having <= size

pub data Cost { without_tag: F64, with_tag: F64 }

// Returns none if there's nothing to predict. That's so if the tag has one value here, or if at
// most one object differs from the rest, since one object isn't a pattern.
pub fn cost_of(shares: [Share]) -> Cost? {
  size = shares.sum(share => share.size)
  having = shares.sum(share => share.having)
  if shares.size < 2 or having < 2 or size - having < 2 { return none }

  mixed = shares.filter(share => 0 < share.having < share.size)
  always = shares.count(share => share.having == share.size)
  to_sort_values = to_choose(shares.size, mixed.size) + to_choose(shares.size - mixed.size, always)
  to_pick_objects = to_choose(mixed.sum(share => share.size), mixed.sum(share => share.having))
  Cost { without_tag: to_choose(size, having), with_tag: to_sort_values + to_pick_objects }
}

// Returns the number of bits that it takes to name k out of n things. This is Stirling's formula,
// arranged so that nothing large cancels. Subtracting the logarithms of the three factorials would
// lose more digits the more samples there were, and `rounding` wouldn't cover that.
pub fn to_choose(n: Int, k: Int) -> F64 {
  require 0 <= k <= n

  if k == 0 or k == n { return 0.0 }
  (all, few, many) = (F64(n), F64(min(k, n - k)), F64(max(k, n - k)))
  leading = few * (all / few).ln() + many * (few / many).log1p()
  spread = 0.5 * (all / (tau * few * many)).ln()
  (leading + spread + stirling_gap(all) - stirling_gap(few) - stirling_gap(many)) / 2.0.ln()
}

// Returns ln(n!), less Stirling's estimate of it. From 16 on, the series is right to the last
// digit.
fn stirling_gap(n: F64) -> F64 {
  if n < 16.0 {
    return (n + 1.0).ln_gamma() - (n * n.ln() - n + 0.5 * (tau * n).ln())
  }

  x = 1.0 / (n * n)
  (1.0 / 12.0 - x * (1.0 / 360.0 - x * (1.0 / 1260.0 - x * (1.0 / 1680.0 - x / 1188.0)))) / n
}

// Returns how far rounding may have moved a number that was worked out from this many bits. Numbers
// that are closer than that are equal, so that a threshold or a tie doesn't hang on the last digit.
pub fn rounding(bits: F64) -> F64 { bits * 1e-11 }

// Scales a share down to the number of independent observations behind it. A thousand items of one
// list say no more about the tag than the one object that holds the list. Returns none if the share
// is mixed, and too small to show that.
pub fn Share.among(self, owners: Size) -> Share? {
  require owners > 0
  claim if result is some(scaled) {
    scaled.size == min(@size, owners)
      and (scaled.having == 0) == (@having == 0)
      and (scaled.having == scaled.size) == (@having == @size)
  } else {
    owners == 1 and 0 < @having < @size
  }

  if @size <= owners { return self }
  if @having == 0 { return Share { size: owners, having: 0 } }
  if @having == @size { return Share { size: owners, having: owners } }
  if owners == 1 { return none }

  // This is rounded down, so only its low end can stop the share from being mixed.
  having = owners.mul_div(@having, @size, :floor) else panic("it's at most `owners`")
  Share { size: owners, having: max(having, 1) }
}
