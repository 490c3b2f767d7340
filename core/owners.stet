// Works out how many of the tagged objects some values can have come from.
//
// A thousand items of one list say no more about the tag than the one object that holds the list,
// so a feature is counted in objects. A summary doesn't say which list each item was in, so at or
// below a list or a dictionary, that count is only known to lie between two bounds. The values'
// weight says how many lists they must fill, which keeps the lower bound close however the lengths
// of those lists vary.

import ./bits { Share }
import ./tally { Lengths }
import ./weights { Amount, Weight }

// The `values` come from at least `fewest` objects, and none of those holds more than `most_each`
// of them.
type Spread { values: Size, fewest: Size, most_each: Size }
  where 0 < fewest <= values and 0 < most_each

// Leaving out a value leaves out at most one owner.
fn Spread.fewest_holding(self, count: Size) -> Int {
  max(count.ceil_div(@most_each), @fewest - (@values - count))
}

// The values come from at most `most` of the `tagged` objects. Their weight is a share of `lists`.
// That's none if there's no list between them and the tagged objects, or a dictionary is nearer
// than any list.
pub type Owners { spread: Spread, most: Size, tagged: Size, weight: Weight, lists: Spread? = none }
  where spread.fewest <= most <= min(spread.values, tagged)

pub fn Owners.of_one_each(all: Amount) -> Owners {
  claim result.most == all.count

  spread = Spread { values: all.count, fewest: all.count, most_each: 1 }
  Owners { spread, most: all.count, tagged: all.count, weight: all.weight }
}

// Returns the owners of some of these values.
pub fn Owners.of_some(self, part: Amount) -> Owners {
  require 0 < part.count <= @spread.values
  claim result.most == min(@most, part.count)

  var fewest = @spread.fewest_holding(part.count)
  if @lists is some(lists) {
    fewest = max(fewest, lists.fewest_holding(part.fewest_lists()))
  }

  Owners {
    spread: Spread { values: part.count, fewest, most_each: @spread.most_each },
    most: min(@most, part.count),
    tagged: @tagged,
    weight: part.weight,
    lists: @lists,
  }
}

// Returns the owners of the items of the lists among these values. The lists that aren't empty are
// only counted, and not weighed.
pub fn Owners.of_items(self, lengths: Lengths, items: Amount) -> Owners {
  claim result.most == min(@most, lengths.filled)

  Owners {
    ..@of_contents(lengths, items),
    lists: @of_some(Amount { count: lengths.filled }).spread,
  }
}

// The same for the values of dictionaries, whose weights say nothing of their owners. When those
// were added, it wasn't yet known which objects are dictionaries.
pub fn Owners.of_contents(self, lengths: Lengths, contents: Amount) -> Owners {
  claim result.most == min(@most, lengths.filled)

  filled = @of_some(Amount { count: lengths.filled })
  most_each = Int(min(i128(@spread.most_each) * lengths.longest, i128(contents.count)))
  Owners {
    spread: Spread { values: contents.count, fewest: filled.spread.fewest, most_each },
    most: filled.most,
    tagged: @tagged,
    weight: contents.weight,
  }
}

// Counts the owners, given the values that have a feature. Returns none if one object holds them
// all and they differ, since a share of one object can't be mixed.
pub fn Owners.share(self, having: Amount) -> Share? {
  require having.count <= @spread.values
  claim if result is some(share) {
    (share.having == 0) == (having.count == 0)
      and (share.having == share.size) == (having.count == @spread.values)
  } else {
    @most == 1 and 0 < having.count < @spread.values
  }

  // A share is never of more objects than can own the values. If the values all agree, it's of
  // just the objects that are sure to.
  claim if result is some(share) {
    share.size <= min(@most, @spread.values)
      and share.size == if 0 < having.count < @spread.values { @most } else { @spread.fewest }
  }

  claim if result is some(share) { share.size + share.unasked <= @tagged }

  // Each bound is the one that does less for the tag.
  fewest = @spread.fewest
  unasked = @tagged - fewest
  if having.count == 0 { return Share { size: fewest, having: 0, unasked } }
  if having.count == @spread.values { return Share { size: fewest, having: fewest, unasked } }
  if @most == 1 { return none }

  lacking = Amount { count: @spread.values, weight: @weight }.minus(having)
  surely_having = min(@of_some(having).spread.fewest, @most - 1)
  surely_lacking = @of_some(lacking).spread.fewest
  Share {
    size: @most,
    having: surely_having,
    in_doubt: max(@most - surely_having - surely_lacking, 0),
  }
}
