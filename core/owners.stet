// Works out how many of the tagged objects some values can have come from.
//
// A thousand items of one list say no more about the tag than the one object that holds the list,
// so a feature is counted in objects. A summary doesn't say which list each item was in, so at or
// below a list or a dictionary, that count is only known to lie between two bounds.

import ./bits { Share }
import ./tally { Lengths }

// The `values` come from between `fewest` and `most` objects, and none of those holds more than
// `most_each` of them.
pub type Owners { pub readonly values: Size, fewest: Size, most: Size, most_each: Size }
  where 0 < fewest <= most <= values and 0 < most_each

pub fn Owners.of_one_each(count: Size) -> Owners {
  Owners { values: count, fewest: count, most: count, most_each: 1 }
}

// Returns the owners of any `count` of these values.
pub fn Owners.of_some(self, count: Size) -> Owners {
  require 0 < count <= @values

  // Leaving out a value leaves out at most one owner.
  fewest = max(count.ceil_div(@most_each), @fewest - (@values - count))
  Owners { values: count, fewest, most: min(@most, count), most_each: @most_each }
}

// Returns the owners of the `count` values that are in the lists or the dictionaries among these.
pub fn Owners.of_contents(self, lengths: Lengths, count: Size) -> Owners {
  most_each = Int(min(i128(@most_each) * lengths.longest, i128(count)))
  Owners { ..@of_some(lengths.filled), values: count, most_each }
}

// Counts the owners, given that `having` of the values have a feature. Returns none if one object
// holds them all and they differ, since a share of one object can't be mixed.
pub fn Owners.share(self, having: Size) -> Share? {
  require having <= @values
  claim if result is some(share) {
    (share.having == 0) == (having == 0) and (share.having == share.size) == (having == @values)
  } else {
    @most == 1 and 0 < having < @values
  }

  // Each bound is the one that does less for the tag.
  if having == 0 { return Share { size: @fewest, having: 0 } }
  if having == @values { return Share { size: @fewest, having: @fewest } }
  if @most == 1 { return none }

  surely_having = min(@of_some(having).fewest, @most - 1)
  surely_lacking = @of_some(@values - having).fewest
  Share {
    size: @most,
    having: surely_having,
    in_doubt: max(@most - surely_having - surely_lacking, 0),
  }
}
