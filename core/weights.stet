// Weighs the values inside lists, so that a long list counts for no more than a short one.
//
// A list's items share `whole_list` equally, and a value inside an item weighs as much as the item,
// down to the next list. So if some values at one position weigh 17.3 lists in all, they come from
// at least 18, whatever their lengths are. Weights are integers, since a sum of floats would depend
// on the order of the samples.

import ./counts { Kind }

pub type Weight = i128 where it >= 0

const whole_list = 1 << 62

pub const outside_lists: Weight = 0

// This is rounded down, so that a list's items never weigh more than one list.
pub fn weight_of_item(length: Size) -> Weight {
  require length > 0

  whole_list / length
}

// The number of some values at one position, and what they weigh in all.
pub data Amount { count: Size = 0, weight: Weight = 0 }

pub fn Amount.plus(self, other: Amount) -> Amount {
  Amount { count: @count + other.count, weight: @weight + other.weight }
}

pub fn Amount.minus(self, part: Amount) -> Amount {
  Amount { count: @count - part.count, weight: @weight - part.weight }
}

pub fn Amount.fewest_lists(self) -> Size { Int((@weight + whole_list - 1) / whole_list) }

// What the values of each type weigh at one position. Most positions have one type, so the others
// are chained on as they're seen. A field for each type would more than double the size of a Tally.
pub type Weights { kind: Kind, weight: Weight, others: Box<Weights>? = none }

pub fn Weights.new(kind: Kind = :null, weight: Weight = 0) -> Weights { Weights { kind, weight } }

// allow(may-not-terminate): the chain has at most one link for each type.
pub fn Weights.add(edit self, kind: Kind, weight: Weight) {
  if weight == 0 { return }

  if @weight == 0 or @kind == kind {
    @kind = kind
    @weight += weight
  } else if edit @others is some(others) {
    others.add(kind, weight)
  } else {
    @others = Box.of(Weights { kind, weight })
  }
}

pub fn Weights.merge(edit self, other: Weights) {
  @add(other.kind, other.weight)
  if other.others is some(others) { @merge(others.value) }
}

pub fn Weights.of(self, kind: Kind) -> Weight {
  if @kind == kind { @weight } else { @others?.of(kind) else 0 }
}

pub fn Weights.total(self) -> Weight { @weight + (@others?.total() else 0) }
