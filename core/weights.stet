// Weighs the values inside lists, so that a long list counts for no more than a short one.
//
// A list's items share `whole_list` equally, and a value inside an item weighs as much as the item,
// down to the next list. So if some values at one position weigh 17.3 lists in all, they come from
// at least 18, whatever their lengths are. Weights are integers, since a sum of floats would depend
// on the order of the samples.

import ./counts { Kind }

pub type Weight = i128 where it >= 0

const whole_list = 1 << 62

pub const outside_lists: Weight = 0

// This is rounded down, so that a list's items never weigh more than one list.
pub fn weight_of_item(length: Size) -> Weight {
  require length > 0

  whole_list / length
}

// The number of some values at one position, and what they weigh in all.
pub data Amount { count: Size = 0, weight: Weight = 0 }

pub fn Amount.plus(self, other: Amount) -> Amount {
  Amount { count: @count + other.count, weight: @weight + other.weight }
}

pub fn Amount.minus(self, part: Amount) -> Amount {
  Amount { count: @count - part.count, weight: @weight - part.weight }
}

pub fn Amount.fewest_lists(self) -> Size { Int((@weight + whole_list - 1) / whole_list) }

// What the values of each type weigh at one position. Most positions have one type, so the others
// are chained on as they're seen. A field for each type would more than double the size of a Tally.
//
// A link's weight and type share a field, so that a Tally and its key fit in 128 bytes. With any
// more, a Map of 17 to 32 of them needs a block of twice the size.
pub type Weights { weight_and_kind: Weight, others: Box<Weights>? = none }

const kind_slots = 8

pub fn Weights.new(kind: Kind = :null, weight: Weight = 0) -> Weights {
  Weights { weight_and_kind: weight * kind_slots + Int(kind) }
}

fn Weights.weight(self) -> Weight { @weight_and_kind / kind_slots }

fn Weights.kind(self) -> Kind { Kind.all[Int(@weight_and_kind % kind_slots)] }

// allow(may-not-terminate): the chain has at most one link for each type.
pub fn Weights.add(edit self, kind: Kind, weight: Weight) {
  if weight == 0 { return }

  if @kind() == kind {
    @weight_and_kind += weight * kind_slots
  } else if @weight() == 0 {
    self = Weights.new(kind, weight)
  } else if edit @others is some(others) {
    others.add(kind, weight)
  } else {
    @others = Box.of(Weights.new(kind, weight))
  }
}

pub fn Weights.merge(edit self, other: Weights) {
  @add(other.kind(), other.weight())
  if other.others is some(others) { @merge(others.value) }
}

pub fn Weights.of(self, kind: Kind) -> Weight {
  if @kind() == kind { @weight() } else { @others?.of(kind) else 0 }
}

pub fn Weights.total(self) -> Weight { @weight() + (@others?.total() else 0) }
