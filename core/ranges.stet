// Keeps the smallest and the largest of the numbers at one position.

import ./numbers { Rank, rank_of }

// Each end is written as it was in a sample. If the samples spell that number in several ways, as
// with 1 and 1.0, it's the one that sorts first, so that their order doesn't matter.
pub data Range { smallest: Text, largest: Text }

// Lets a claim be about every list of numbers, however long.
spec data Seen { numbers: List<Text> }

// True if both ends are among the numbers, and none of those lies outside them.
spec fn is_range_of(range: Range, numbers: [Text]) -> Bool {
  numbers.has(range.smallest)
    and numbers.has(range.largest)
    and every number in numbers { is_within(number, range) }
}

spec fn is_within(number: Str, range: Range) -> Bool {
  if number.size > Size.max_items() { return false }  // Only a proof has such long texts.
  rank = rank_of(number)
  not rank.is_below(rank_of(range.smallest)) and not rank_of(range.largest).is_below(rank)
}

// A Range that's still being gathered. A large summary is mostly groups of one object, so a single
// number is kept without its rank.
pub type Extent = one(Text) | several(Box<Ends>)

pub type Ends { smallest: End, largest: End }

type End { written: Text, rank: Rank }
  claim @rank == rank_of(@written)

pub fn Extent.new(written: Str) -> Extent {
  claim is_range_of(result.range(), [written])

  :one(written)
}

pub fn Extent.add(edit self, written: Str) {
  claim every seen: Seen {
    if is_range_of((old self).range(), seen.numbers) {
      is_range_of(@range(), seen.numbers + [written])
    }
  }

  match edit self {
    :several(ends) => ends.widen(written)
    :one(only) => if only != written {
      first = End { written: only, rank: rank_of(only) }
      var ends = Ends { smallest: first, largest: first }
      ends.widen(written)
      self = :several(Box.of(ends))
    }
  }
}

pub fn Extent.merge(edit self, other: Extent) {
  claim every ours: Seen, theirs: Seen {
    if is_range_of((old self).range(), ours.numbers)
        and is_range_of(other.range(), theirs.numbers) {
      is_range_of(@range(), ours.numbers + theirs.numbers)
    }
  }

  match other {
    :one(only) => @add(only)
    :several(ends) => {
      @add(ends.smallest.written)
      @add(ends.largest.written)
    }
  }
}

pub fn Extent.range(self) -> Range {
  match self {
    :one(only) => Range { smallest: only, largest: only }
    :several(ends) => Range { smallest: ends.smallest.written, largest: ends.largest.written }
  }
}

fn Ends.widen(edit self, written: Str) {
  rank = rank_of(written)
  if rank.is_below(@smallest.rank) or @smallest.loses_tie(written, rank) {
    @smallest.set(written, rank)
  }

  if @largest.rank.is_below(rank) or @largest.loses_tie(written, rank) {
    @largest.set(written, rank)
  }
}

fn End.loses_tie(self, written: Str, rank: Rank) -> Bool { rank == @rank and written < @written }

// The text's memory is used again, since a counter or a time has a new end in every sample.
fn End.set(edit self, written: Str, rank: Rank) {
  proved require rank == rank_of(written)

  @written.clear()
  @written.add(written)
  @rank = rank
}
