// Keeps the smallest and the largest of the numbers at one position.

import ./numbers { Rank, rank_of }

// Each end is written as it was in a sample. If the samples spell that number in several ways, as
// with 1 and 1.0, it's the one that sorts first, so that their order doesn't matter.
pub data Range { smallest: Text, largest: Text }

// A Range that's still being gathered.
pub type Ends { smallest: End, largest: End }

data End { written: Text, rank: Rank }

pub fn Ends.new(written: Str) -> Ends {
  end = End { written, rank: rank_of(written) }
  Ends { smallest: end, largest: end }
}

pub fn Ends.add(edit self, written: Str) { @widen(written, rank_of(written)) }

pub fn Ends.merge(edit self, other: Ends) {
  @widen(other.smallest.written, other.smallest.rank)
  @widen(other.largest.written, other.largest.rank)
}

pub fn Ends.range(self) -> Range {
  Range { smallest: @smallest.written, largest: @largest.written }
}

fn Ends.widen(edit self, written: Str, rank: Rank) {
  if rank.is_below(@smallest.rank) or @smallest.loses_tie(written, rank) {
    @smallest = End { written, rank }
  }

  if @largest.rank.is_below(rank) or @largest.loses_tie(written, rank) {
    @largest = End { written, rank }
  }
}

fn End.loses_tie(self, written: Str, rank: Rank) -> Bool { rank == @rank and written < @written }
