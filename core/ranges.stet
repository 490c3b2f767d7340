// Keeps the smallest and the largest of the numbers at one position.

import ./numbers { Rank, rank_of }

// Each end is written as it was in a sample. If the samples spell that number in several ways, as
// with 1 and 1.0, it's the one that sorts first, so that their order doesn't matter.
pub data Range { smallest: Text, largest: Text }

// A Range that's still being gathered. A large summary is mostly groups of one object, so a single
// number is kept without its rank.
pub type Extent = one(Text) | several(Box<Ends>)

pub type Ends { smallest: End, largest: End }

data End { written: Text, rank: Rank }

pub fn Extent.add(edit self, written: Str) {
  match edit self {
    :several(ends) => ends.widen(written, rank_of(written))
    :one(only) => if only != written {
      first = End { written: only, rank: rank_of(only) }
      var ends = Ends { smallest: first, largest: first }
      ends.widen(written, rank_of(written))
      self = :several(Box.of(ends))
    }
  }
}

pub fn Extent.merge(edit self, other: Extent) {
  match other {
    :one(only) => @add(only)
    :several(ends) => {
      @add(ends.smallest.written)
      @add(ends.largest.written)
    }
  }
}

pub fn Extent.range(self) -> Range {
  match self {
    :one(only) => Range { smallest: only, largest: only }
    :several(ends) => Range { smallest: ends.smallest.written, largest: ends.largest.written }
  }
}

fn Ends.widen(edit self, written: Str, rank: Rank) {
  if rank.is_below(@smallest.rank) or @smallest.loses_tie(written, rank) {
    @smallest.set(written, rank)
  }

  if @largest.rank.is_below(rank) or @largest.loses_tie(written, rank) {
    @largest.set(written, rank)
  }
}

fn End.loses_tie(self, written: Str, rank: Rank) -> Bool { rank == @rank and written < @written }

// The text's memory is used again, since a counter or a time has a new end in every sample.
fn End.set(edit self, written: Str, rank: Rank) {
  @written.clear()
  @written.add(written)
  @rank = rank
}
