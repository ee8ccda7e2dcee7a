// A binned number's columns: one for zero, and one for each interval that its edges mark off.
import json { Json }
import ./averages { shares_of }
import ./bin_edges
import ./columns { Meaning }
import ./decoded { Decoded }
import ./errors { Error }
import ./indicators { hot_position, is_one_hot }
import ./intervals { Bound, Interval }

pub type BinCount = Int where it >= 1

// The edges are where each bin starts, and then the largest training number, which the last bin
// includes. The intervals before the first edge and after the last are for unseen numbers.
pub type Bins { edges: List<F64> }
  where edges.all(edge => edge.is_finite()), "must have finite edges",
    edges.size != 1, "can't have just one edge",
    every i in 1..edges.size {
      edges[i - 1] < edges[i] or (i == edges.size - 1 and edges[i - 1] == edges[i])
    }, "must have rising edges"

pub Bins is Equal
pub Bins is Json

// Makes `count` bins with about equal shares of the finite `numbers`, or one for each different
// number if that's fewer.
pub fn Bins.learn(count: BinCount, numbers: [F64]) -> Bins {
  claim result.has_all_bins(count, numbers)

  var sorted = numbers.filter(number => number != 0.0)
  sorted.sort_by(number => number)
  largest = sorted.last() else return Bins { edges: [] }

  var distinct = copy sorted
  distinct.dedup()
  starts = if distinct.size <= count { distinct } else { bin_edges.bin_starts(sorted, count) }
  Bins { edges: starts + [largest] }
}

// There are as many bins as were asked for, or else there are fewer and each number starts one.
pub spec fn Bins.has_all_bins(self, count: Int, numbers: [F64]) -> Bool {
  starts = @edges[..max(@edges.size - 1, 0)]
  starts.size == count
    or (starts.size < count and every number in numbers {
      if number.is_finite() and number != 0.0 { starts.has(number) }
    })
}

pub fn Bins.width(self) -> Size { @edges.size + 2 }

pub fn Bins.meanings(self) -> List<Meaning> {
  [Meaning.zero] + List.filled_by(@edges.size + 1, index => Meaning.bin(@interval(index)))
}

pub fn Bins.position_of(self, number: F64) -> Size {
  claim result < @width() and (result == 0) == (number == 0.0)
  claim if number.is_finite() and number != 0.0 {
    @is_outside(number) == (result == 1 or result == @width() - 1)
  }

  if number == 0.0 { 0 } else { 1 + @interval_index(number) }
}

// The number is below all the edges, or above them all.
pub spec fn Bins.is_outside(self, number: F64) -> Bool {
  @edges.all(edge => number < edge) or @edges.all(edge => number > edge)
}

pub fn Bins.decode(self, cells: [F64]) -> Decoded {
  require cells.size == @width()

  claim every number: F64 {
    if number.is_finite() and is_one_hot(cells, @position_of(number)) {
      succeeds and @tells(result, number)
    }
  }

  claim if @is_sound(cells) { succeeds }

  position = hot_position(cells)
  if position == 0 { return :exact(:number(0.0)) }

  interval = @interval(position - 1)
  (first, last) = nonzero_ends(interval) else fail Error { reason: :malformed }
  if first == last { :exact(:number(first)) } else { :within(interval) }
}

// Returns the position of the column with the largest share, of those that some number falls in.
pub fn Bins.winner(self, cells: [F64]) -> Size {
  require cells.size == @width()

  claim result < @width() and @is_used(result)
  claim if @is_sound(cells) { is_one_hot(cells, result) }

  shares = shares_of(cells)
  var best = 0
  for at, share in shares {
    invariant every hot in 0..at {
      if is_one_hot(cells, hot) and @is_used(hot) { best == hot }
    }

    if share > shares[best] and @has_numbers_at(at) { best = at }
  }

  best
}

fn Bins.has_numbers_at(self, position: Int) -> Bool {
  require 0 <= position < @width()

  claim result == @is_used(position)

  position == 0 or nonzero_ends(@interval(position - 1)) is not none
}

// Returns a bin's first and last numbers, or none if it's empty. Zero has its own column, so it
// isn't one of them.
fn nonzero_ends(interval: Interval) -> (F64, F64)? {
  var (first, last) = interval.ends()
  if first == 0.0 { first = 0.0.nextafter(1.0) }
  if last == 0.0 { last = 0.0.nextafter(-1.0) }
  if first <= last { (first, last) } else { none }
}

spec fn Bins.is_used(self, position: Int) -> Bool {
  any number: F64 { number.is_finite() and @position_of(number) == position }
}

// The cells are some number's.
pub spec fn Bins.is_sound(self, cells: [F64]) -> Bool {
  any at in 0..cells.size { is_one_hot(cells, at) and @is_used(at) }
}

// What's decoded is true of the number, and says all that its column does. Zero comes back exactly.
pub spec fn Bins.tells(self, decoded: Decoded, number: F64) -> Bool {
  match decoded {
    :exact(:number(exact)) => exact == number
    :within(interval) => is_in_bin(interval, number)
      and has_several(interval)
      and every other: F64 {
        if is_in_bin(interval, other) { @position_of(other) == @position_of(number) }
      }
    else => false
  }
}

spec fn is_in_bin(interval: Interval, number: F64) -> Bool {
  number.is_finite() and number != 0.0 and interval.has(number)
}

spec fn has_several(interval: Interval) -> Bool {
  any first: F64 {
    any second: F64 {
      first < second and is_in_bin(interval, first) and is_in_bin(interval, second)
    }
  }
}

fn Bins.interval_index(self, number: F64) -> Size {
  claim result <= @edges.size
  claim if number.is_finite() {
    every index in 0..=@edges.size { @interval(index).has(number) == (index == result) }
  }

  prove every later in 1..@edges.size - 1 { @edges[later - 1] < @edges[later] }
  if @edges.last() == number { return @edges.size - 1 }
  @edges.partition_point(edge => edge <= number)
}

fn Bins.interval(self, index: Size) -> Interval {
  require index <= @edges.size

  last = @edges.size - 1
  low: Bound = if index == 0 {
    :unbounded
  } else if index > last {
    :open(@edges[last])
  } else {
    :closed(@edges[index - 1])
  }

  high: Bound = if index > last {
    :unbounded
  } else if index == last {
    :closed(@edges[last])
  } else {
    :open(@edges[index])
  }

  Interval { low, high }
}
