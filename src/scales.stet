// Shifts and stretches a number into one column, and finds the numbers that a cell could be from.
// This file has the formula. Its parts choose the formula's terms, and clip to a range.
part clipping, scale_learning

import math
import ./averages { Weight }
import ./errors { Error }
import ./floats { first_float, unsigned_zero }
import ./intervals { Interval }

pub type Scaling =
  | standard  // The training numbers get a mean of 0 and a standard deviation of 1.
  | min_max   // The training numbers run from 0 to 1.
  | unscaled

// A number's cell is (number - center) / spread. If there's a range, the number is clipped to that
// first.
pub data Scale { center: F64, spread: F64, range: Range? = none }
  where center.is_finite() and spread.is_finite() and spread > 0.0,
    "must be finite, with a spread above 0"

internal fn Scale.encode(self, number: F64) -> F64 {
  claim if @range is none and not ((number - @center) / @spread).is_finite() { fails }
  claim if succeeds { result.is_finite() and result == @apply(number) }
  claim if succeeds and number != 0.0 { result != @apply(0.0) }

  cell = @apply(number)
  if not cell.is_finite() { fail Error { reason: :too_large } }
  cell
}

internal fn Scale.unclipped(self, number: F64) -> F64 {
  cell = (number - @center) / @spread
  zero_cell = (0.0 - @center) / @spread

  // Rounding gives the numbers close to zero the same cell as zero, so those move to the next
  // float. A cell that overflowed stays as it is, to be refused.
  if number != 0.0 and cell == zero_cell and cell.is_finite() {
    return cell.nextafter(if number > 0.0 { F64.infinity() } else { -F64.infinity() })
  }

  cell
}

// Rounding can give a cell to several neighbors, so undoing the formula would only give one that's
// close.
fn Scale.unclipped_sources(self, cell: F64) -> Interval {
  claim every number: F64 {
    if number.is_finite() and cell.is_finite() and @unclipped(number) == cell {
      succeeds and result is Interval { low: :closed(_), high: :closed(_) } and result.has(number)
    }
  }

  claim if succeeds {
    every number: F64 {
      if result.has(number) { @unclipped(number) == cell }
    }
  }

  claim if succeeds and cell == @unclipped(0.0) {
    result == Interval { low: :closed(0.0), high: :closed(0.0) }
  }

  claim if succeeds {
    result is Interval { low: :closed(_), high: :closed(_) } or result.is_gap()
  }

  // The search relies on these two facts about `unclipped`.
  prove every number: F64 {
    if number != 0.0 and @unclipped(number).is_finite() { @unclipped(number) != @unclipped(0.0) }
  } by {
    zero_is_alone(self, number)  // This is why zero decodes exactly.
  }

  proof all_keep_order(self)

  if not cell.is_finite() { fail Error { reason: :malformed } }
  low = first_float(number => @unclipped(number) >= cell)
  high = first_float(number => @unclipped(number) > cell).nextafter(-F64.infinity())
  if not low.is_finite() or not high.is_finite() { fail Error { reason: :malformed } }

  if low <= high {
    Interval { low: :closed(unsigned_zero(low)), high: :closed(unsigned_zero(high)) }
  } else {
    Interval { low: :open(unsigned_zero(high)), high: :open(unsigned_zero(low)) }
  }
}

// Returns the smallest number whose unclipped cell isn't below this one, or infinity if there's
// none.
internal fn Scale.first_reaching(self, cell: F64) -> F64 {
  claim every number: F64 {
    if number.is_finite() { (@unclipped(number) >= cell) == (number >= result) }
  }

  proof all_keep_order(self)
  first_float(number => @unclipped(number) >= cell)
}

// Returns the mean of the numbers whose cells were averaged into this one.
internal fn Scale.mean(self, cell: F64, weight: Weight) -> F64 {
  claim every number: F64 {
    if weight.is_whole()
        and number.is_finite()
        and cell.is_finite()
        and @unclipped(number) == cell {
      succeeds
    }
  }

  mean = @center + weight.mean(cell, factor: @spread)
  if mean.is_finite() { return mean }

  // A mean can fit in a float though its distance from the center doesn't.
  half = @center / 2.0 + weight.times(2.0).mean(cell, factor: @spread)
  if (2.0 * half).is_finite() { return 2.0 * half }

  // Rounding can also carry the cell of a number that's near the largest float just past it.
  sources = @unclipped_sources(weight.mean(cell)) catch _ { fail Error { reason: :too_large } }
  :closed(number) = sources.low else fail Error { reason: :too_large }
  number
}

// Without clipping, a larger number never gets a smaller cell.
pub proof fn keeps_order(scale: Scale, smaller: F64, larger: F64) {
  require smaller <= larger

  claim scale.unclipped(smaller) <= scale.unclipped(larger)
}

// The same for all numbers at once, as a search needs.
proof fn all_keep_order(scale: Scale) {
  claim every a: F64 {
    every b: F64 {
      if a <= b { scale.unclipped(a) <= scale.unclipped(b) }
    }
  } by {
    keeps_order(scale, a, b)
  }
}

// Without clipping, no other number gets zero's cell.
pub proof fn zero_is_alone(scale: Scale, number: F64) {
  require number != 0.0, scale.unclipped(number).is_finite()

  claim scale.unclipped(number) != scale.unclipped(0.0)
}
