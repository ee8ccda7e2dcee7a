// The ranges that stand in for a number when its exact value was lost.

pub data Interval { low: Bound, high: Bound }

// A closed bound is part of the interval, and an open one isn't.
pub type Bound = unbounded | open(F64) | closed(F64)

pub fn Interval.has(self, number: F64) -> Bool {
  clears_low = match @low {
    :unbounded => true
    :open(low) => low < number
    :closed(low) => low <= number
  }

  clears_low and match @high {
    :unbounded => true
    :open(high) => number < high
    :closed(high) => number <= high
  }
}

// Returns the first and last finite numbers that it has. If it has none, they're out of order.
internal fn Interval.ends(self) -> (F64, F64) {
  claim every number: F64 {
    if number.is_finite() { @has(number) == (result.0 <= number <= result.1) }
  }

  least = match @low {
    :unbounded => -F64.max_value()
    :open(low) => low.nextafter(F64.infinity())
    :closed(low) => low
  }

  greatest = match @high {
    :unbounded => F64.max_value()
    :open(high) => high.nextafter(-F64.infinity())
    :closed(high) => high
  }

  (least, greatest)
}

// As in "[2,5)" or "(9,inf)".
pub Interval is Shown {
  fn text(self) -> Text {
    start = match @low {
      :unbounded => "(-inf"
      :open(low) => "({low}"
      :closed(low) => "[{low}"
    }

    end = match @high {
      :unbounded => "inf)"
      :open(high) => "{high})"
      :closed(high) => "{high}]"
    }

    "{start},{end}"
  }
}

// It lies between two neighboring floats, and so has no numbers.
internal spec fn Interval.is_gap(self) -> Bool {
  @low is :open(low) and @high is :open(high) and low.nextafter(F64.infinity()) >= high
}

internal spec fn Interval.is_one_side_of_zero(self) -> Bool {
  match (@low, @high) {
    (:unbounded, :open(end)) | (:open(end), :unbounded) => end == 0.0
    else => false
  }
}
