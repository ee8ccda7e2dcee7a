// All that a scale's range does. A number outside the range counts as the nearer end, so that end's
// cell stands for every number past it. A scale with no range is left to its formula.
part of scales

// The smallest and largest training numbers of a clipped field.
pub data Range { low: F64, high: F64 }
  where low.is_finite() and high.is_finite() and low <= high, "must have finite ends, in order"

// The numbers are finite. Returns none if there are none.
internal fn Range.spanning(numbers: [F64]) -> Range? {
  Range { low: try numbers.min(), high: try numbers.max() }
}

// Returns the number's cell, which isn't finite if the number is too large to scale.
internal fn Scale.apply(self, number: F64) -> F64 {
  range = @range else return @unclipped(number)
  if range.low <= number <= range.high { return @unclipped(number) }

  // Zero shares its cell with no other number. So if it's clipped, or is the end that this number
  // is clipped to, the cell moves to the next float outside the range.
  (end, outward) = if number < range.low {
    (range.low, -F64.infinity())
  } else {
    (range.high, F64.infinity())
  }

  cell = @unclipped(end)
  if number == 0.0 or end == 0.0 { cell.nextafter(outward) } else { cell }
}

// Any number that's clipped gets one of these cells.
internal fn Scale.outer_cells(self) -> [F64; 3] {
  [@apply(-F64.max_value()), @apply(0.0), @apply(F64.max_value())]
}

// Returns the numbers that encode as this cell. If no number has it, as when a model worked it out,
// this is the gap between the two that come nearest. The numbers that are clipped to one end may
// lie on both sides of zero, which isn't one of them.
internal fn Scale.sources(self, cell: F64) -> Interval {
  claim every number: F64 {
    if number.is_finite() and cell.is_finite() and @apply(number) == cell {
      succeeds and result.has(number)
    }
  }

  claim if succeeds {
    every number: F64 {
      if result.has(number) { @apply(number) == cell or (number == 0.0 and @clips(0.0)) }
    }
  }

  claim if succeeds and cell == @apply(0.0) {
    result == Interval { low: :closed(0.0), high: :closed(0.0) }
  }

  claim if succeeds and cell != @apply(0.0) and result.has(0.0) {
    result.low is :unbounded or result.high is :unbounded
  }

  // An end is only open in a gap, or where the numbers past a range's end start from zero.
  claim if succeeds and (result.low is :open(_) or result.high is :open(_)) {
    result.is_gap() or result.is_one_side_of_zero()
  }

  range = @range else return @unclipped_sources(cell)
  proof all_keep_order(self)
  if cell == @apply(0.0) { return Interval { low: :closed(0.0), high: :closed(0.0) } }

  has_lowest = cell == @apply(-F64.max_value())
  has_highest = cell == @apply(F64.max_value())
  if has_lowest and range.low == 0.0 { return Interval { low: :unbounded, high: :open(0.0) } }
  if has_highest and range.high == 0.0 { return Interval { low: :open(0.0), high: :unbounded } }
  if cell < @unclipped(range.low) or cell > @unclipped(range.high) {
    fail Error { reason: :malformed }
  }

  var sources = @unclipped_sources(cell)

  // An end has this cell, so there's no gap.
  prove if has_lowest { @unclipped(range.low) == cell and sources.has(range.low) }
  prove if has_highest { @unclipped(range.high) == cell and sources.has(range.high) }
  if has_lowest { sources.low = :unbounded }
  if has_highest { sources.high = :unbounded }
  sources
}

// With a range, no mean is too large to snap.
internal fn Scale.has_range(self) -> Bool { @range is not none }

// Returns the cell of the end that a mean's cell is at or past, or none if there's no such end. The
// cell that's a step outside may be nearer, but rounding can carry an end's mean onto it, so it's
// no sign of a zero, or of a number past one.
internal fn Scale.end_reached_by(self, cell: F64) -> F64? {
  range = try @range
  if cell <= @apply(range.low) { return @apply(range.low) }
  if cell >= @apply(range.high) { @apply(range.high) } else { none }
}

// Like `apply`, but a number that's clipped always gets its end's own cell, even if one of the two
// is zero. So snapping never gives a cell outside the range.
internal fn Scale.apply_without_step(self, number: F64) -> F64 {
  claim if number.is_finite() { @held(result) == result }

  proof all_keep_order(self)
  if @range is some(range) {
    if number < range.low { return @apply(range.low) }
    if number > range.high { return @apply(range.high) }
  }

  @apply(number)
}

pub spec fn Scale.clips(self, number: F64) -> Bool {
  @range is some(range) and (number < range.low or number > range.high)
}

// The cell, held between those of the range's ends if there's a range.
pub spec fn Scale.held(self, cell: F64) -> F64 {
  range = @range else return cell
  if cell < @apply(range.low) { return @apply(range.low) }
  if cell > @apply(range.high) { @apply(range.high) } else { cell }
}

// Clipping gives no other number zero's cell.
pub proof fn clipping_leaves_zero_alone(scale: Scale, number: F64) {
  require number != 0.0, number.is_finite(), scale.apply(number).is_finite()

  claim scale.apply(number) != scale.apply(0.0)

  if scale.range is some(range) { keeps_order(scale, range.low, range.high) }
}

// Only a zero that's clipped can be out of order, since the numbers past it get the end's own cell.
pub proof fn clipping_keeps_order(scale: Scale, smaller: F64, larger: F64) {
  require smaller <= larger
  require not scale.clips(0.0) or (smaller != 0.0 and larger != 0.0)

  claim scale.apply(smaller) <= scale.apply(larger)

  if scale.range is some(range) { keeps_order(scale, range.low, range.high) }
}

// However far out a number is, its cell is no more than one float outside those of the ends.
pub proof fn clipping_bounds_every_cell(scale: Scale, number: F64) {
  require number.is_finite()

  claim if scale.range is some(range) {
    scale.apply(range.low).nextafter(-F64.infinity())
      <= scale.apply(number)
      <= scale.apply(range.high).nextafter(F64.infinity())
  }

  if scale.range is some(range) { keeps_order(scale, range.low, range.high) }
}

pub proof fn clipping_gives_the_nearer_end(scale: Scale, number: F64) {
  require number != 0.0

  claim if scale.range is some(range) and number < range.low and range.low != 0.0 {
    scale.apply(number) == scale.apply(range.low)
  }

  claim if scale.range is some(range) and number > range.high and range.high != 0.0 {
    scale.apply(number) == scale.apply(range.high)
  }
}

pub proof fn clipping_changes_nothing_inside(scale: Scale, number: F64) {
  require scale.range is some(range) and range.low <= number <= range.high

  claim scale.apply(number) == Scale { ..scale, range: none }.apply(number)
}

// Holding only moves the cell that took a step outside the range, and gives it that of its end.
pub proof fn holding_only_takes_back_the_step(scale: Scale, number: F64) {
  require number.is_finite()

  claim if scale.range is some(range) {
    end = if number < range.low {
      range.low
    } else if number > range.high {
      range.high
    } else {
      number
    }

    took_step = (number == 0.0) != (end == 0.0)
    scale.held(scale.apply(number)) == scale.apply(if took_step { end } else { number })
  }

  if scale.range is some(range) { keeps_order(scale, range.low, range.high) }
}
