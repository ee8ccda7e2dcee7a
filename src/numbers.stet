// A number's one column, which holds it scaled.
import math
import ./averages { Weight }
import ./decoded { Decoded }
import ./errors { Error }
import ./floats { unsigned_zero }
import ./intervals { Bound, Interval }
import ./places { Places, has_places, round_down, round_up }
import ./records { Value }
import ./scales { Scale, keeps_order }

pub data Number { scale: Scale, places: Places? }
  where scale.range is none or scale.outer_cells().all(cell => cell.is_finite()),
    "can't be clipped to a range that's too large to scale"

// Decoding counts on the places, so a number that had more would come back as another one.
pub fn checked(value: Value, places: Places?) -> F64 {
  number = value.as_number()
  if places is some(most) and round_up(number, most) != number {
    fail Error { reason: :too_many_places }
  }

  number
}

pub fn Number.encode(self, value: Value) -> F64 { @scale.encode(checked(value, @places)) }

pub fn Number.decode(self, cell: F64) -> Decoded {
  claim every number: F64 {
    if @accepts(number) and @scale.apply(number) == cell { succeeds and @tells(result, number) }
  }

  claim if @has_cell(cell) { succeeds }
  claim if succeeds and @places is not none { @has_cell(cell) }

  interval = @rounded_inward(@scale.sources(cell))
  (first, last) = interval.ends()
  prove @keeps_places(-F64.max_value()) and @keeps_places(F64.max_value())
  prove if first <= last and not interval.is_one_side_of_zero() {
    @keeps_places(first) and @keeps_places(last)
  }

  prove if first == last and @places is not none { @has_cell(cell) } by {
    prove interval.has(first) and @keeps_places(first)
    prove @scale.apply(first) == cell
    prove @accepts(first)
  }

  if first == last { return :exact(:number(first)) }

  // If the ends are out of order, no number that the field accepts has this cell, as when a model
  // worked it out. With places that's refused. Without, the interval is the open gap between the
  // two floats that come nearest, and is given as it is.
  if first > last and @places is not none { fail Error { reason: :malformed } }

  prove if cell.is_finite() and first < last { @has_several_in(interval) } by {
    prove interval.has(first) and interval.has(last)
    if interval.has(0.0) or interval.is_one_side_of_zero() {
      has_several_past_zero(self, interval, cell)
    } else {
      prove @are_alike_in(interval, first, last)
    }
  }

  :within(interval)
}

// Moves each end that the interval includes inward, to a number that keeps to the places.
fn Number.rounded_inward(self, interval: Interval) -> Interval {
  Interval {
    low: if interval.low is :closed(low) { :closed(@first_from(low)) } else { interval.low },
    high: if interval.high is :closed(high) { :closed(@last_up_to(high)) } else { interval.high },
  }
}

// Returns the cell of the accepted number that best stands for the mean.
pub fn Number.snap(self, cell: F64, weight: Weight) -> F64 {
  claim if succeeds { @has_cell(result) and @scale.held(result) == result }
  claim if weight.is_whole() and @has_cell(cell) { succeeds and result == @scale.held(cell) }

  // A mean at or past an end gets that end's own cell, however large it is.
  claim if @scale.range is some(range) and weight.mean(cell) <= @scale.apply(range.low) {
    succeeds and result == @scale.apply(range.low)
  }

  claim if @scale.range is some(range) and weight.mean(cell) >= @scale.apply(range.high) {
    succeeds and result == @scale.apply(range.high)
  }

  // If the mean's own cell overflows, the same cell is nearest to the last float on that side.
  target = weight.mean(cell).clamp(-F64.max_value(), F64.max_value())

  proof has_end_cells(self)
  if @scale.end_reached_by(target) is some(end) { return end }

  // A mean that's too large is refused, since no number that's accepted comes near it.
  if not @scale.has_range() { _ = @scale.mean(cell, weight) }
  @nearest_cell(target)
}

// Returns the cell of an accepted number that's nearest to the target, or the smaller of two.
fn Number.nearest_cell(self, target: F64) -> F64 {
  claim if succeeds { @has_cell(result) and @scale.held(result) == result }
  claim if @has_cell(target) and @is_inside(target) { succeeds and result == target }

  first = @scale.first_reaching(target)
  above = @cell_of(@first_from(first))
  prove every number: F64 {
    if @is_inside(target) and @accepts(number) and @scale.apply(number) == target {
      above == target
    }
  } by {
    keeps_order(@scale, unsigned_zero(@first_from(first)), number)
  }

  if above is some(exact) and exact == target { return exact }

  below = @cell_of(@last_up_to(first.nextafter(-F64.infinity())))
  match (below, above) {
    // The two distances could round to a tie, so they're compared exactly.
    (some(low), some(high)) => if math.exact_sum([low, high, -target, -target]) < 0.0 {
      high
    } else {
      low
    }
    (some(only), none) | (none, some(only)) => only
    (none, none) => fail Error { reason: :too_large }
  }
}

// Returns the cell that snapping gives this number, or none if either is too large for a float.
fn Number.cell_of(self, number: F64) -> F64? {
  claim if result is some(cell) and @keeps_places(number) { @has_cell(cell) }
  claim if result is some(cell) { @scale.held(cell) == cell }

  if not number.is_finite() { return none }
  proof has_end_cells(self)
  cell = @scale.apply_without_step(unsigned_zero(number))
  if cell.is_finite() { cell } else { none }
}

// Returns the smallest number that isn't below this one, and keeps to the places if there are any.
fn Number.first_from(self, number: F64) -> F64 {
  if @places is some(most) { round_up(number, most) } else { number }
}

// Returns the largest number that isn't above this one, and keeps to the places if there are any.
fn Number.last_up_to(self, number: F64) -> F64 {
  if @places is some(most) { round_down(number, most) } else { number }
}

pub spec fn Number.accepts(self, number: F64) -> Bool {
  number.is_finite() and @scale.apply(number).is_finite() and @keeps_places(number)
}

spec fn Number.keeps_places(self, number: F64) -> Bool {
  if @places is some(most) { has_places(number, most) } else { true }
}

// The cell is strictly between those of the range's ends, if there's a range.
spec fn Number.is_inside(self, cell: F64) -> Bool {
  range = @scale.range else return true
  @scale.apply(range.low) < cell < @scale.apply(range.high)
}

pub spec fn Number.has_cell(self, cell: F64) -> Bool {
  any number: F64 { @accepts(number) and @scale.apply(number) == cell }
}

// What's decoded is true of the number, and says all that its cell does. Zero comes back exactly.
pub spec fn Number.tells(self, decoded: Decoded, number: F64) -> Bool {
  match decoded {
    :exact(:number(exact)) => exact == number
    :within(interval) => number != 0.0
      and interval.has(number)
      and @has_several_in(interval)
      and @is_fit_end(interval.low)
      and @is_fit_end(interval.high)
      and every other: F64 {
        if interval.has(other) {
          @scale.apply(other) == @scale.apply(number) or (other == 0.0 and @scale.clips(0.0))
        }
      }
    else => false
  }
}

// An end that a range includes keeps to the places.
spec fn Number.is_fit_end(self, bound: Bound) -> Bool {
  if bound is :closed(end) { @keeps_places(end) } else { true }
}

spec fn Number.has_several_in(self, interval: Interval) -> Bool {
  any first: F64 {
    any second: F64 { @are_alike_in(interval, first, second) }
  }
}

spec fn Number.are_alike_in(self, interval: Interval, first: F64, second: F64) -> Bool {
  first < second
    and @scale.apply(first) == @scale.apply(second)
    and interval.has(first)
    and interval.has(second)
    and @accepts(first)
    and @accepts(second)
}

// With a range, no number is too large to scale.
pub proof fn clipping_accepts_any_size(scaled: Number, number: F64) {
  require scaled.scale.range is not none, number.is_finite(), scaled.keeps_places(number)

  claim scaled.accepts(number)

  if scaled.scale.range is some(range) and range.low <= number <= range.high {
    keeps_order(scaled.scale, range.low, number)
  }
}

// Zero and the largest floats keep to any places, so the ends' cells are always some number's.
proof fn has_end_cells(scaled: Number) {
  claim if scaled.scale.range is some(range) {
    scaled.has_cell(scaled.scale.apply(range.low))
      and scaled.has_cell(scaled.scale.apply(range.high))
      and scaled.scale.apply(range.low) <= scaled.scale.apply(range.high)
  }

  scale = scaled.scale
  if scale.range is some(range) {
    prove scaled.accepts(-F64.max_value())
      and scaled.accepts(0.0)
      and scaled.accepts(F64.max_value())
    keeps_order(scale, range.low, range.high)
    prove scale.apply(range.low)
      == if range.low == 0.0 { scale.apply(0.0) } else { scale.apply(-F64.max_value()) }
    prove scale.apply(range.high)
      == if range.high == 0.0 { scale.apply(0.0) } else { scale.apply(F64.max_value()) }
  }
}

// A zero that's clipped doesn't count as one of a cell's several numbers, but those far past it do.
proof fn has_several_past_zero(scaled: Number, sources: Interval, cell: F64) {
  require cell.is_finite(), sources.has(0.0) or sources.is_one_side_of_zero()
  require sources.low is :unbounded or sources.high is :unbounded
  require every number: F64 {
    if sources.has(number) and number != 0.0 { scaled.scale.apply(number) == cell }
  }

  claim scaled.has_several_in(sources)

  (first, second) = if sources.low is :unbounded { (-1e300, -1e299) } else { (1e299, 1e300) }
  prove scaled.keeps_places(first) and scaled.keeps_places(second)
}
