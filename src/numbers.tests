fn field(center: F64, spread: F64, places: Places?) -> Number {
  Number { scale: Scale { center, spread }, places }
}

fn Number.nearest(self, cell: F64) -> F64 { @snap(cell, Weight.whole()) }

test "a cell snaps to the nearest number with its places, or to the smaller of two" {
  counts = field(0.0, 1.0, 0)
  expect [2.4, 2.5, 2.6, -2.4, -2.5, -0.5, 0.5].map(cell => counts.nearest(cell))
    == [2.0, 2.0, 3.0, -2.0, -3.0, -1.0, 0.0]
  expect "{counts.nearest(each(-0.2, -0.0))}" == "0"
}

test "distances that only round alike aren't a tie" {
  // The numbers 0 and 1 have the cells -1 and 1.
  expect [-1e-20, 0.0, 1e-20].map(cell => field(0.5, 0.5, 0).nearest(cell)) == [-1.0, -1.0, 1.0]
}

test "without places, a cell that no number has still moves to one that some number has" {
  shifted = field(1.0, 1.0, none)
  expect shifted.nearest(0.4 * F64.epsilon()) == 0.0
  expect shifted.nearest(0.6 * F64.epsilon()) == F64.epsilon()
}

test "a mean that fits, but whose cell doesn't, gets the last cell that does" {
  sign = each(1.0, -1.0)
  expect field(0.0, 0.25, each(none, 2)).snap(sign * 1e308, Weight.whole().times(0.5))
    == sign * F64.max_value()
}

test "a mean that's too large is refused, and so is any cell of a field that accepts nothing" {
  expect field(40.0, 80.0, 1).nearest(each(1e308, -1e308)) fails Error { reason: :too_large, .. }
  expect field(0.5, 5e-324, 0).nearest(0.0) fails Error { reason: :too_large, .. }
}

fn clipped(low: F64, high: F64) -> Number {
  Number {
    scale: Scale { center: low, spread: high - low, range: scales.Range { low, high } },
    places: 0,
  }
}

test "a cell past a clipped range snaps to that end, wherever zero is" {
  low = each(-120.0, -80.0, -40.0, 0.0, 40.0)
  expect [-1e300, -0.5, -1e-300, 0.501, 1.001, 1e300].map(
    cell => clipped(low, low + 80.0).nearest(cell)
  ) == [0.0, 0.0, 0.0, 0.5, 1.0, 1.0]
}

test "the cell that keeps zero apart from a clipped number snaps to that end's" {
  expect clipped(each(0.0, 40.0), 120.0).nearest(-5e-324) == 0.0
  expect clipped(-120.0, each(0.0, -40.0)).nearest(1.0 + F64.epsilon()) == 1.0
  expect clipped(-40.0, 40.0).nearest(-5e-324) == 0.0
}

test "a mean that's too large isn't refused in a clipped field, even if its cell overflows too" {
  weight = Weight.whole().times(each(1.0, 0.5))
  expect [-1e308, 1e308].map(cell => clipped(40.0, 120.0).snap(cell, weight)) == [0.0, 1.0]
}

// A cell that's a step outside a clipped range counts as the end's.
fn Number.without_step(self, cell: F64) -> F64 {
  range = @scale.range else return cell
  cell.clamp(@scale.encode(range.low), @scale.encode(range.high))
}

test "a number's own cell stays as it is, but for a step outside the range" (
  scaled: Number,
  drawn: F64,
) {
  for near in [
    drawn,
    0.0,
    5e-324,
    -5e-324,
    scaled.scale.center,
    F64.max_value(),
    -F64.max_value(),
  ] {
    cell = scaled.encode(:number(scaled.first_from(near))) catch _ { continue }
    expect scaled.nearest(cell) == scaled.without_step(cell)
  }
}

test "no number's cell is nearer than the one that's chosen" (
  scaled: Number,
  target: F64,
  drawn: F64,
) {
  if not target.is_finite() { return }
  chosen = scaled.nearest(target) catch Error { reason: :too_large, .. } { return }
  if scaled.decode(chosen) is not :exact(_) | :within(Interval { low: :closed(_), .. }) {
    expect scaled.scale.range is not none
    expect [-F64.max_value(), F64.max_value()].any(far => scaled.encode(:number(far)) == chosen)
  }

  guess = target.mul_add(scaled.scale.spread, scaled.scale.center)
  unit = if scaled.places is some(most) { 10.0.powi(-most) } else { 0.0 }
  for near in [drawn, guess, guess - unit, guess.nextafter(drawn)] {
    other = scaled.encode(:number(scaled.first_from(near))) catch _ { continue }
    expect (scaled.without_step(other) - target).abs() >= (chosen - target).abs()
  }
}
