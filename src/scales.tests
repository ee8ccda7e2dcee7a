fn closed(low: F64, high: F64) -> Interval { Interval { low: :closed(low), high: :closed(high) } }

test "a number that overflows is refused, even where zero does too" {
  scale = Scale { center: each(1e300, -1e300), spread: 1e-10 }
  expect scale.encode(each(-5.0, 0.0, 5.0)) fails Error { reason: :too_large, .. }
}

test "a number that rounds to zero's cell gets the next one" {
  scale = Scale { center: 40.0, spread: 10.0 }
  expect scale.encode(-1e-20) < scale.encode(0.0) < scale.encode(1e-20)
  expect scale.sources(-4.0) == closed(0.0, 0.0)
}

test "a cell that no number has falls between two neighbors" {
  expect Scale { center: 1.0, spread: 1.0 }.sources(1e-20)
    == Interval { low: :open(1.0), high: :open(1.0 + F64.epsilon()) }
}

test "a cell beyond every number is refused" {
  cell = each(F64.nan(), F64.infinity(), 1e300, -1e300)
  expect Scale { center: 0.0, spread: 1e100 }.sources(cell) fails Error { reason: :malformed, .. }
}

test "a cell's sources are just the numbers that have it" (drawn: Scale, number: F64) {
  scale = Scale { ..drawn, range: none }
  cell = scale.encode(number) catch _ { return }
  sources = scale.sources(cell)
  expect sources.has(number)
  expect sources is Interval { low: :closed(_), high: :closed(_) }
  if sources is Interval { low: :closed(low), high: :closed(high) } {
    expect scale.apply(low.nextafter(-F64.infinity())) < cell and scale.apply(low) == cell
    expect scale.apply(high.nextafter(F64.infinity())) > cell and scale.apply(high) == cell
  }
}

test "a mean that fits is given, though a step on the way to it would overflow" {
  half = Weight.whole().times(0.5)
  expect Scale { center: 0.0, spread: 0.25 }.mean(1e308, half) == 5e307
  expect Scale { center: -1e308, spread: 1e308 }.mean(1.0, half) == 1e308
  expect Scale { center: -1e308, spread: 1e308 }.mean(1.5, half) fails Error {
    reason: :too_large,
    ..,
  }
}

test "the largest numbers come back as their own means, however their cells were rounded" {
  number = each(F64.max_value(), -F64.max_value())
  scale = Scale { center: each(0.0, 0.3, 1.0) * number, spread: F64(each(1..50)) }
  expect scale.mean(scale.encode(number), Weight.whole()).is_near(number, 1e294)
}
