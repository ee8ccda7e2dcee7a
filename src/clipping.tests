fn clipped(low: F64, high: F64) -> Scale {
  Scale { ..Scale.learn(:min_max, [low, high]), range: Range { low, high } }
}

test "a number past a range gets the cell of that end, which stands for all such numbers" {
  scale = clipped(40.0, 120.0)
  expect scale.encode(each(120.0, 121.0, F64.max_value())) == 1.0
  expect scale.encode(each(40.0, 39.0, 5e-324, -1.0, -F64.max_value())) == 0.0
  expect scale.sources(1.0) == Interval { low: :closed(120.0), high: :unbounded }
  expect scale.sources(0.0) == Interval { low: :unbounded, high: :closed(40.0) }
  expect clipped(7.0, 7.0).sources(0.0) == Interval { low: :unbounded, high: :unbounded }
}

test "a zero that's clipped gets the next cell outside the range" {
  (scale, cell) =
    each((clipped(40.0, 120.0), -5e-324), (clipped(-120.0, -40.0), 1.0 + F64.epsilon()))
  expect scale.encode(0.0) == cell
  expect scale.sources(cell) == closed(0.0, 0.0)
}

test "a number that's clipped to zero gets the next cell outside the range" {
  scale = clipped(0.0, 0.0)
  expect [-9.0, 0.0, 9.0].map(number => scale.encode(number)) == [-5e-324, 0.0, 5e-324]
  expect [-5e-324, 0.0, 5e-324].map(cell => "{scale.sources(cell)}")
    == ["(-inf,0)", "[0,0]", "(0,inf)"]
}

test "a cell that's past all of a clipped scale's is refused" {
  cell = each(1.5, 1.0 + F64.epsilon(), -1e-323, F64.nan(), F64.infinity())
  expect clipped(40.0, 120.0).sources(cell) fails Error { reason: :malformed, .. }
}

test "a clipped cell's sources are just the numbers that have it, but for zero" {
  ends = [-1e300, -3.0, -1e-20, -5e-324, 0.0, 5e-324, 1e-20, 3.0, 1e300]
  (one, other) = (each(ends), each(ends))
  range = Range { low: min(one, other), high: max(one, other) }
  scale = Scale { ..Scale.learn(each(Scaling.all), [one, other]), range }
  numbers = ends.flat_map(end => [end.nextafter(-1e308), end, end.nextafter(1e308)])
  for number in numbers {
    cell = scale.encode(number)
    sources = scale.sources(cell)
    expect sources.has(number) and (cell == scale.encode(0.0)) == (number == 0.0)
    for rival in numbers.filter(rival => rival != 0.0) {
      expect sources.has(rival) == (scale.encode(rival) == cell)
    }
  }
}
