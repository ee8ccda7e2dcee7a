import random

fn closed(low: F64, high: F64) -> Interval { Interval { low: :closed(low), high: :closed(high) } }

test "each scaling finds its center and spread" {
  numbers = [2.0, 4.0, 4.0, 4.0, 5.0, 5.0, 7.0, 9.0]
  expect Scale.learn(:standard, numbers) == Scale { center: 5.0, spread: 2.0 }
  expect Scale.learn(:min_max, numbers) == Scale { center: 2.0, spread: 7.0 }
  expect Scale.learn(:unscaled, numbers) == Scale { center: 0.0, spread: 1.0 }
}

test "numbers that don't vary are only shifted, and no numbers change nothing" {
  scaling = each(Scaling.standard, :min_max)
  expect Scale.learn(scaling, [0.1, 0.1, 0.1]) == Scale { center: 0.1, spread: 1.0 }
  expect Scale.learn(scaling, []) == Scale { center: 0.0, spread: 1.0 }
}

test "a deviation is right even where its squares would overflow or vanish" {
  size = each(1e-200, 1e200, F64.max_value())
  expect Scale.learn(:standard, [-size, size]) == Scale { center: 0.0, spread: size }
}

test "a deviation is right even where it's tiny beside the mean" {
  numbers = [2.0, 4.0, 4.0, 4.0, 5.0, 5.0, 7.0, 9.0].map(number => 1e15 + number)
  expect Scale.learn(:standard, numbers) == Scale { center: 1e15 + 5.0, spread: 2.0 }
}

test "a mean isn't below all of its numbers, even where they only differ by rounding" {
  (mean, deviation) = mean_and_deviation(List.filled(100, 3.3) + [1.1 * 3.0], 1.1 * 3.0)
  expect mean == 3.3
  expect 4.39e-17 < deviation < 4.40e-17
}

// The numbers are whole steps of a float from a base, so integers give the exact answer.
test "a center is the float nearest the mean, and a spread is the deviation, at any size" (
  seed: u64,
) {
  var rng = random.new(seed)
  base = (1 << 52) + rng.below(1 << 51)
  step = [1.0, -1.0][rng.below(2)].ldexp(rng.below(1800) - 900)
  reach = 2 << rng.below(50)
  steps =
    List.filled(rng.below(200), 0) + List.filled_by(rng.below(20), _ => rng.below(reach)) + [0, 1]
  numbers = steps.map(each => F64(base + each) * step)
  (mean, spread) = mean_and_deviation(numbers, F64(base + (steps.max() else 0)) * step.abs())

  count = i128(steps.size)
  total = steps.sum(each => i128(each))
  center = (mean / step).to_int() else panic("the center isn't near the numbers")
  expect (2 * (count * (center - base) - total)).abs() <= count

  deviation = F64(count * steps.sum(each => i128(each) * each) - total * total).sqrt() / F64(count)
  expect (spread / step.abs() - deviation).abs() <= 1e-14 * deviation
}

test "a spread or a cell that no float can hold is refused" {
  expect Scale.learn(:min_max, [-1e308, 1e308]) fails Error { reason: :too_large, .. }
  expect Scale { center: 0.0, spread: 1e-10 }.encode(1e300) fails Error { reason: :too_large, .. }
}

test "training is refused if a number is too far from the mean, though the spread is finite" {
  sign = each(1.0, -1.0)
  numbers = [1.7e308, -1.7e308, 1e308].map(number => sign * number)
  expect Scale.learn(:standard, numbers) fails Error { reason: :too_large, .. }
}

test "a number that overflows is refused, even where zero does too" {
  scale = Scale { center: each(1e300, -1e300), spread: 1e-10 }
  expect scale.encode(each(-5.0, 0.0, 5.0)) fails Error { reason: :too_large, .. }
}

test "a number that rounds to zero's cell gets the next one" {
  scale = Scale { center: 40.0, spread: 10.0 }
  expect scale.encode(-1e-20) < scale.encode(0.0) < scale.encode(1e-20)
  expect scale.sources(-4.0) == closed(0.0, 0.0)
}

test "a cell that no number has falls between two neighbors" {
  expect Scale { center: 1.0, spread: 1.0 }.sources(1e-20)
    == Interval { low: :open(1.0), high: :open(1.0 + F64.epsilon()) }
}

test "a cell beyond every number is refused" {
  cell = each(F64.nan(), F64.infinity(), 1e300, -1e300)
  expect Scale { center: 0.0, spread: 1e100 }.sources(cell) fails Error { reason: :malformed, .. }
}

test "a cell's sources are just the numbers that have it" (drawn: Scale, number: F64) {
  scale = Scale { ..drawn, range: none }
  cell = scale.encode(number) catch _ { return }
  sources = scale.sources(cell)
  expect sources.has(number)
  expect sources is Interval { low: :closed(_), high: :closed(_) }
  if sources is Interval { low: :closed(low), high: :closed(high) } {
    expect scale.apply(low.nextafter(-F64.infinity())) < cell and scale.apply(low) == cell
    expect scale.apply(high.nextafter(F64.infinity())) > cell and scale.apply(high) == cell
  }
}

test "every training number can be encoded" (scaling: Scaling, drawn: List<F64>) {
  numbers = drawn.filter(number => number.is_finite() and number.abs() < 1e307)
  scale = Scale.learn(scaling, numbers)
  for number in numbers { expect scale.encode(number) succeeds }
}

test "near a float's limits, training is refused or else all of it can be encoded" {
  extremes = [-F64.max_value(), -1.7e308, -1e308, -1.0, 0.0, 5e-324, 1e308, 1.7e308]
  numbers = [each(extremes), each(extremes), each(extremes)]
  scaling = each(Scaling.all)
  scale = Scale.learn(scaling, numbers) catch Error { reason: :too_large, .. } {
    expect scaling != :unscaled
    expect numbers.any(high => numbers.any(low => not (high - low).is_finite()))
    return
  }

  for number in numbers { expect scale.encode(number) succeeds }
}

test "a mean that fits is given, though a step on the way to it would overflow" {
  half = Weight.whole().times(0.5)
  expect Scale { center: 0.0, spread: 0.25 }.mean(1e308, half) == 5e307
  expect Scale { center: -1e308, spread: 1e308 }.mean(1.0, half) == 1e308
  expect Scale { center: -1e308, spread: 1e308 }.mean(1.5, half) fails Error {
    reason: :too_large,
    ..,
  }
}

test "the largest numbers come back as their own means, however their cells were rounded" {
  number = each(F64.max_value(), -F64.max_value())
  scale = Scale { center: each(0.0, 0.3, 1.0) * number, spread: F64(each(1..50)) }
  expect scale.mean(scale.encode(number), Weight.whole()).is_near(number, 1e294)
}

fn clipped(low: F64, high: F64) -> Scale {
  Scale { ..Scale.learn(:min_max, [low, high]), range: Range { low, high } }
}

test "a number past a range gets the cell of that end, which stands for all such numbers" {
  scale = clipped(40.0, 120.0)
  expect scale.encode(each(120.0, 121.0, F64.max_value())) == 1.0
  expect scale.encode(each(40.0, 39.0, 5e-324, -1.0, -F64.max_value())) == 0.0
  expect scale.sources(1.0) == Interval { low: :closed(120.0), high: :unbounded }
  expect scale.sources(0.0) == Interval { low: :unbounded, high: :closed(40.0) }
  expect clipped(7.0, 7.0).sources(0.0) == Interval { low: :unbounded, high: :unbounded }
}

test "a zero that's clipped gets the next cell outside the range" {
  (scale, cell) =
    each((clipped(40.0, 120.0), -5e-324), (clipped(-120.0, -40.0), 1.0 + F64.epsilon()))
  expect scale.encode(0.0) == cell
  expect scale.sources(cell) == closed(0.0, 0.0)
}

test "a number that's clipped to zero gets the next cell outside the range" {
  scale = clipped(0.0, 0.0)
  expect [-9.0, 0.0, 9.0].map(number => scale.encode(number)) == [-5e-324, 0.0, 5e-324]
  expect [-5e-324, 0.0, 5e-324].map(cell => "{scale.sources(cell)}")
    == ["(-inf,0)", "[0,0]", "(0,inf)"]
}

test "a cell that's past all of a clipped scale's is refused" {
  cell = each(1.5, 1.0 + F64.epsilon(), -1e-323, F64.nan(), F64.infinity())
  expect clipped(40.0, 120.0).sources(cell) fails Error { reason: :malformed, .. }
}

test "a clipped cell's sources are just the numbers that have it, but for zero" {
  ends = [-1e300, -3.0, -1e-20, -5e-324, 0.0, 5e-324, 1e-20, 3.0, 1e300]
  (one, other) = (each(ends), each(ends))
  range = Range { low: min(one, other), high: max(one, other) }
  scale = Scale { ..Scale.learn(each(Scaling.all), [one, other]), range }
  numbers = ends.flat_map(end => [end.nextafter(-1e308), end, end.nextafter(1e308)])
  for number in numbers {
    cell = scale.encode(number)
    sources = scale.sources(cell)
    expect sources.has(number) and (cell == scale.encode(0.0)) == (number == 0.0)
    for rival in numbers.filter(rival => rival != 0.0) {
      expect sources.has(rival) == (scale.encode(rival) == cell)
    }
  }
}
