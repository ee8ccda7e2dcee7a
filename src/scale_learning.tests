import random

test "each scaling finds its center and spread" {
  numbers = [2.0, 4.0, 4.0, 4.0, 5.0, 5.0, 7.0, 9.0]
  expect Scale.learn(:standard, numbers) == Scale { center: 5.0, spread: 2.0 }
  expect Scale.learn(:min_max, numbers) == Scale { center: 2.0, spread: 7.0 }
  expect Scale.learn(:unscaled, numbers) == Scale { center: 0.0, spread: 1.0 }
}

test "numbers that don't vary are only shifted, and no numbers change nothing" {
  scaling = each(Scaling.standard, :min_max)
  expect Scale.learn(scaling, [0.1, 0.1, 0.1]) == Scale { center: 0.1, spread: 1.0 }
  expect Scale.learn(scaling, []) == Scale { center: 0.0, spread: 1.0 }
}

test "a deviation is right even where its squares would overflow or vanish" {
  size = each(1e-200, 1e200, F64.max_value())
  expect Scale.learn(:standard, [-size, size]) == Scale { center: 0.0, spread: size }
}

test "a deviation is right even where it's tiny beside the mean" {
  numbers = [2.0, 4.0, 4.0, 4.0, 5.0, 5.0, 7.0, 9.0].map(number => 1e15 + number)
  expect Scale.learn(:standard, numbers) == Scale { center: 1e15 + 5.0, spread: 2.0 }
}

test "a mean isn't below all of its numbers, even where they only differ by rounding" {
  (mean, deviation) = mean_and_deviation(List.filled(100, 3.3) + [1.1 * 3.0], 1.1 * 3.0)
  expect mean == 3.3
  expect 4.39e-17 < deviation < 4.40e-17
}

// The numbers are whole steps of a float from a base, so integers give the exact answer.
test "a center is the float nearest the mean, and a spread is the deviation, at any size" (
  seed: u64,
) {
  var rng = random.new(seed)
  base = (1 << 52) + rng.below(1 << 51)
  step = [1.0, -1.0][rng.below(2)].ldexp(rng.below(1800) - 900)
  reach = 2 << rng.below(50)
  steps =
    List.filled(rng.below(200), 0) + List.filled_by(rng.below(20), _ => rng.below(reach)) + [0, 1]
  numbers = steps.map(each => F64(base + each) * step)
  (mean, spread) = mean_and_deviation(numbers, F64(base + (steps.max() else 0)) * step.abs())

  count = i128(steps.size)
  total = steps.sum(each => i128(each))
  center = (mean / step).to_int() else panic("the center isn't near the numbers")
  expect (2 * (count * (center - base) - total)).abs() <= count

  deviation = F64(count * steps.sum(each => i128(each) * each) - total * total).sqrt() / F64(count)
  expect (spread / step.abs() - deviation).abs() <= 1e-14 * deviation
}

test "a spread or a cell that no float can hold is refused" {
  expect Scale.learn(:min_max, [-1e308, 1e308]) fails Error { reason: :too_large, .. }
  expect Scale { center: 0.0, spread: 1e-10 }.encode(1e300) fails Error { reason: :too_large, .. }
}

test "training is refused if a number is too far from the mean, though the spread is finite" {
  sign = each(1.0, -1.0)
  numbers = [1.7e308, -1.7e308, 1e308].map(number => sign * number)
  expect Scale.learn(:standard, numbers) fails Error { reason: :too_large, .. }
}

test "every training number can be encoded" (scaling: Scaling, drawn: List<F64>) {
  numbers = drawn.filter(number => number.is_finite() and number.abs() < 1e307)
  scale = Scale.learn(scaling, numbers)
  for number in numbers { expect scale.encode(number) succeeds }
}

test "near a float's limits, training is refused or else all of it can be encoded" {
  extremes = [-F64.max_value(), -1.7e308, -1e308, -1.0, 0.0, 5e-324, 1e308, 1.7e308]
  numbers = [each(extremes), each(extremes), each(extremes)]
  scaling = each(Scaling.all)
  scale = Scale.learn(scaling, numbers) catch Error { reason: :too_large, .. } {
    expect scaling != :unscaled
    expect numbers.any(high => numbers.any(low => not (high - low).is_finite()))
    return
  }

  for number in numbers { expect scale.encode(number) succeeds }
}
