// Chooses a scale's center and spread from the training numbers.
part of scales

// The numbers are finite.
internal fn Scale.learn(scaling: Scaling, numbers: [F64]) -> Scale {
  // Shifting a training number never overflows.
  claim if succeeds and numbers.all(number => number.is_finite()) {
    every number in numbers { (number - result.center).is_finite() }
  }

  if scaling == :unscaled or numbers.is_empty() { return Scale { center: 0.0, spread: 1.0 } }

  var low = numbers[0], high = numbers[0]
  for at, number in numbers {
    invariant if numbers.all(each => each.is_finite()) {
      low.is_finite() and high.is_finite() and every done in numbers[..at] { low <= done <= high }
    }

    low = min(low, number)
    high = max(high, number)
  }

  largest = max(low.abs(), high.abs())
  (center, spread) = if is_noise(high - low, largest) {
    (low, 1.0)
  } else if scaling == :min_max {
    (low, high - low)
  } else {
    mean_and_deviation(numbers, largest)
  }

  // Otherwise the layout couldn't encode its own training records.
  if not [spread, high - center, low - center].all(distance => distance.is_finite()) {
    fail Error { reason: :too_large }
  }

  Scale { center, spread: if spread > 0.0 { spread } else { 1.0 } }
}

// Numbers that are this close count as equal, since stretching their rounding would swamp a model.
// Near the limit the product is exact, where a quotient would round.
fn is_noise(distance: F64, largest: F64) -> Bool { distance < 1.0 and distance * 1e12 <= largest }

// The numbers are brought near 1 by a power of two, so that their squares can't overflow or vanish.
// The sums are exact, so their order makes no difference.
fn mean_and_deviation(numbers: [F64], largest: F64) -> (F64, F64) {
  (_, exponent) = largest.frexp()
  near_one = numbers.map(number => number.ldexp(-exponent))
  count = F64(numbers.size)

  // Rounding can move a mean by more than the numbers differ, so it's kept in two parts.
  rough_mean = math.exact_sum(near_one) / count
  rest_of_mean =
    math.exact_dot(near_one + [rough_mean], List.filled(numbers.size, 1.0) + [-count]) / count

  offsets = near_one.map(number => number - rough_mean - rest_of_mean)
  deviation = (math.exact_dot(offsets, offsets) / count).sqrt()
  ((rough_mean + rest_of_mean).ldexp(exponent), deviation.ldexp(exponent))
}
