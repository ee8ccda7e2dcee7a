// Helpers for floats that know nothing of fields or scales.

// Turns -0.0 into 0.0, since it would print and be saved with its sign.
pub fn unsigned_zero(number: F64) -> F64 {
  claim result == number or (result.is_nan() and number.is_nan())

  if number == 0.0 { 0.0 } else { number }
}

// Bisects the floats for the first that passes a test, which -inf has to fail and inf has to pass.
pub fn first_float(passes: fn(F64) -> Bool) -> F64 {
  spec stays_passed = every smaller: F64 {
    every larger: F64 {
      if smaller <= larger and passes(smaller) { passes(larger) }
    }
  }

  claim result > -F64.infinity()
  claim if stays_passed {
    every number: F64 {
      if number.is_finite() { passes(number) == (number >= result) }
    }
  }

  var failing = (-F64.infinity()).ordered_bits(), passing = F64.infinity().ordered_bits()
  while failing + 1 < passing {
    invariant (-F64.infinity()).ordered_bits() <= failing < passing <= F64.infinity().ordered_bits()
    invariant failing == (-F64.infinity()).ordered_bits()
      or not passes(F64.from_ordered_bits(failing))
    invariant passing == F64.infinity().ordered_bits() or passes(F64.from_ordered_bits(passing))
    decreases passing - failing

    middle = failing + (passing - failing) / 2
    if passes(F64.from_ordered_bits(middle)) { passing = middle } else { failing = middle }
  }

  F64.from_ordered_bits(passing)
}
