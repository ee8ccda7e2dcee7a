// The numbers that can be written with a given count of decimal places.

// A float has 15 decimal digits that can be relied on.
pub type Places = Int where 0 <= it <= 15

const units_in_one: [F64; 16] = [
  1e0, 1e1, 1e2, 1e3, 1e4, 1e5, 1e6, 1e7, 1e8, 1e9, 1e10, 1e11, 1e12, 1e13, 1e14, 1e15,
]

// A unit is 1 in the last place. Beyond this many, floats are more than a unit apart, so each of
// them is the nearest to some decimal.
const most_units = 1 << 53

// Both sides are exact, so this is the float that the decimal's text would be read as.
fn decimal(units: Int, places: Places) -> F64 { F64(units) / units_in_one[places] }

pub spec fn has_places(number: F64, places: Places) -> Bool {
  number.abs() >= decimal(most_units, places)
    or any units in -most_units..=most_units { decimal(units, places) == number }
}

// Returns the smallest number with these places that isn't below this one.
pub fn round_up(number: F64, places: Places) -> F64 {
  claim number.is_nan() or (result >= number and has_places(result, places))
  claim result.is_finite() == number.is_finite()
  claim every other: F64 {
    if other >= number and has_places(other, places) { other >= result }
  }

  if number.is_nan() or number.abs() >= decimal(most_units, places) { return number }

  // The product is rounded, so it can be a unit or two off.
  var units = (number * units_in_one[places]).to_int_clamped(-most_units, most_units)
  while decimal(units, places) >= number {
    invariant -most_units <= units <= most_units
    decreases units + most_units

    units -= 1
  }

  while decimal(units + 1, places) < number {
    invariant -most_units <= units < most_units and decimal(units, places) < number
    decreases most_units - units

    units += 1
  }

  prove every other in -most_units..=most_units {
    decimal(other, places) < number or decimal(other, places) >= decimal(units + 1, places)
  } by {
    if other <= units {
      decimals_keep_order(other, units, places)
    } else {
      decimals_keep_order(units + 1, other, places)
    }
  }

  proof decimals_keep_order(units + 1, most_units, places)
  decimal(units + 1, places)
}

// Returns the largest number with these places that isn't above this one.
pub fn round_down(number: F64, places: Places) -> F64 {
  claim number.is_nan() or (result <= number and has_places(result, places))
  claim result.is_finite() == number.is_finite()
  claim every other: F64 {
    if other <= number and has_places(other, places) { other <= result }
  }

  prove every units in -most_units..=most_units {
    decimal(-units, places) == -decimal(units, places)
  } by {
    prove F64(-units) + F64(units) == 0.0
    prove F64(-units) == -F64(units)
  }

  // Negating a zero would give -0.0, which prints with its sign.
  0.0 - round_up(-number, places)
}

proof fn decimals_keep_order(fewer: Int, more: Int, places: Places) {
  require -most_units <= fewer <= more <= most_units

  claim decimal(fewer, places) <= decimal(more, places)
}
