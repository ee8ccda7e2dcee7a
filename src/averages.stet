// The arithmetic of reading a vector as the average of many records' vectors.
import ./indicators { is_one_hot }

// The part of all the records that a field's cells were averaged over: those that have its cases,
// and aren't missing it. Snapping follows variants to any depth, and each level can shrink that, so
// it has an exponent of its own, where a float would round to 0.
pub type Weight { fraction: F64, exponent: Int }

pub fn Weight.whole() -> Weight { Weight { fraction: 1.0, exponent: 0 } }

// A whole weight divides nothing, as for a required field of the record itself.
pub fn Weight.is_whole(self) -> Bool { @fraction == 1.0 and @exponent == 0 }

// The share is from 0 to 1. Nothing may be divided by the weight that a share of 0 gives.
pub fn Weight.times(self, share: F64) -> Weight {
  if share == 1.0 { return self }
  (fraction, exponent) = (@fraction * share).frexp()
  Weight { fraction, exponent: @exponent + exponent }
}

// A profile needs one in a million of all the records. Dividing by less would make a value out of a
// model's noise, or out of the rounding of 32-bit floats.
pub fn Weight.is_readable(self) -> Bool { @fraction.ldexp(@exponent) >= 1e-6 }

// Returns cell / weight * factor, which is only infinite if no float can hold the answer.
pub fn Weight.mean(self, cell: F64, factor: F64 = 1.0) -> F64 {
  claim if @is_whole() and factor == 1.0 { identical(result, cell) }

  if @is_whole() and factor == 1.0 { return cell }
  (cell_fraction, cell_exponent) = cell.frexp()
  (factor_fraction, factor_exponent) = factor.frexp()
  (cell_fraction / @fraction * factor_fraction).ldexp(cell_exponent + factor_exponent - @exponent)
}

// Returns the mean of a count, held between 0 and `most`.
pub fn Weight.count(self, cell: F64, most: F64) -> F64 {
  mean = @mean(cell)
  if mean > 0.0 { min(mean, most) } else { 0.0 }
}

// Returns the share of the records that have a 1 in this cell.
pub fn Weight.share(self, cell: F64) -> F64 { @count(cell, 1.0) }

// Returns the indicator of a typical record, which is only on if most of the records' are.
pub fn Weight.majority(self, cell: F64) -> F64 {
  if @share(cell) > 0.5 { 1.0 } else { 0.0 }
}

// Returns the share of each of several alternatives, from their finite cells. It takes no weight,
// since dividing all the cells by one would give the same shares.
pub fn shares_of(cells: [F64]) -> List<F64> {
  require not cells.is_empty()

  claim result.size == cells.size
  claim every at in 0..cells.size {
    if is_one_hot(cells, at) { is_one_hot(result, at) }
  }

  largest = earliest_largest(cells)
  if cells[largest] <= 0.0 {
    return List.filled_by(cells.size, at => if at == largest { 1.0 } else { 0.0 })
  }

  // Huge cells are shrunk by a power of two, so that even the longest list's total can't overflow.
  unit = if cells[largest] > 1e290 { F64.epsilon() } else { 1.0 }
  parts = cells.map(cell => if cell > 0.0 { cell * unit } else { 0.0 })
  var total = 0.0
  for at, part in parts {
    invariant if is_one_hot(cells, largest) {
      total == if at > largest { 1.0 } else { 0.0 }
    }

    total += part
  }

  parts.map(part => part / total)
}

pub fn earliest_largest(numbers: [F64]) -> Size {
  require not numbers.is_empty()

  claim result < numbers.size
  claim if numbers.all(number => not number.is_nan()) {
    every at, number in numbers {
      number <= numbers[result] and (at >= result or number < numbers[result])
    }
  }

  var best = 0
  for at, number in numbers {
    if number > numbers[best] { best = at }
  }

  best
}
