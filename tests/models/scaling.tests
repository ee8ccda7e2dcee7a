// A plain reading of the rules for a scaled number's cell.
import vectorize { Scale }

// Returns the number that this one counts as.
pub fn clip(scale: Scale, number: F64) -> F64 {
  if scale.range is some(range) { number.clamp(range.low, range.high) } else { number }
}

// Works out a scaled number's cell from the rules.
pub fn plain_cell(scale: Scale, number: F64) -> F64 {
  end = clip(scale, number)
  var cell = (end - scale.center) / scale.spread

  // A number that would round to zero's cell is moved to the next float.
  if end != 0.0 and cell == -scale.center / scale.spread {
    cell = cell.nextafter(end * F64.infinity())
  }

  // So is one that's clipped to zero, and a zero that's clipped.
  if (number == 0.0) != (end == 0.0) { cell = cell.nextafter((number - end) * F64.infinity()) }
  cell
}
