// Runs of columns that are each 0 or 1.
import ./errors { Error }

pub fn indicator(is_so: Bool) -> F64 {
  if is_so { 1.0 } else { 0.0 }
}

pub fn zeros(width: Size) -> List<F64> { List.filled(width, 0.0) }

pub fn one_hot(width: Size, position: Size) -> List<F64> {
  require position < width

  var cells = zeros(width)
  cells[position] = 1.0
  cells
}

// Undoes `one_hot`.
pub fn hot_position(cells: [F64]) -> Size {
  position = cells.find_where(cell => cell == 1.0) else fail Error { reason: :malformed }
  require_zeros(cells[..position])
  require_zeros(cells[position + 1..])
  position
}

pub fn is_on(cell: F64) -> Bool {
  if cell != 0.0 and cell != 1.0 { fail Error { reason: :malformed } }
  cell == 1.0
}

pub fn require_zeros(cells: [F64]) {
  if cells.any(cell => cell != 0.0) { fail Error { reason: :malformed } }
}
