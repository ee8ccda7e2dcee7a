// Reads runs of columns that are each 0 or 1.
import ./errors { Error }

// Returns the position of the one cell that's 1, where the rest have to be 0.
pub fn hot_position(cells: [F64]) -> Size {
  claim every at in 0..cells.size {
    if is_one_hot(cells, at) { succeeds and result == at }
  }

  claim if succeeds { is_one_hot(cells, result) }

  position = cells.find_where(cell => cell == 1.0) else fail Error { reason: :malformed }
  require_zeros(cells[..position])
  require_zeros(cells[position + 1..])
  position
}

pub fn is_on(cell: F64) -> Bool {
  if cell != 0.0 and cell != 1.0 { fail Error { reason: :malformed } }
  cell == 1.0
}

pub fn require_zeros(cells: [F64]) {
  if cells.any(cell => cell != 0.0) { fail Error { reason: :malformed } }
}

pub spec fn is_one_hot(cells: [F64], position: Int) -> Bool {
  0 <= position < cells.size and every at, cell in cells {
    cell == if at == position { 1.0 } else { 0.0 }
  }
}

pub spec fn is_blank(cells: [F64]) -> Bool {
  every cell in cells { cell == 0.0 }
}
