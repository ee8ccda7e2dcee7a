// Runs of columns that are each 0 or 1.

pub fn zeros(width: Size) -> List<F64> { List.filled(width, 0.0) }

pub fn one_hot(width: Size, position: Size) -> List<F64> {
  require position < width

  var cells = zeros(width)
  cells[position] = 1.0
  cells
}
