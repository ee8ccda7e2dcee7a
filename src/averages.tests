test "a mean is the cell divided by each share that leads to it" {
  expect Weight.whole().times(0.75).times(0.5).mean(9.0) == 24.0
  expect Weight.whole().times(0.5).mean(-3.0, factor: 10.0) == -60.0
}

test "the whole weight leaves a cell as it is" (cell: F64) {
  if cell.is_finite() { expect Weight.whole().times(1.0).mean(cell) == cell }
}

test "a weight can be smaller than any float" {
  var weight = Weight.whole()
  for _ in 0..1100 { weight = weight.times(0.5) }
  expect weight.mean(0.0) == 0.0
  expect weight.mean(5e-324) == 1.0.ldexp(1100 - 1074)
  expect weight.mean(1.0, factor: 1.0.ldexp(-1000)) == 1.0.ldexp(100)
  expect weight.mean(1.0) == F64.infinity()
}

test "a share is held between 0 and 1, even where the division overflows" {
  half = Weight.whole().times(0.5)
  expect [-1e308, -0.2, 0.25, 0.7, 1e308].map(cell => half.share(cell)) == [0.0, 0.0, 0.5, 1.0, 1.0]
  expect "{half.share(-0.0)}" == "0"
}

test "shares go by the cells above 0, or else to the earliest of the largest" {
  expect shares_of([1.0, 3.0]) == [0.25, 0.75]
  expect shares_of([-5.0, 0.125, 0.125]) == [0.0, 0.5, 0.5]
  expect shares_of([1e308, -1e308, 1e308]) == [0.5, 0.0, 0.5]
  expect shares_of([5e-324, 0.0, 1.5e-323]) == [0.25, 0.0, 0.75]
  expect shares_of([-3.0, -1.0, -2.0, -1.0]) == [0.0, 1.0, 0.0, 0.0]
  expect shares_of([-1.0, -0.0, 0.0]) == [0.0, 1.0, 0.0]
}

test "any cells give shares that add up to 1" (drawn: List<F64>) {
  cells = drawn.filter(cell => cell.is_finite())
  if cells.is_empty() { return }
  shares = shares_of(cells)
  expect shares.all(share => 0.0 <= share <= 1.0) and shares.sum().is_near(1.0, 1e-12)
}
