// The claims and the models all go by `has`, so a slip in it could get past them.
fn members(low: Bound, high: Bound) -> List<F64> {
  [0.5, 1.0, 1.5, 2.0, 2.5, F64.nan()].filter(number => Interval { low, high }.has(number))
}

test "an interval has its closed bounds, and not its open ones" {
  expect members(:closed(1.0), :closed(2.0)) == [1.0, 1.5, 2.0]
  expect members(:closed(1.0), :open(2.0)) == [1.0, 1.5]
  expect members(:open(1.0), :closed(2.0)) == [1.5, 2.0]
  expect members(:open(1.0), :unbounded) == [1.5, 2.0, 2.5]
  expect members(:unbounded, :open(1.0)) == [0.5]
}
