import system { FakeLog, FakeStdout }

test "the demo gives back what it can of the new home" {
  var stdout = FakeStdout.new()
  code = with Console = edit stdout, Log = FakeLog.new() { main() }
  expect code == 0
  expect stdout.out.utf8_lossy().lines().last_items(5) == [
    "rent: 999.99",
    "age: somewhere in [3,40)",
    `district: one of ["hill", "mill"]`,
    `features: ["lift"], 1 of ["pool", "yard"] and 1 unseen`,
    "heating: gas, kilowatts 24",
  ]
}
