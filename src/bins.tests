// These are so large that work which grows with the numbers times the bins runs out of steps.

// A capped list ends in one long run of ties, and a heaped one has a run at every tenth number.
type Ties = absent | capped | heaped

fn million(ties: Ties) -> List<F64> {
  var numbers = List.filled_by(1_000_000, index => F64(index + 1))
  match ties {
    :absent => {}
    :capped => numbers.grow_by(500_000, 1e6)
    :heaped => for tens in 1..=100_000 { numbers.grow_by(10, F64(10 * tens)) }
  }

  numbers
}

test "a million different numbers get all of their bins promptly" {
  count = each(5, 200_000, 350_000)
  expect Bins.learn(count, million(each(Ties.all))).edges.size == count + 1
}
