import vectorize { BinCount, Error, Field, Interval, Layout, Record }
import ./helpers/one_field { learn_numbers, round_trip }

fn age(number: F64?) -> Record { Record.new().number("age", number) }

fn learn(bins: BinCount, numbers: [F64]) -> Layout {
  learn_numbers(Field.binned("age", bins), numbers)
}

fn span(first: Int, last: Int) -> List<F64> {
  List.filled_by(last - first + 1, index => F64(first + index))
}

fn one_to(last: Size) -> List<F64> { span(1, last) }

fn hot_name(layout: Layout, number: F64) -> Text {
  vector = layout.encode(age(number))
  expect vector.count(cell => cell != 0.0) == 1
  layout.names()[vector.find(1.0) else panic("no column is on")]
}

// Leaves out the columns for zero and for unseen numbers.
fn bin_names(layout: Layout) -> List<Text> { layout.names()[2..layout.width() - 1] }

fn ranges(bins: BinCount, numbers: [F64]) -> Text {
  bin_names(learn(bins, numbers)).map(name => name.replace("age in ", "")).join(" ")
}

test "bins hold equal shares, with columns for zero and for each side" {
  expect learn(3, one_to(9)).names() == [
    "age=0",
    "age in (-inf,1) except 0",
    "age in [1,4)",
    "age in [4,7)",
    "age in [7,9]",
    "age in (9,inf)",
  ]
}

test "an edge belongs to the bin that it starts, and the largest number to the last bin" {
  expect [0.5, 1.0, 3.9, 4.0, 9.0, 9.1].map(number => hot_name(learn(3, one_to(9)), number)) == [
    "age in (-inf,1) except 0",
    "age in [1,4)",
    "age in [1,4)",
    "age in [4,7)",
    "age in [7,9]",
    "age in (9,inf)",
  ]
}

test "zero shares no bin, wherever it falls" {
  layout = learn(2, each(one_to(4), [-2.0, -1.0], [-1.0, 0.0, 1.0], [0.0], []))
  expect hot_name(layout, each(0.0, -0.0)) == "age=0"
  expect hot_name(layout, each(-1e-300, 1e-300)) != "age=0"
  expect round_trip(layout, :number(0.0)) == :exact(:number(0.0))
}

test "zeros don't use up the bins" {
  expect learn(2, List.filled(50, 0.0) + one_to(4)) == learn(2, one_to(4))
}

test "a number between zero and the smallest nonzero training number is unseen" {
  layout = learn(2, [0.0, 5.0, 10.0])
  expect layout.names()
    == ["age=0", "age in (-inf,5) except 0", "age in [5,10)", "age in [10,10]", "age in (10,inf)"]
  number = each(3.0, -500.0)
  expect layout.encode(age(number)) == [0.0, 1.0, 0.0, 0.0, 0.0]
  expect round_trip(layout, :number(number))
    == :within(Interval { low: :unbounded, high: :open(5.0) })
}

test "a long run of ties gets its own bin, and at either end leaves the others for the rest" {
  expect bin_names(learn(3, List.filled(90, 0.5) + one_to(10)))
    == ["age in [0.5,1)", "age in [1,6)", "age in [6,10]"]
  expect bin_names(learn(3, one_to(10) + List.filled(90, 11.0)))
    == ["age in [1,6)", "age in [6,11)", "age in [11,11]"]
}

test "a capped score gets all of its bins" {
  scores = one_to(20) + List.filled(400, 21.0)
  expect ranges(5, scores) == "[1,6) [6,11) [11,16) [16,21) [21,21]"
  layout = learn(5, scores)
  expect layout.width() == 8
  expect round_trip(layout, :number(20.0))
    == :within(Interval { low: :closed(16.0), high: :open(21.0) })
  expect round_trip(layout, :number(21.0)) == :exact(:number(21.0))

  finer = bin_names(learn(20, scores))
  expect finer.size == 20 and finer[0] == "age in [1,3)"
}

test "the fuller bins come first, with or without a cap" {
  expect ranges(6, one_to(21) + List.filled(400, 22.0))
    == "[1,6) [6,10) [10,14) [14,18) [18,22) [22,22]"
  expect ranges(3, one_to(10)) == "[1,5) [5,8) [8,10]"
}

test "ties in the middle, at both ends or at zero waste no bins" {
  expect ranges(5, one_to(10) + List.filled(400, 11.0) + span(12, 21))
    == "[1,6) [6,11) [11,12) [12,17) [17,21]"
  expect ranges(4, List.filled(50, 1.0) + span(2, 9) + List.filled(50, 10.0))
    == "[1,2) [2,6) [6,10) [10,10]"
  expect ranges(3, List.filled(50, 0.0) + one_to(6) + List.filled(30, 7.0)) == "[1,4) [4,7) [7,7]"
}

test "with bins to spare, each training number gets one" {
  expect bin_names(learn(each(3, Int.max_value()), [1.0, 2.0] + List.filled(20, 3.0)))
    == ["age in [1,2)", "age in [2,3)", "age in [3,3]"]
}

test "with no training numbers, there are no bins" {
  expect learn(3, []).names() == ["age=0", "age in (-inf,inf) except 0"]
}

test "a binned number decodes as its interval, or exactly if that has one number" {
  layout = learn(3, one_to(9))
  expect round_trip(layout, :number(5.0))
    == :within(Interval { low: :closed(4.0), high: :open(7.0) })
  expect round_trip(layout, :number(50.0))
    == :within(Interval { low: :open(9.0), high: :unbounded })
  expect round_trip(learn(3, [7.0]), :number(7.0)) == :exact(:number(7.0))
}

test "a bin has one number if it ends at the very next float" {
  expect round_trip(learn(3, [0.3, 0.1 + 0.2]), :number(0.3)) == :exact(:number(0.3))
}

test "a column that no number falls in is refused" {
  expect learn(1, [F64.max_value()]).decode([0.0, 0.0, 0.0, 1.0]) fails Error {
    reason: :malformed,
    path: ["age"],
    ..,
  }
}

test "there are no more bins than were asked for, and each holds a training number" (
  bins: BinCount,
  drawn: List<i8>,
) {
  numbers = drawn.map(number => F64(number / 16)).filter(number => number != 0.0)
  if numbers.is_empty() { return }
  layout = learn(bins, numbers)
  expect bin_names(layout).size <= bins
  expect Set.of(numbers.map(number => hot_name(layout, number))) == Set.of(bin_names(layout))
}

// Returns how many of the training numbers each bin holds.
fn bin_sizes(bins: BinCount, numbers: [F64]) -> List<Int> {
  layout = learn(bins, numbers)
  vectors = numbers.map(number => layout.encode(age(number)))
  List.filled_by(layout.width() - 3, bin => vectors.count(vector => vector[2 + bin] == 1.0))
}

test "without ties, every bin is used, and none holds two more numbers than another" {
  bins = each(1..=12)
  count = each(1..=40)
  sizes = bin_sizes(bins, one_to(count).reversed())
  expect sizes.size == min(bins, count) and sizes.sum() == count
  expect sizes.all(size => sizes.all(other => size <= other + 1))
}

test "if the ties allow equal shares, the bins have them" {
  // Each bit says whether a number is larger than the one before it. Every fourth one has to be.
  rises = each(0..4096).to_radix(2, 12)
  if rises[0] == '0' or rises[4] == '0' or rises[8] == '0' { return }
  numbers = List.filled_by(12, index => F64(rises[..=index].count("1")))
  expect bin_sizes(3, numbers) == [4, 4, 4]
}
