// Binned numbers: examples, and then the rules for ties, on every small pattern of them and on
// larger ones that are drawn.
import random { Rng }
import vectorize { BinCount, Error, Field, Interval, Layout, Record }
import ./helpers/one_field { learn_numbers, round_trip }
import ./models/bins { fullness, least_fullest, plain_bins }

fn age(number: F64?) -> Record { Record.new().number("age", number) }

fn learn(bins: BinCount, numbers: [F64]) -> Layout {
  learn_numbers(Field.binned("age", bins), numbers)
}

fn span(first: Int, last: Int) -> List<F64> {
  List.filled_by(last - first + 1, index => F64(first + index))
}

fn one_to(last: Size) -> List<F64> { span(1, last) }

fn hot_name(layout: Layout, number: F64) -> Text {
  vector = layout.encode(age(number))
  expect vector.count(cell => cell != 0.0) == 1
  layout.names()[vector.find(1.0) else panic("no column is on")]
}

// Leaves out the columns for zero and for unseen numbers.
fn bin_names(layout: Layout) -> List<Text> { layout.names()[2..layout.width() - 1] }

fn ranges(bins: BinCount, numbers: [F64]) -> Text {
  bin_names(learn(bins, numbers)).map(name => name.replace("age in ", "")).join(" ")
}

test "bins hold equal shares, with columns for zero and for each side" {
  expect learn(3, one_to(9)).names() == [
    "age=0",
    "age in (-inf,1) except 0",
    "age in [1,4)",
    "age in [4,7)",
    "age in [7,9]",
    "age in (9,inf)",
  ]
}

test "an edge belongs to the bin that it starts, and the largest number to the last bin" {
  expect [0.5, 1.0, 3.9, 4.0, 9.0, 9.1].map(number => hot_name(learn(3, one_to(9)), number)) == [
    "age in (-inf,1) except 0",
    "age in [1,4)",
    "age in [1,4)",
    "age in [4,7)",
    "age in [7,9]",
    "age in (9,inf)",
  ]
}

test "zero shares no bin, wherever it falls" {
  layout = learn(2, each(one_to(4), [-2.0, -1.0], [-1.0, 0.0, 1.0], [0.0], []))
  expect hot_name(layout, each(0.0, -0.0)) == "age=0"
  expect hot_name(layout, each(-1e-300, 1e-300)) != "age=0"
  expect round_trip(layout, :number(0.0)) == :exact(:number(0.0))
}

test "zeros don't use up the bins" {
  expect learn(2, List.filled(50, 0.0) + one_to(4)) == learn(2, one_to(4))
}

test "a number between zero and the smallest nonzero training number is unseen" {
  layout = learn(2, [0.0, 5.0, 10.0])
  expect layout.names()
    == ["age=0", "age in (-inf,5) except 0", "age in [5,10)", "age in [10,10]", "age in (10,inf)"]
  number = each(3.0, -500.0)
  expect layout.encode(age(number)) == [0.0, 1.0, 0.0, 0.0, 0.0]
  expect round_trip(layout, :number(number))
    == :within(Interval { low: :unbounded, high: :open(5.0) })
}

test "a long run of ties gets its own bin, and at either end leaves the others for the rest" {
  expect bin_names(learn(3, List.filled(90, 0.5) + one_to(10)))
    == ["age in [0.5,1)", "age in [1,6)", "age in [6,10]"]
  expect bin_names(learn(3, one_to(10) + List.filled(90, 11.0)))
    == ["age in [1,6)", "age in [6,11)", "age in [11,11]"]
}

test "a capped score gets all of its bins" {
  scores = one_to(20) + List.filled(400, 21.0)
  expect ranges(5, scores) == "[1,6) [6,11) [11,16) [16,21) [21,21]"
  layout = learn(5, scores)
  expect layout.width() == 8
  expect round_trip(layout, :number(20.0))
    == :within(Interval { low: :closed(16.0), high: :open(21.0) })
  expect round_trip(layout, :number(21.0)) == :exact(:number(21.0))

  finer = bin_names(learn(20, scores))
  expect finer.size == 20 and finer[0] == "age in [1,3)"
}

test "the fuller bins come first, with or without a cap" {
  expect ranges(6, one_to(21) + List.filled(400, 22.0))
    == "[1,6) [6,10) [10,14) [14,18) [18,22) [22,22]"
  expect ranges(3, one_to(10)) == "[1,5) [5,8) [8,10]"
}

test "ties in the middle, at both ends or at zero waste no bins" {
  expect ranges(5, one_to(10) + List.filled(400, 11.0) + span(12, 21))
    == "[1,6) [6,11) [11,12) [12,17) [17,21]"
  expect ranges(4, List.filled(50, 1.0) + span(2, 9) + List.filled(50, 10.0))
    == "[1,2) [2,6) [6,10) [10,10]"
  expect ranges(3, List.filled(50, 0.0) + one_to(6) + List.filled(30, 7.0)) == "[1,4) [4,7) [7,7]"
}

test "with bins to spare, each training number gets one" {
  expect bin_names(learn(each(3, Int.max_value()), [1.0, 2.0] + List.filled(20, 3.0)))
    == ["age in [1,2)", "age in [2,3)", "age in [3,3]"]
}

test "with no training numbers, there are no bins" {
  expect learn(3, []).names() == ["age=0", "age in (-inf,inf) except 0"]
}

test "a binned number decodes as its interval, or exactly if that has one number" {
  layout = learn(3, one_to(9))
  expect round_trip(layout, :number(5.0))
    == :within(Interval { low: :closed(4.0), high: :open(7.0) })
  expect round_trip(layout, :number(50.0))
    == :within(Interval { low: :open(9.0), high: :unbounded })
  expect round_trip(learn(3, [7.0]), :number(7.0)) == :exact(:number(7.0))
}

test "a bin has one number if it ends at the very next float" {
  expect round_trip(learn(3, [0.3, 0.1 + 0.2]), :number(0.3)) == :exact(:number(0.3))
}

test "a column that no number falls in is refused" {
  expect learn(1, [F64.max_value()]).decode([0.0, 0.0, 0.0, 1.0]) fails Error {
    reason: :malformed,
    path: ["age"],
    ..,
  }
}

test "there are no more bins than were asked for, and each holds a training number" (
  bins: BinCount,
  drawn: List<i8>,
) {
  numbers = drawn.map(number => F64(number / 16)).filter(number => number != 0.0)
  if numbers.is_empty() { return }
  layout = learn(bins, numbers)
  expect bin_names(layout).size <= bins
  expect Set.of(numbers.map(number => hot_name(layout, number))) == Set.of(bin_names(layout))
}

// Returns how many of the training numbers each bin holds.
fn bin_sizes(bins: BinCount, numbers: [F64]) -> List<Int> {
  layout = learn(bins, numbers)
  vectors = numbers.map(number => layout.encode(age(number)))
  List.filled_by(layout.width() - 3, bin => vectors.count(vector => vector[2 + bin] == 1.0))
}

test "if the ties allow equal shares, the bins have them" {
  // Each bit says whether a number is larger than the one before it. Every fourth one has to be.
  rises = each(0..4096).to_radix(2, 12)
  if rises[0] == '0' or rises[4] == '0' or rises[8] == '0' { return }
  numbers = List.filled_by(12, index => F64(rises[..=index].count("1")))
  expect bin_sizes(3, numbers) == [4, 4, 4]
}

// Learns from rising numbers that have these counts, and returns the counts that are in each bin.
// The numbers are on both sides of zero, and come backward, along with some zeros.
fn learn_counts(counts: [Int], bins: BinCount) -> List<List<Int>> {
  numbers = List.filled_by(counts.size, index => F64(index) - 2.5)
  var training = List.filled(9, 0.0)
  for index, count in reverse counts { training.grow_by(count, numbers[index]) }
  layout = learn_numbers(Field.binned("x", bins), training)

  var found = List<List<Int>>(), start = 0
  for column in layout.columns()[2..layout.width() - 1] {
    :bin(interval) = column.meaning else panic("not a bin")
    expect interval.low == :closed(numbers[start])
    end = start + numbers.count(number => interval.has(number))
    found.push(counts[start..end])
    start = end
  }

  expect start == counts.size
  found
}

fn totals(counts: [Int], bins: BinCount) -> List<Int> {
  learn_counts(counts, bins).map(bin => bin.sum())
}

fn ones(size: Size) -> List<Int> { List.filled(size, 1) }

fn check_rules(counts: [Int], bins: BinCount) {
  learned = learn_counts(counts, bins)
  expect learned.size == min(bins, counts.size)
  expect learned.map(bin => fullness(bin)).max() == least_fullest(counts, learned.size)
  expect learned == plain_bins(counts, bins)
}

// Most numbers have few ties or none, and a few have very many.
fn draw_counts(edit rng: Rng) -> List<Int> {
  usual = 1 + rng.below(6)
  List.filled_by(1 + rng.below(40), _ => 1 + rng.below(if rng.below(6) == 0 { 60 } else { usual }))
}

test "few numbers get all of their bins, and the fullest is as small as it can be" {
  counts = List.filled_by(each(1..=6), _ => each(1, 2, 3, 7))
  for bins in 1..=counts.size + 1 { check_rules(counts, bins) }
}

test "many numbers get all of their bins, and the fullest is as small as it can be" (seed: u64) {
  var rng = random.new(seed)
  counts = draw_counts(edit rng)
  check_rules(counts, 1 + rng.below(counts.size + 1))
}

test "where the rules leave a choice, the bins are even" {
  // The twenty set the limit at 10, which would also allow the twelve to be cut into 10 and 2.
  expect totals(ones(12) + [400] + ones(20), 5) == [6, 6, 400, 10, 10]

  // Three stretches can't all have a third bin, and none takes both of the spare ones.
  expect totals(ones(12) + [400] + ones(12) + [400] + ones(12), 10)
    == [6, 6, 400, 4, 4, 4, 400, 4, 4, 4]
}

test "without ties, every bin is used, they differ by one at most, and the fuller ones come first" {
  size = each(1..=40)
  asked = each(1..=max(size, 12))
  bins = min(asked, size)
  even = List.filled_by(bins, index => size / bins + if index < size % bins { 1 } else { 0 })
  expect totals(ones(size), asked) == even
  expect bin_sizes(asked, one_to(size).reversed()) == even
}

test "an end that's above an equal share gets its own bin, and the rest are binned as if alone" {
  others = ones(each(1..=30))
  bins = each(2..=12)
  alone = learn_counts(others, bins - 1)
  for count in 2..=others.size + 2 {
    if count * bins <= others.size + count { continue }
    expect learn_counts([count] + others, bins) == [[count]] + alone
    expect learn_counts(others + [count], bins) == alone + [[count]]
  }
}
