// Checks the rules for bins on every small pattern of ties, and on larger ones that are drawn.
import random { Rng }
import vectorize { BinCount, Field }
import ./helpers/one_field { learn_numbers }
import ./plain_bins { fullness, least_fullest }

// Learns from rising numbers that have these counts, and returns the counts that are in each bin.
// The numbers are on both sides of zero, and come backward, along with some zeros.
fn learn(counts: [Int], bins: BinCount) -> List<List<Int>> {
  numbers = List.filled_by(counts.size, index => F64(index) - 2.5)
  var training = List.filled(9, 0.0)
  for index, count in reverse counts { training.grow_by(count, numbers[index]) }
  layout = learn_numbers(Field.binned("x", bins), training)

  var found = List<List<Int>>(), start = 0
  for column in layout.columns()[2..layout.width() - 1] {
    :bin(interval) = column.meaning else panic("not a bin")
    expect interval.low == :closed(numbers[start])
    end = start + numbers.count(number => interval.has(number))
    found.push(counts[start..end])
    start = end
  }

  expect start == counts.size
  found
}

fn totals(counts: [Int], bins: BinCount) -> List<Int> { learn(counts, bins).map(bin => bin.sum()) }

fn ones(size: Size) -> List<Int> { List.filled(size, 1) }

fn check_rules(counts: [Int], bins: BinCount) {
  learned = learn(counts, bins)
  expect learned.size == min(bins, counts.size)
  expect learned.map(bin => fullness(bin)).max() == least_fullest(counts, learned.size)
  expect learned == plain_bins.choose(counts, bins)
}

// Most numbers have few ties or none, and a few have very many.
fn draw_counts(edit rng: Rng) -> List<Int> {
  usual = 1 + rng.below(6)
  List.filled_by(1 + rng.below(40), _ => 1 + rng.below(if rng.below(6) == 0 { 60 } else { usual }))
}

test "few numbers get all of their bins, and the fullest is as small as it can be" {
  counts = List.filled_by(each(1..=6), _ => each(1, 2, 3, 7))
  for bins in 1..=counts.size + 1 { check_rules(counts, bins) }
}

test "many numbers get all of their bins, and the fullest is as small as it can be" (seed: u64) {
  var rng = random.new(seed)
  counts = draw_counts(edit rng)
  check_rules(counts, 1 + rng.below(counts.size + 1))
}

test "where the rules leave a choice, the bins are even" {
  // The twenty set the limit at 10, which would also allow the twelve to be cut into 10 and 2.
  expect totals(ones(12) + [400] + ones(20), 5) == [6, 6, 400, 10, 10]

  // Three stretches can't all have a third bin, and none takes both of the spare ones.
  expect totals(ones(12) + [400] + ones(12) + [400] + ones(12), 10)
    == [6, 6, 400, 4, 4, 4, 400, 4, 4, 4]
}

test "without ties, the bins differ by one at most, and the fuller ones come first" {
  size = each(1..=40)
  bins = each(1..=size)
  expect learn(ones(size), bins).map(bin => bin.size)
    == List.filled_by(bins, index => size / bins + if index < size % bins { 1 } else { 0 })
}

test "an end that's above an equal share gets its own bin, and the rest are binned as if alone" {
  others = ones(each(1..=30))
  bins = each(2..=12)
  alone = learn(others, bins - 1)
  for count in 2..=others.size + 2 {
    if count * bins <= others.size + count { continue }
    expect learn([count] + others, bins) == [[count]] + alone
    expect learn(others + [count], bins) == alone + [[count]]
  }
}
