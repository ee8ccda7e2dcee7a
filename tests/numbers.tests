import random
import vectorize { Error, Field, Interval, Layout, Record, Scale, Scaling }
import ./helpers/one_field { learn_numbers, round_trip }

fn size(number: F64?) -> Record { Record.new().number("size", number) }

// These have a mean of 5 and a standard deviation of 2.
fn learn(field: Field) -> Layout {
  learn_numbers(field, [2.0, 4.0, 4.0, 4.0, 5.0, 5.0, 7.0, 9.0])
}

test "a number's column says how it's scaled" {
  layout = learn(Field.number("size"))
  expect layout.names() == ["size"]
  expect layout.columns()[0].meaning == :scaled(Scale { center: 5.0, spread: 2.0 })
  expect layout.encode(size(9.0)) == [2.0]
}

test "a number outside the training range isn't clipped" {
  layout = learn(Field.number("size", :min_max))
  expect [-5.0, 2.0, 9.0, 16.0].map(number => layout.encode(size(number)))
    == [[-1.0], [0.0], [1.0], [2.0]]
}

test "a missing number is neither zero nor the mean" {
  layout = learn(Field.number("size").optional())
  expect layout.encode(size(none)) == [0.0, 1.0]
  expect layout.encode(size(5.0)) == [0.0, 0.0]
  expect layout.encode(size(0.0)) == [-2.5, 0.0]
}

test "missing numbers don't pull the mean toward zero" {
  layout = Layout.learn([Field.number("size").optional()], [size(4.0), size(none), size(6.0)])
  expect layout.columns()[0].meaning == :scaled(Scale { center: 5.0, spread: 1.0 })
}

fn trained(scaling: Scaling, numbers: [F64]) -> Layout {
  learn_numbers(Field.number("size", scaling), numbers)
}

test "rounding noise in the training numbers isn't stretched" {
  layout = trained(each(Scaling.standard, :min_max), [0.3, 0.1 + 0.2])
  expect layout.encode(size(0.3)) == [0.0]
  expect layout.encode(size(0.31))[0].is_near(0.01, 1e-15)
  expect trained(:standard, List.filled(100, 3.3) + [1.1 * 3.0])
    .encode(size(3.4))[0]
    .is_near(0.1, 1e-15)
}

test "numbers that differ by more than noise are stretched, however close or small they are" {
  (low, high) = each((1.0, 1.000000001), (1e-20, 2e-20), (1e15, 1e15 + 4.0), (0.0, 0.1 + 0.2 - 0.3))
  layout = trained(:min_max, [low, high])
  expect [low, high].map(number => layout.encode(size(number))) == [[0.0], [1.0]]
}

// The numbers are whole steps of a float apart, so integers say exactly whether that's noise.
test "training numbers are stretched exactly when they differ by more than noise" (seed: u64) {
  var rng = random.new(seed)
  scaling = each(Scaling.standard, :min_max)
  for _ in 0..20 {
    // The largest is often just at one of the limits, or just past it.
    parts = 4504 + rng.below(4500)
    largest = parts * 1_000_000_000_000 + [-1, 0, rng.below(1_000_000_000_000)][rng.below(3)]
    gap = [parts, parts + 1, 1 << rng.below(13), 1 + rng.below(1 << rng.below(40))][rng.below(4)]
    power = if rng.below(2) == 0 { -rng.below(14) } else { rng.below(1900) - 1000 }
    step = [1.0, -1.0][rng.below(2)].ldexp(power)
    offsets = [0, gap] + List.filled_by(rng.below(50), _ => [0, rng.below(gap)][rng.below(2)])
    numbers = offsets.map(offset => F64(largest - offset) * step)

    :scaled(scale) = trained(scaling, numbers).columns()[0].meaning else panic("not scaled")
    distance = F64(gap) * step.abs()
    if distance < 1.0 and i128(gap) * 1_000_000_000_000 <= largest {
      expect scale == Scale { center: min(numbers[0], numbers[1]), spread: 1.0 }
    } else if scaling == :min_max {
      expect scale == Scale { center: min(numbers[0], numbers[1]), spread: distance }
    } else {
      expect distance / 11.0 <= scale.spread <= distance / 2.0
    }
  }
}

test "zero decodes exactly, whatever its sign" {
  expect round_trip(learn(Field.number("size")), :number(each(0.0, -0.0))) == :exact(:number(0.0))
}

test "an unscaled number decodes exactly" (number: F64) {
  if not number.is_finite() { return }
  expect round_trip(learn(Field.number("size", :unscaled)), :number(number))
    == :exact(:number(number))
}

test "a number that scaling rounds decodes as a narrow range" {
  decoded = round_trip(learn(Field.number("size")), :number(0.1))
  expect decoded is :within(range)
    and range.has(0.1)
    and not range.has(0.1 - 1e-15)
    and not range.has(0.1 + 1e-15)
}

test "a number with described places decodes exactly" (cents: i32) {
  price = F64(cents) / 100.0
  layout = learn(Field.number("size", each(:standard, :min_max), places: 2))
  expect round_trip(layout, :number(price)) == :exact(:number(price))
}

test "a number decodes exactly if no other with its places has its cell, however near they come" {
  layout = learn(Field.number("size", places: 15))
  vector = layout.encode(size(0.123456789012344))
  expect layout.encode(size(each(0.123456789012343, 0.123456789012345))) != vector
  expect layout.decode(vector).exact() == size(0.123456789012344)
}

test "places don't make a number exact when scaling has merged it with others" {
  layout = learn_numbers(Field.number("size", places: 0), [1e20, 3e20])
  expect round_trip(layout, :number(7.0)) is :within(range) and range.has(7.0) and range.has(8.0)
}

test "a range that scaling merged ends at numbers with the field's places" {
  layout = learn_numbers(Field.number("size", places: 0), [1e20, 3e20])
  expect round_trip(layout, :number(7.0))
      is :within(Interval { low: :closed(low), high: :closed(high) })
    and low == 1.0
    and layout.encode(size(high)) == layout.encode(size(7.0))
    and layout.encode(size(high + 1.0)) != layout.encode(size(7.0))
}

test "a cell that a model worked out is refused, and isn't rounded to the places" {
  expect learn(Field.number("size", places: 0)).decode([0.25]) fails Error {
    reason: :malformed,
    ..,
  }
}

test "a cell that was stored in 32 bits is refused until it's snapped" {
  layout = learn_numbers(Field.number("size", :min_max, places: 1), [40.0, 120.0])
  expect layout.decode([0.655]).exact() == size(92.4)
  expect layout.decode([0.6549999713897705]) fails Error { reason: :malformed, path: ["size"], .. }
  expect layout.snap([0.6549999713897705]) == [0.655]
}

test "a cell between two counts is refused, unless the field has no places" {
  counts = learn(Field.number("size", :unscaled, places: 0))
  expect counts.decode([2.5]) fails Error { reason: :malformed, path: ["size"], .. }
  expect counts.snap([2.5]) == [2.0]
  expect learn(Field.number("size", :unscaled)).decode([2.5]).exact() == size(2.5)
}

test "a cell that no float has is refused, unless the field has no places" {
  expect learn(Field.number("size", places: 15)).decode([1e-20]) fails Error {
    reason: :malformed,
    ..,
  }

  expect learn(Field.number("size")).decode([1e-20]).values["size"]
    == :within(Interval { low: :open(5.0), high: :open(5.0.nextafter(6.0)) })
}

test "a number with too many places is refused" {
  field = Field.number("size", places: 1)
  expect learn(field).encode(size(0.25)) fails Error {
    reason: :too_many_places,
    path: ["size"],
    ..,
  }

  expect Layout.learn([field], [size(0.25)]) fails Error { reason: :too_many_places, record: 0, .. }
}

test "a NaN or an infinity is refused, and isn't taken for missing" {
  field = Field.number("size").optional()
  bad = size(each(F64.nan(), F64.infinity(), -F64.infinity()))
  expect learn(field).encode(bad) fails Error { reason: :not_finite, path: ["size"], .. }
  expect Layout.learn([field], [size(1.0), bad]) fails Error { reason: :not_finite, record: 1, .. }
}

// The claims go by whole counts of the last place. This checks those against decimal text.
test "a number is accepted exactly when it can be written with its places" (
  seed: u64,
  anywhere: F64,
) {
  var rng = random.new(seed)
  for places in 0..=15 {
    layout = Layout.learn([Field.number("size", :unscaled, places)], [])

    // These run up to sizes where a float has no such digits.
    wholes = List.filled_by(70, bits => (1.0 + rng.float()).ldexp(bits).floor())
    limits = List.filled_by(70, bits => 1.0.ldexp(bits))
    units = wholes + wholes.map(whole => whole - 0.5) + limits
    for near in units.map(count => count / 10.0.powi(places)) + [0.0, anywhere, F64.max_value()] {
      around = [near.nextafter(-F64.infinity()), near, near.nextafter(F64.infinity())]
      for number in around.flat_map(x => [x, -x]).filter(x => x.is_finite()) {
        expect layout.encode(size(number.round_to(places))) succeeds
        if number.to_fixed(places).to_float() == number {
          expect round_trip(layout, :number(number)) == :exact(:number(number))
        } else {
          expect layout.encode(size(number)) fails Error { reason: :too_many_places, .. }
        }
      }
    }
  }
}
