// What a clipped range does to encoding, decoding, profiles and snapping.
import random
import vectorize { Case, Error, Field, Interval, Layout, Range, Record, Scale, Scaling }
import ./helpers/heating { gas, heat }
import ./helpers/homes { area_layout }
import ./helpers/one_field { cells, learn_numbers, round_trip }
import ./helpers/vectors { average, narrowed }

fn area(number: F64?) -> Record { Record.new().number("area", number) }

test "a clipped number has the same columns, and its meaning gives the range" {
  expect area_layout().names() == ["area", "area:missing"]
  expect area_layout().columns()[0].meaning
    == :scaled(Scale { center: 40.0, spread: 80.0, range: Range { low: 40.0, high: 120.0 } })
}

test "a number is only clipped if it's outside the range, and clipping was asked for" {
  expect cells(area_layout(), 80.0) == [0.5, 0.0]
  expect round_trip(area_layout(), :number(80.0)) == :exact(:number(80.0))
  expect cells(area_layout(), each(120.1, 9999.0)) == [1.0, 0.0]
  expect area_layout().encode(area(none)) == [0.0, 1.0]
  expect cells(area_layout(clipped: false), 9999.0) == [124.4875, 0.0]
}

test "a standard scale is clipped at both ends" {
  layout = learn_numbers(Field.number("temp", places: 0, clipped: true), [-10.0, 30.0])
  expect [20.0, 55.0, -40.0].map(temp => cells(layout, temp)) == [[0.5], [1.0], [-1.0]]
}

test "an unscaled number is clipped" {
  layout = learn_numbers(Field.number("load", :unscaled, clipped: true), [2.0, 5.0])
  expect [3.5, 7.0].map(load => cells(layout, load)) == [[3.5], [5.0]]
}

test "a number that would be too large to scale is just clipped" {
  expect cells(learn_numbers(Field.number("rate", :min_max, clipped: true), [0.25, 0.5]), 1e308)
    == [1.0]
  expect cells(learn_numbers(Field.number("rate", :min_max), [0.25, 0.5]), 1e308) fails Error {
    reason: :too_large,
    ..,
  }
}

fn pump(kw: F64) -> Record { heat("pump", Record.new().number("kw", kw)) }

// Each case has a clipped kw. Gas trains on 10 and 30.
fn heat_layout(pumps: [F64]) -> Layout {
  fields = [Field.number("kw", :min_max, places: 0, clipped: true)]
  Layout.learn(
    [Field.variant("heat", [Case { name: "gas", fields }, Case { name: "pump", fields }])],
    [gas(10.0), gas(30.0)] + pumps.map(kw => pump(kw)),
  )
}

test "each case's field has a range of its own" {
  layout = heat_layout(pumps: [4.0, 8.0])
  expect layout.names() == ["heat=gas", "heat=pump", "heat:unseen", "heat.gas.kw", "heat.pump.kw"]
  expect layout.encode(gas(20.0)) == [1.0, 0.0, 0.0, 0.5, 0.0]
  expect layout.encode(pump(20.0)) == [0.0, 1.0, 0.0, 0.0, 1.0]
}

test "a case with no training records clips nothing, and a misspelled one is unseen" {
  layout = heat_layout(pumps: [])
  expect layout.encode(gas(9999.0)) == [1.0, 0.0, 0.0, 1.0, 0.0]
  expect layout.encode(pump(9999.0)) == [0.0, 1.0, 0.0, 0.0, 9999.0]

  misspelled = layout.encode(heat("Gas", Record.new().number("kw", F64.nan())))
  expect misspelled == [0.0, 0.0, 1.0, 0.0, 0.0]
  expect layout.decode(misspelled).values["heat"] == :unseen
}

test "a case's clipped cell that no number has is refused until it's snapped" {
  layout = heat_layout(pumps: [])
  vector = [1.0, 0.0, 0.0, 0.51, 0.0]
  error = Error { reason: :malformed, path: ["heat", "gas", "kw"] }
  expect layout.decode(vector) fails error
  expect "{error}" == "heat.gas.kw has columns that no value encodes as"
  expect layout.snap(vector) == [1.0, 0.0, 0.0, 0.5, 0.0]
  expect layout.decode(layout.snap(vector)).exact() == gas(20.0)
}

test "a case's mean can be past its range, and snaps to that end" {
  layout = heat_layout(pumps: [])
  vector = [0.6, 0.4, 0.0, 0.9, 2.0]
  :variant(variant) = layout.profile(vector).fields["heat"].present else panic("not a variant")
  for (name, share, kw) in [("gas", 0.6, 40.0), ("pump", 0.4, 5.0)] {
    case = variant.cases[name]
    expect case.share.is_near(share, 1e-12)
    expect case.profile is some(own)
      and own.fields["kw"].present is :mean(mean)
      and mean.is_near(kw, 1e-12)
  }

  expect layout.snap(vector) == [1.0, 0.0, 0.0, 1.0, 0.0]
}

test "too many places, a NaN and an infinity are refused, and not clipped" {
  expect cells(area_layout(), 9999.25) fails Error { reason: :too_many_places, path: ["area"], .. }
  bad = each(F64.nan(), F64.infinity(), -F64.infinity())
  expect cells(area_layout(), bad) fails Error { reason: :not_finite, path: ["area"], .. }
}

test "a profile counts a clipped number as its end, and doesn't clip the mean" {
  center = average([cells(area_layout(), 80.0), cells(area_layout(), 9999.0)])
  expect center == [0.75, 0.0]
  expect area_layout().profile(center).fields["area"].present == :mean(100.0)
  expect area_layout().profile(cells(area_layout(), 0.0)).fields["area"].present == :mean(40.0)
  expect area_layout().profile([1.5, 0.0]).fields["area"].present == :mean(160.0)
}

test "a field with no training values clips nothing" {
  field = Field.number("area", :min_max, places: 1, clipped: true).optional()
  layout = Layout.learn([field], [area(none)])
  expect layout.columns()[0].meaning is :scaled(Scale { range: none, .. })
  expect cells(layout, 9999.0) == [9999.0, 0.0]
}

test "training numbers that count as equal still give a range" {
  layout = learn_numbers(Field.number("ratio", clipped: true), [0.3, 0.1 + 0.2])
  expect cells(layout, 0.3) == [0.0] and cells(layout, 0.29) == [0.0]
  expect round_trip(layout, :number(0.29))
    == :within(Interval { low: :unbounded, high: :closed(0.3) })
  expect cells(layout, 0.31) == [5.551115123125783e-17]
  expect round_trip(layout, :number(0.31))
    == :within(Interval { low: :closed(0.30000000000000004), high: :unbounded })
}

test "a range of one number gives its cell to every number but zero" {
  layout = learn_numbers(Field.number("count", places: 0, clipped: true), [5.0, 5.0])
  expect cells(layout, each(5.0, -3.0, 9999.0)) == [0.0]
  expect round_trip(layout, :number(5.0)) == :within(Interval { low: :unbounded, high: :unbounded })
  expect cells(layout, 0.0) == [-5e-324]
    and round_trip(layout, :number(0.0)) == :exact(:number(0.0))

  expect layout.decode([7.0]) fails Error { reason: :malformed, path: ["count"], .. }
  expect layout.profile([7.0]).fields["count"].present == :mean(12.0)
  expect layout.snap([7.0]) == [0.0]
}

test "an end's cell decodes as every number that could have been clipped to it" {
  expect round_trip(area_layout(), :number(each(120.0, 9999.0)))
    == :within(Interval { low: :closed(120.0), high: :unbounded })
  expect round_trip(area_layout(), :number(each(40.0, 10.0, -5.0)))
    == :within(Interval { low: :unbounded, high: :closed(40.0) })
}

test "an end's cell decodes as a range that ends at a number with the field's places" {
  layout = learn_numbers(Field.number("temp", places: 0, clipped: true), [-10.0, 30.0])
  expect cells(layout, -40.0) == [-1.0] and cells(layout, 55.0) == [1.0]
  expect round_trip(layout, :number(-40.0))
    == :within(Interval { low: :unbounded, high: :closed(-10.0) })
  expect round_trip(layout, :number(55.0))
    == :within(Interval { low: :closed(30.0), high: :unbounded })
}

test "a cell past the range doesn't decode, and snaps to that end" {
  (cell, end) = each((1.5, 1.0), (-0.01, 0.0), (-0.5, 0.0))
  expect area_layout().decode([cell, 0.0]) fails Error { reason: :malformed, path: ["area"], .. }
  expect area_layout().snap([cell, 0.0]) == [end, 0.0]
}

test "a vector of zeros doesn't decode if its cell is past the range" {
  layout = learn_numbers(Field.number("load", :unscaled, clipped: true).optional(), [2.0, 5.0])
  expect layout.decode([0.0, 0.0]) fails Error { reason: :malformed, path: ["load"], .. }
  expect layout.snap([0.0, 0.0]) == [2.0, 0.0]
}

// Averages the vectors of records that all have this number, and then of some that have none.
fn cluster(layout: Layout, number: F64, count: Int, missing: Int = 0) -> List<F64> {
  average(
    List.filled(count, cells(layout, number)) + List.filled_by(missing, _ => cells(layout, none))
  )
}

test "a cluster at a range's end snaps to that end, and not to zero" {
  sizes = learn_numbers(Field.number("area", places: 1, clipped: true), [40.0, 120.0, 110.0])
  expect sizes.snap(cluster(sizes, 40.0, 7)) == cells(sizes, 40.0)

  loads = learn_numbers(Field.number("load", :unscaled, clipped: true).optional(), [2.0, 5.0])
  expect loads.snap(cluster(loads, 2.0, 2, missing: 1)) == [2.0, 0.0]

  temps = learn_numbers(Field.number("temp", :min_max, places: 0, clipped: true).optional(), [
    -30.0, -18.0,
  ])
  expect temps.snap(cluster(temps, -18.0, 9, missing: 2)) == [1.0, 0.0]
}

test "a cluster of one clipped number snaps to that number, even from 32-bit floats" (seed: u64) {
  var rng = random.new(seed)
  places = rng.below(3)
  start = [0, -30, rng.below(200) - 100][rng.below(3)]
  units = [start, start + 30] + List.filled_by(rng.below(4), _ => start + rng.below(30))
  records = units.map(count => Record.new().number("x", F64.from_decimal(count, -places)))
  field = Field.number("x", Scaling.all[rng.below(3)], places, clipped: true).optional()
  layout = Layout.learn([field], records)
  for record in records {
    own = layout.encode(record)
    count = 1 + rng.below(30)
    missing = List.filled(rng.below(count), layout.encode(Record.new()))
    center = average(List.filled(count, own) + missing)
    expect layout.snap(center) == own and layout.snap(narrowed(center)) == own
  }
}

test "a cluster of zeros at a range's end doesn't snap past it" {
  layout = learn_numbers(Field.number("count", places: 0, clipped: true), [0.0, 1.0, 2.0])
  snapped = layout.snap(cluster(layout, 0.0, 6))
  expect snapped == cells(layout, 0.0)
  expect layout.decode(snapped).values["count"] == :exact(:number(0.0))
}

test "a range's end comes back from 32-bit floats" {
  layout = learn_numbers(Field.number("price", places: 2, clipped: true), [4.99, 29.99])
  vector = cells(layout, 4.99)
  expect vector == [-0.9999999999999999] and narrowed(vector) == [-1.0]
  expect layout.snap([-1.0]) == vector
  expect layout.decode(vector).values["price"]
    == :within(Interval { low: :unbounded, high: :closed(4.99) })
}

test "a record that took a step outside the range decodes as itself, and snaps as the end" {
  sizes = learn_numbers(Field.number("area", :min_max, places: 1, clipped: true), [40.0, 120.0])
  expect cells(sizes, 0.0) == [-5e-324] and round_trip(sizes, :number(0.0)) == :exact(:number(0.0))
  expect sizes.snap([-5e-324]) == [0.0]

  counts = learn_numbers(Field.number("count", :min_max, places: 0, clipped: true), [0.0, 4.0])
  expect cells(counts, -999.0) == [-5e-324]
  expect round_trip(counts, :number(-999.0))
    == :within(Interval { low: :unbounded, high: :open(0.0) })
  expect counts.snap([-5e-324]) == [0.0]
}

test "a number past a range that ends at zero takes a step, and snaps to zero" {
  layout = learn_numbers(Field.number("depth", :min_max, places: 0, clipped: true), [-10.0, 0.0])
  expect cells(layout, 7.0) == [1.0000000000000002]
  expect round_trip(layout, :number(7.0)) == :within(Interval { low: :open(0.0), high: :unbounded })
  expect layout.snap(cells(layout, 7.0)) == [1.0]
  expect layout.decode([1.0]).values["depth"] == :exact(:number(0.0))
}

test "a mean that's too large for a float snaps to that end, though it has no profile" {
  layout = learn_numbers(Field.number("area", :min_max, places: 1, clipped: true), [40.0, 120.0])
  (cell, end) = each((1e308, 1.0), (-1e308, 0.0))
  expect layout.snap([cell]) == [end]
  expect layout.profile([cell]) fails Error { reason: :too_large, path: ["area"], .. }
}

test "whatever the range, a number stays near it, apart from zero, and is read back truly" {
  far = F64.max_value()
  numbers = [-far, -1e300, -3.0, -5e-324, 0.0, 5e-324, 1e-20, 3.0, 1e300, far]
  training = [each(numbers), each(numbers)]
  scaling = each(Scaling.all)
  field = Field.number("area", scaling, clipped: true)
  plain = learn_numbers(
    Field.number("area", scaling),
    training,
  ) catch Error { reason: :too_large, .. } {
    expect learn_numbers(field, training) fails Error { reason: :too_large, .. }
    return
  }

  layout = learn_numbers(field, training)
  for number in numbers {
    end = number.clamp(min(training[0], training[1]), max(training[0], training[1]))
    var expected = cells(plain, end)[0]
    if (number == 0.0) != (end == 0.0) {
      expected = expected.nextafter((number - end) * F64.infinity())
    }

    vector = cells(layout, number)
    expect vector == [expected] and (vector == cells(layout, 0.0)) == (number == 0.0)
    expect layout.snap(vector) == cells(layout, end) and layout.profile(vector) succeeds
    decoded = round_trip(layout, :number(number))
    expect decoded == :exact(:number(number))
      or (number != 0.0 and decoded is :within(interval) and interval.has(number))
  }
}
