// Snapping: examples, and then drawn vectors, which are checked against their profiles and against
// records that encode as them. What a clipped range does to it is in clipping.tests.
import random
import vectorize { Column, Error, Field, Layout, Record }
import ./helpers/draws { draw_fields, draw_layout, draw_record, draw_vector }
import ./helpers/heating { boiler_layout }
import ./helpers/homes {
  age_layout, average_home, home, home_layout, homes, noisy_home, noisy_with, with_gas,
}
import ./helpers/one_field { learn_numbers }
import ./helpers/paths { holder, places_at, value_at }
import ./helpers/readings { readings }
import ./helpers/vectors { average, narrowed }
import ./models/profiles { alternatives }
import ./models/scaling { clip, plain_cell }
import ./models/snapping { as_clipped, example_record }

test "a model's vector snaps to a typical record's" {
  layout = home_layout()
  expect layout.snap(average_home)
    == [0.625, 0.0, 0.0, 1.0, 0.0, 0.0, 1.0, 0.0, 0.0, 1.0, 0.0, 0.0, 0.5, 1.0]
  expect layout.snap(noisy_home)
    == [0.3, 0.0, 1.0, 0.0, 1.0, 0.0, 0.0, 2.0, 0.0, 0.0, 1.0, 0.0, 0.0, 0.0]
}

test "a record's own vector snaps to itself, even if its values are missing or unseen" {
  layout = home_layout()
  stranger = layout.encode(home(0.0, false, "Oban", ["sauna"]).variant("heat", "pump"))
  expect stranger == [-0.5, 0.0, 0.0, 0.0, 0.0, 1.0, 0.0, 0.0, 1.0, 0.0, 0.0, 1.0, 0.0, 0.0]
  vector = each(stranger, layout.encode(homes()[2]))
  expect layout.snap(vector) == vector
}

test "zeros snap to each field's earliest alternative" {
  expect home_layout().snap(List.filled(14, 0.0))
    == [0.0, 0.0, 0.0, 1.0, 0.0, 0.0, 0.0, 0.0, 0.0, 1.0, 0.0, 0.0, 0.0, 0.0]
}

test "a row that was stored as 32-bit floats comes back exactly" {
  layout = home_layout()
  record = with_gas(home(92.4, true, "Ayr", []), 17.0)
  vector = layout.encode(record)
  expect narrowed(vector) != vector and layout.snap(narrowed(vector)) == vector
  expect layout.decode(layout.snap(narrowed(vector))).exact() == record
}

test "32-bit floats keep a number that's within 8 million of its last place from the center" (
  seed: u64,
) {
  var rng = random.new(seed)
  places = rng.below(7)
  center = rng.below(2_000_000_000) - 1_000_000_000
  reach = 1 + rng.below(1 << rng.below(30))
  records = [center, center + reach, center + rng.below(16_000_001) - 8_000_000].map(
    units => Record.new().number("x", F64.from_decimal(units, -places))
  )
  layout = Layout.learn([Field.number("x", :min_max, places)], records[..2])
  expect layout.decode(layout.snap(narrowed(layout.encode(records[2])))).exact() == records[2]
}

test "farther out, 32-bit floats can bring back a neighbor" {
  layout = Layout.learn([Field.number("price", :unscaled, places: 2)], [])
  expect layout.snap(narrowed([200_000.01])) == [200_000.02]
}

test "rounding can tip an exact tie" {
  layout = Layout.learn([Field.flag("on").optional()], [])
  flags = List.filled(5, some(true)) + List.filled(5, some(false)) + [none, none, none]
  center = average(flags.map(is_on => layout.encode(Record.new().flag("on", is_on))))
  expect layout.snap(center) == [1.0, 0.0]
}

test "a binned number is only missing if more than half of the records leave it out" {
  layout = age_layout()
  expect layout.snap([0.125, 0.0, 0.125, 0.25, 0.0, 0.0, 0.5])
    == [0.0, 0.0, 0.0, 1.0, 0.0, 0.0, 0.0]
  expect layout.snap([0.125, 0.0, 0.125, 0.125, 0.0, 0.0, 0.625])
    == [0.0, 0.0, 0.0, 0.0, 0.0, 0.0, 1.0]
}

test "a bin that no number falls in is passed over" {
  // Nothing is above the largest float.
  layout = learn_numbers(Field.binned("x", 1), [1.0, F64.max_value()])
  expect layout.snap([0.0, 0.1, 0.2, 0.7]) == [0.0, 0.0, 1.0, 0.0]
  expect layout.snap([-2.0, -1.0, -1.0, 0.7]) == [1.0, 0.0, 0.0, 0.0]
}

test "a case's number is read from its own records, and goes to the nearest with its places" {
  layout = boiler_layout()
  expect layout.snap([0.5, 0.25, 9.0, 0.125, 0.25]) == [1.0, 0.0, 24.0, 0.0, 0.0]
  (mean, kw) = each((2.5, 2.0), (2.6, 3.0), (-2.5, -3.0))
  expect layout.snap([1.0, 0.0, mean, 0.0, 0.0]) == [1.0, 0.0, kw, 0.0, 0.0]
}

fn snapped_count(mean: F64) -> F64 { Layout.learn([Field.set("tags")], []).snap([mean])[0] }

test "a count goes to the nearest whole number, and a half goes down" {
  expect [-3.0, 0.5, 0.5.nextafter(1.0), 1.5, 2.5, 2.51].map(mean => snapped_count(mean))
    == [0.0, 0.0, 1.0, 1.0, 2.0, 3.0]
  odd = F64((1 << 52) + 1)
  expect snapped_count(odd) == odd
}

test "a count is refused just where decoding couldn't give it" {
  limit = 1.0.ldexp(63)
  expect Layout.learn([Field.set("tags")], [])
    .decode([snapped_count(limit.nextafter(0.0))]) succeeds
  expect snapped_count(each(limit, 1e308)) fails Error { reason: :too_large, path: ["tags"], .. }
}

test "a snap refuses the wrong length, and a NaN or an infinity even in a case that loses" {
  layout = home_layout()
  expect layout.snap(noisy_home[..13]) fails Error { reason: :wrong_length(14, 13), path: [], .. }
  vector = noisy_with([("heat.gas.kw", each(F64.nan(), F64.infinity(), -F64.infinity()))])
  expect layout.snap(vector) fails Error { reason: :not_finite, path: ["heat", "gas", "kw"], .. }
}

test "a snap refuses a number that's too large, but only if the typical record has it" {
  layout = home_layout()
  huge = each(1e308, -1e308)
  expect layout.snap(noisy_with([("area", huge)])) fails Error {
    reason: :too_large,
    path: ["area"],
    ..,
  }

  expect layout.snap(noisy_with([("heat.gas.kw", huge), ("heat=gas", 1.0)])) fails Error {
    reason: :too_large,
    path: ["heat", "gas", "kw"],
    ..,
  }

  expect layout.snap(noisy_with([("area", huge), ("area:missing", 0.6)])) succeeds
  expect layout.snap(noisy_with([("heat.gas.kw", huge)])) == layout.snap(noisy_home)
}

test "a snapped vector is some record's, and that record follows the profile" (seed: u64) {
  var rng = random.new(seed)
  fields = draw_fields(edit rng, 2)
  layout = draw_layout(edit rng, fields)
  vector = draw_vector(edit rng, layout.width())

  snapped = layout.snap(vector)
  columns = layout.columns()

  // An unseen count can be too large to make up names for, so the record gets a hundred at most.
  var typical = copy snapped
  for at, column in columns {
    if column.meaning is :unseen_count { typical[at] = min(snapped[at], 100.0) }
  }

  record = example_record(layout.decode(typical), fields)
  expect layout.encode(record) == typical

  found = readings(layout, vector)
  for at, Column { path, meaning } in columns {
    value = value_at(record, path)
    if holder(record, path) is none or (value is none and meaning is not :missing) { continue }
    reading = found[at] else panic("the profile has nothing to read here")
    match meaning {
      :missing | :flag | :member(_) => expect (snapped[at] == 1.0) == (reading > 0.5)
      :rare_count(_) | :unseen_count => expect -0.5 <= snapped[at] - reading < 0.5
      :scaled(scale) => {
        some(:number(number)) = value else panic("not a number")
        half_unit = if places_at(fields, path) is some(places) {
          10.0.powi(-places) / 2.0
        } else {
          0.0
        }

        expect snapped[at] == plain_cell(scale, clip(scale, number))
        expect clip(scale, number).is_near(
          clip(scale, reading),
          half_unit + 1e-14 * (scale.center.abs() + reading.abs()) + 1e-300,
        )
      }
      else => {
        rivals = alternatives(columns, path)
        winner = rivals.first_where(
          one => rivals.all(other => (found[one] else 0.0) >= (found[other] else 0.0))
        )
        expect (snapped[at] == 1.0) == (winner == at)
      }
    }
  }
}

test "any record's own vector snaps to itself, but for a step outside a clipped range" (seed: u64) {
  var rng = random.new(seed)
  fields = draw_fields(edit rng, 3)
  layout = draw_layout(edit rng, fields)
  for _ in 0..8 {
    record = draw_record(edit rng, fields, true)
    expect layout.snap(layout.encode(record)).map(cell => cell.bits())
      == as_clipped(layout, record).map(cell => cell.bits())
  }
}

fn can_overflow(column: Column) -> Bool { column.meaning is :scaled(_) | :unseen_count }

test "wild cells are read, unless a mean or an unseen count is too large" (seed: u64) {
  var rng = random.new(seed)
  layout = draw_layout(edit rng, draw_fields(edit rng, 2))
  columns = layout.columns()
  wild = [F64.max_value(), -F64.max_value(), 1e300, 1e18, 0.25, 0.0, 5e-324, -5e-324]
  var vector = List.filled_by(columns.size, _ => wild[rng.below(wild.size)])

  // Each refusal has to be cured by zeroing the mean or the count of the field that it names.
  loop {
    {
      snapped = layout.snap(vector)
      expect layout.decode(snapped) succeeds and layout.snap(snapped) == snapped
      found = readings(layout, vector)
      expect found.all(reading => (reading else 0.0).is_finite())
      return
    } catch Error { reason: :too_large, path, .. } {
      at = columns.find_where(column => column.path == path and can_overflow(column))
        else panic("nothing there is too large")
      expect vector[at].abs() >= 1e18
      vector[at] = 0.0
    }
  }
}
