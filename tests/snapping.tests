import random
import vectorize { Error, Field, Layout, Record }
import ./helpers/heating { boiler_layout }
import ./helpers/homes {
  age_layout, average_home, home, home_layout, homes, noisy_home, noisy_with, with_gas,
}
import ./helpers/one_field { learn_numbers }
import ./helpers/vectors { narrowed }

test "a model's vector snaps to a typical record's" {
  layout = home_layout()
  expect layout.snap(average_home)
    == [0.625, 0.0, 0.0, 1.0, 0.0, 0.0, 1.0, 0.0, 0.0, 1.0, 0.0, 0.0, 0.5, 1.0]
  expect layout.snap(noisy_home)
    == [0.3, 0.0, 1.0, 0.0, 1.0, 0.0, 0.0, 2.0, 0.0, 0.0, 1.0, 0.0, 0.0, 0.0]
}

test "a record's own vector snaps to itself, even if its values are missing or unseen" {
  layout = home_layout()
  stranger = layout.encode(home(0.0, false, "Oban", ["sauna"]).variant("heat", "pump"))
  expect stranger == [-0.5, 0.0, 0.0, 0.0, 0.0, 1.0, 0.0, 0.0, 1.0, 0.0, 0.0, 1.0, 0.0, 0.0]
  vector = each(stranger, layout.encode(homes()[2]))
  expect layout.snap(vector) == vector
}

test "zeros snap to each field's earliest alternative" {
  expect home_layout().snap(List.filled(14, 0.0))
    == [0.0, 0.0, 0.0, 1.0, 0.0, 0.0, 0.0, 0.0, 0.0, 1.0, 0.0, 0.0, 0.0, 0.0]
}

test "a row that was stored as 32-bit floats comes back exactly" {
  layout = home_layout()
  record = with_gas(home(92.4, true, "Ayr", []), 17.0)
  vector = layout.encode(record)
  expect narrowed(vector) != vector and layout.snap(narrowed(vector)) == vector
  expect layout.decode(layout.snap(narrowed(vector))).exact() == record
}

test "32-bit floats keep a number that's within 8 million of its last place from the center" (
  seed: u64,
) {
  var rng = random.new(seed)
  places = rng.below(7)
  center = rng.below(2_000_000_000) - 1_000_000_000
  reach = 1 + rng.below(1 << rng.below(30))
  records = [center, center + reach, center + rng.below(16_000_001) - 8_000_000].map(
    units => Record.new().number("x", F64.from_decimal(units, -places))
  )
  layout = Layout.learn([Field.number("x", :min_max, places)], records[..2])
  expect layout.decode(layout.snap(narrowed(layout.encode(records[2])))).exact() == records[2]
}

test "farther out, 32-bit floats can bring back a neighbor" {
  layout = Layout.learn([Field.number("price", :unscaled, places: 2)], [])
  expect layout.snap(narrowed([200_000.01])) == [200_000.02]
}

test "a binned number is only missing if more than half of the records leave it out" {
  layout = age_layout()
  expect layout.snap([0.125, 0.0, 0.125, 0.25, 0.0, 0.0, 0.5])
    == [0.0, 0.0, 0.0, 1.0, 0.0, 0.0, 0.0]
  expect layout.snap([0.125, 0.0, 0.125, 0.125, 0.0, 0.0, 0.625])
    == [0.0, 0.0, 0.0, 0.0, 0.0, 0.0, 1.0]
}

test "a bin that no number falls in is passed over" {
  // Nothing is above the largest float.
  layout = learn_numbers(Field.binned("x", 1), [1.0, F64.max_value()])
  expect layout.snap([0.0, 0.1, 0.2, 0.7]) == [0.0, 0.0, 1.0, 0.0]
  expect layout.snap([-2.0, -1.0, -1.0, 0.7]) == [1.0, 0.0, 0.0, 0.0]
}

test "a case's number is read from its own records, and goes to the nearest with its places" {
  layout = boiler_layout()
  expect layout.snap([0.5, 0.25, 9.0, 0.125, 0.25]) == [1.0, 0.0, 24.0, 0.0, 0.0]
  (mean, kw) = each((2.5, 2.0), (2.6, 3.0), (-2.5, -3.0))
  expect layout.snap([1.0, 0.0, mean, 0.0, 0.0]) == [1.0, 0.0, kw, 0.0, 0.0]
}

fn snapped_count(mean: F64) -> F64 { Layout.learn([Field.set("tags")], []).snap([mean])[0] }

test "a count goes to the nearest whole number, and a half goes down" {
  expect [-3.0, 0.5, 0.5.nextafter(1.0), 1.5, 2.5, 2.51].map(mean => snapped_count(mean))
    == [0.0, 0.0, 1.0, 1.0, 2.0, 3.0]
  odd = F64((1 << 52) + 1)
  expect snapped_count(odd) == odd
}

test "a count is refused just where decoding couldn't give it" {
  limit = 1.0.ldexp(63)
  expect Layout.learn([Field.set("tags")], [])
    .decode([snapped_count(limit.nextafter(0.0))]) succeeds
  expect snapped_count(each(limit, 1e308)) fails Error { reason: :too_large, path: ["tags"], .. }
}

test "a snap refuses the wrong length, and a NaN or an infinity even in a case that loses" {
  layout = home_layout()
  expect layout.snap(noisy_home[..13]) fails Error { reason: :wrong_length(14, 13), path: [], .. }
  vector = noisy_with([("heat.gas.kw", each(F64.nan(), F64.infinity(), -F64.infinity()))])
  expect layout.snap(vector) fails Error { reason: :not_finite, path: ["heat", "gas", "kw"], .. }
}

test "a snap refuses a number that's too large, but only if the typical record has it" {
  layout = home_layout()
  huge = each(1e308, -1e308)
  expect layout.snap(noisy_with([("area", huge)])) fails Error {
    reason: :too_large,
    path: ["area"],
    ..,
  }

  expect layout.snap(noisy_with([("heat.gas.kw", huge), ("heat=gas", 1.0)])) fails Error {
    reason: :too_large,
    path: ["heat", "gas", "kw"],
    ..,
  }

  expect layout.snap(noisy_with([("area", huge), ("area:missing", 0.6)])) succeeds
  expect layout.snap(noisy_with([("heat.gas.kw", huge)])) == layout.snap(noisy_home)
}
