// Profiles: examples, and then drawn ones. Those are checked against the records that were
// averaged, or against the model if the vector is no average at all.
import random
import vectorize { Error, Field, Layout, Meaning, Profile, Record, Summary }
import ./helpers/draws { draw_fields, draw_layout, draw_record, draw_vector }
import ./helpers/heating { boiler_layout, gas }
import ./helpers/homes { age_layout, average_home, home_layout, homes, noisy_home, noisy_with }
import ./helpers/paths { value_at }
import ./helpers/readings { readings }
import ./helpers/vectors { average, narrowed }
import ./models/profiles { PlainProfile, counts_toward }
import ./models/scaling { clip }

// Words a whole profile, with a line for each field. Rounding hides floating-point error.
fn lines(profile: Profile) -> List<Text> {
  profile.fields.map((name, field) => {
    "{name}: {rounded(field.missing)} missing, {in_words(field.present)}"
  })
}

fn rounded(number: F64) -> F64 { number.round_to(10) }

fn in_words(summary: Summary) -> Text {
  match summary {
    :nothing_to_read => "nothing"
    :flag(share) => "{rounded(share)} true"
    :mean(mean) => "mean {rounded(mean)}"
    :shares(shares) => shares.map(each => "{rounded(each.share)} {label(each.meaning)}").join(", ")
    :set(set) => set.members.map((name, share) => "{rounded(share)} {name}, ").join("")
      + "{rounded(set.rare_count)} of {set.pool.keys().join("/")}, {rounded(set.unseen_count)} unseen"
    :variant(variant) => {
      cases = variant.cases.map((name, case) => {
        inside = if case.profile is some(own) { lines(own).join("; ") } else { "nothing" }
        "{rounded(case.share)} {name} ({inside}), "
      })

      cases.join("") + "{rounded(variant.unseen)} unseen"
    }
  }
}

fn label(meaning: Meaning) -> Text {
  match meaning {
    :category(name) => name
    :rare(pool) => pool.keys().join("/")
    :unseen => "unseen"
    :zero => "zero"
    :bin(interval) => "{interval}"
    else => panic("that isn't an alternative")
  }
}

test "the average of some homes gives their shares and means, though it doesn't decode" {
  layout = home_layout()
  expect average(homes().map(home => layout.encode(home))) == average_home
  expect lines(layout.profile(average_home)) == [
    "area: 0.25 missing, mean 90",
    "lift: 0 missing, 0.5 true",
    "town: 0 missing, 0.5 Ayr, 0.5 Ely/Rye, 0 unseen",
    "tags: 0 missing, 0.75 park, 0.5 of gym/pool, 0 unseen",
    "heat: 0 missing, 0.5 gas (kw: 0 missing, mean 20; smart: 0 missing, 1 true), 0.5 stove (), 0 unseen",
  ]

  expect layout.decode(average_home) fails Error { reason: :malformed, .. }
}

test "a cluster is read as a mean and shares, and snaps to a typical home" {
  fields = [
    Field.number("rooms", :min_max, places: 0).optional(),
    Field.category("town", min_count: 2),
  ]
  training = [(some(1.0), "Ayr"), (some(5.0), "Ayr"), (none, "Ely"), (some(2.0), "Rye")].map(
    ((rooms, town)) => Record.new().number("rooms", rooms).category("town", town)
  )
  layout = Layout.learn(fields, training)
  center = [0.3, 0.25, 0.75, 0.25, 0.0]
  expect lines(layout.profile(center))
    == ["rooms: 0.25 missing, mean 2.6", "town: 0 missing, 0.75 Ayr, 0.25 Ely/Rye, 0 unseen"]
  expect layout.decode(layout.snap(center)).exact()
    == Record.new().number("rooms", 3.0).category("town", "Ayr")
}

test "cells that no average could have are held in range" {
  expect lines(home_layout().profile(noisy_home)) == [
    "area: 0 missing, mean 64",
    "lift: 0 missing, 1 true",
    "town: 0 missing, 0 Ayr, 0.75 Ely/Rye, 0.25 unseen",
    "tags: 0 missing, 0.4 park, 2 of gym/pool, 0 unseen",
    "heat: 0 missing, 0.1 gas (kw: 0 missing, mean 20; smart: 0 missing, 1 true), 0.9 stove (), 0 unseen",
  ]
}

test "there's nothing to read in a field that's missing, or a case that no record has" {
  profile = lines(home_layout().profile(home_layout().encode(homes()[2])))
  expect profile[0] == "area: 1 missing, nothing"
  expect profile[4] == "heat: 0 missing, 0 gas (nothing), 1 stove (), 0 unseen"
}

test "a binned number's shares are of the records that have it" {
  expect lines(age_layout().profile([0.125, 0.0, 0.125, 0.25, 0.0, 0.0, 0.5]))
    == ["age: 0.5 missing, 0.25 zero, 0 (-inf,1), 0.25 [1,5), 0.5 [5,8), 0 [8,10], 0 (10,inf)"]
}

fn boiler(cells: [F64]) -> Text { lines(boiler_layout().profile(cells))[0] }

test "a case's fields are divided by each share that leads to them" {
  expect boiler([0.5, 0.25, 9.0, 0.125, 0.25])
    == "heat: 0.25 missing, 0.6666666667 gas (kw: 0.25 missing, mean 24), 0.3333333333 unseen"
}

test "a mean is neither rounded to its places nor clipped" {
  expect boiler([1.0, 0.0, 2.5, 0.0, 0.0])
    == "heat: 0 missing, 1 gas (kw: 0 missing, mean 2.5), 0 unseen"
  expect lines(home_layout().profile(noisy_with([("area", -2.0)])))[0]
    == "area: 0 missing, mean -120"
}

test "a share is read from one in a million up" {
  expect boiler([0.0000001, 1.0, 5.0, 0.0, 0.0])
    == "heat: 0 missing, 1e-7 gas (nothing), 0.9999999 unseen"
  expect boiler([0.000001, 0.999999, 0.000005, 0.0, 0.0])
    == "heat: 0 missing, 0.000001 gas (kw: 0 missing, mean 5), 0.999999 unseen"
  expect boiler([1.0, 0.0, 0.0, 0.0, 0.9999991]) == "heat: 0.9999991 missing, nothing"
  expect boiler([1.0, 0.0, 0.0, 0.0, 0.999999])
    == "heat: 0.999999 missing, 1 gas (kw: 0 missing, mean 0), 0 unseen"
}

test "an average that was stored in 32 bits gives no mean for a field that no record has" {
  layout = boiler_layout(:min_max)
  records = [gas(none)] + List.filled(41, Record.new())
  center = narrowed(average(records.map(record => layout.encode(record))))
  expect center == [0.02380952425301075, 0.0, 0.0, 0.02380952425301075, 0.976190447807312]
  expect lines(layout.profile(center))
    == ["heat: 0.9761904478 missing, 1 gas (kw: 0.9999988265 missing, nothing), 0 unseen"]
}

test "the cutoff is one in a million of all the records" {
  layout = boiler_layout(:min_max)
  expect lines(layout.profile([0.001, 0.0, 0.000001, 0.000998, 0.999]))
    == ["heat: 0.999 missing, 1 gas (kw: 0.998 missing, mean 20), 0 unseen"]
  expect lines(layout.profile([0.001, 0.0, 0.00000025, 0.0009995, 0.999]))
    == ["heat: 0.999 missing, 1 gas (kw: 0.9995 missing, nothing), 0 unseen"]
  expect lines(layout.profile([0.0000005, 0.0009995, 0.00000025, 0.0, 0.999]))
    == ["heat: 0.999 missing, 0.0005 gas (nothing), 0.9995 unseen"]
}

test "a profile refuses the wrong length, and a NaN or an infinity even where it reads nothing" {
  layout = home_layout()
  expect layout.profile(noisy_home[..13]) fails Error {
    reason: :wrong_length(14, 13),
    path: [],
    ..,
  }

  bad = each(F64.nan(), F64.infinity(), -F64.infinity())
  vector = noisy_with([("heat.gas.kw", bad), ("heat=gas", each(0.1, 0.0))])
  expect layout.profile(vector) fails Error { reason: :not_finite, path: ["heat", "gas", "kw"], .. }
}

test "a profile refuses a mean that's too large, but only if it would give it" {
  layout = home_layout()
  huge = each(1e308, -1e308)
  expect layout.profile(noisy_with([("area", huge)])) fails Error {
    reason: :too_large,
    path: ["area"],
    ..,
  }

  expect layout.profile(noisy_with([("heat.gas.kw", huge)])) fails Error {
    reason: :too_large,
    path: ["heat", "gas", "kw"],
    ..,
  }

  expect layout.profile(noisy_with([("area", huge), ("area:missing", 1.0)])) succeeds
  expect layout.profile(noisy_with([("heat.gas.kw", huge), ("heat=gas", 0.0)])) succeeds
}

test "a profile refuses a count of unseen members that's too large, and holds the others" {
  layout =
    Layout.learn([Field.set("tags", min_count: 2).optional()], [Record.new().set("tags", ["a"])])
  expect lines(layout.profile([1e308, -1e308, 0.5])) == ["tags: 0.5 missing, 1 of a, 0 unseen"]
  expect layout.profile([0.0, 1e307, 0.5]).fields["tags"].present is :set(set)
    and set.unseen_count == 2e307
  expect layout.profile([0.0, 1e308, 0.5]) fails Error { reason: :too_large, path: ["tags"], .. }
}

// A mean's error grows with its scale, as well as with the numbers that it's the mean of.
fn expect_near(found: F64?, expected: F64?, meaning: Meaning, size: F64) {
  expect (found is none) == (expected is none)
  (some(actual), some(wanted)) = (found, expected) else return
  reach = if meaning is :scaled(scale) { scale.center.abs() + scale.spread } else { 1.0 }
  expect actual.is_near(wanted, 1e-12 * (reach + size))
}

test "the profile of an average gives the shares and means of just the records that have a field" (
  seed: u64,
) {
  var rng = random.new(seed)
  fields = draw_fields(edit rng, 3)
  layout = draw_layout(edit rng, fields)
  records = List.filled_by(1 + rng.below(30), _ => draw_record(edit rng, fields, true))
  found = readings(layout, average(records.map(record => layout.encode(record))))
  for at, column in layout.columns() {
    counted = records.filter(record => counts_toward(record, column))
    numbers = counted.map(record => match (column.meaning, value_at(record, column.path)) {
      (:scaled(scale), some(:number(number))) => clip(scale, number)
      else => layout.encode(record)[at]
    })

    mean: F64? = if numbers.is_empty() { none } else { numbers.sum() / F64(numbers.size) }
    expect_near(found[at], mean, column.meaning, numbers.sum(number => number.abs()))
  }
}

test "a 32-bit average has something to read in just the fields that some record has" (seed: u64) {
  var rng = random.new(seed)
  fields = draw_fields(edit rng, 3)
  layout = draw_layout(edit rng, fields)
  for _ in 0..10 {
    // Each record stands for up to 100,000 alike, so that some are rare, but above the cutoff.
    records = List.filled_by(1 + rng.below(6), _ => draw_record(edit rng, fields, true))
    copies =
      records.map(record => (layout.encode(record), F64(1 + rng.below(10.pow(rng.below(6))))))
    total = copies.sum(((_, count)) => count)
    center = narrowed(List.filled_by(layout.width(), at => {
      copies.sum(((vector, count)) => vector[at] * count) / total
    }))

    // A number that 32 bits can't hold is stored as the largest that they can.
    most = F64(F32.max_value())
    found = readings(layout, center.map(cell => cell.clamp(-most, most)))
    for at, column in layout.columns() {
      expect (found[at] is not none) == records.any(record => counts_toward(record, column))
    }
  }
}

test "any vector's profile follows a plain reading of the rules" (seed: u64) {
  var rng = random.new(seed)
  layout = draw_layout(edit rng, draw_fields(edit rng, 2))
  plain = PlainProfile { columns: layout.columns(), vector: draw_vector(edit rng, layout.width()) }
  for at, found in readings(layout, plain.vector) {
    expected = plain.reading(at)
    expect_near(found, expected, plain.columns[at].meaning, (expected else 0.0).abs())
  }
}
