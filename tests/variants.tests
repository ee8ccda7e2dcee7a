import vectorize { Case, Error, Field, Layout, Record }
import ./helpers/heating { gas, heat }

fn heating() -> Field {
  Field.variant("heat", [
    Case { name: "gas", fields: [Field.number("kw", :min_max, places: 0).optional()] },
    Case { name: "stove", fields: [Field.category("fuel")] },
    Case { name: "sun" },
  ])
}

fn stove(fuel: Str) -> Record { heat("stove", Record.new().category("fuel", fuel)) }

fn layout() -> Layout {
  Layout.learn([heating().optional()], [gas(10.0), stove("wood"), gas(30.0), heat(none)])
}

test "each described case has a column, even one that training never saw" {
  expect layout().names() == [
    "heat=gas",
    "heat=stove",
    "heat=sun",
    "heat:unseen",
    "heat.gas.kw",
    "heat.gas.kw:missing",
    "heat.stove.fuel=wood",
    "heat.stove.fuel:unseen",
    "heat:missing",
  ]
}

test "only the fields of a value's own case are filled in" {
  expect layout().encode(gas(20.0)) == [1.0, 0.0, 0.0, 0.0, 0.5, 0.0, 0.0, 0.0, 0.0]
  expect layout().encode(gas(none)) == [1.0, 0.0, 0.0, 0.0, 0.0, 1.0, 0.0, 0.0, 0.0]
  expect layout().encode(stove("coal")) == [0.0, 1.0, 0.0, 0.0, 0.0, 0.0, 0.0, 1.0, 0.0]
  expect layout().encode(heat("sun")) == [0.0, 0.0, 1.0, 0.0, 0.0, 0.0, 0.0, 0.0, 0.0]
  expect layout().encode(heat(none)) == [0.0, 0.0, 0.0, 0.0, 0.0, 0.0, 0.0, 0.0, 1.0]
}

test "a case that wasn't described is unseen in a later record" {
  vector = layout().encode(heat("pump", Record.new().flag("is_new", true)))
  expect vector == [0.0, 0.0, 0.0, 1.0, 0.0, 0.0, 0.0, 0.0, 0.0]
  expect layout().decode(vector).values["heat"] == :unseen
}

test "a case that wasn't described is refused in training" {
  expect Layout.learn([heating()], [gas(1.0), heat("pump")]) fails Error {
    reason: :unknown_case,
    path: ["heat", "pump"],
    record: 1,
  }
}

test "a variant decodes exactly if its fields do" {
  record = each(gas(17.0), gas(none), stove("wood"), heat("sun"), heat(none))
  expect layout().decode(layout().encode(record)).exact() == record
}

test "a variant keeps its case when a field is lost" {
  decoded = layout().decode(layout().encode(stove("coal")))
  expect decoded.values["heat"] is :case("stove", fields) and fields.values["fuel"] == :unseen
  expect decoded.exact() is none
}

test "a variant can be inside another" {
  record = Record.new().variant("home", "flat", gas(3.0))
  nested =
    Layout.learn([Field.variant("home", [Case { name: "flat", fields: [heating()] }])], [record])
  expect nested.names().has("home.flat.heat.gas.kw")
  expect nested.decode(nested.encode(record)).exact() == record
}

test "an error inside a case has the whole path" {
  expect Layout.learn([heating()], [stove("wood"), heat("sun"), gas(0.5)]) fails Error {
    reason: :too_many_places,
    path: ["heat", "gas", "kw"],
    record: 2,
  }

  expect layout().encode(heat("stove")) fails Error {
    reason: :missing,
    path: ["heat", "stove", "fuel"],
    ..,
  }

  expect layout().decode([0.0, 1.0, 0.0, 0.0, 0.0, 0.0, 1.0, 1.0, 0.0]) fails Error {
    reason: :malformed,
    path: ["heat", "stove", "fuel"],
    ..,
  }
}

test "a vector that fills in another case's fields is refused" {
  expect layout().decode([0.0, 0.0, 1.0, 0.0, 0.5, 0.0, 0.0, 0.0, 0.0]) fails Error {
    reason: :malformed,
    path: ["heat"],
    ..,
  }
}

test "a case can't be described twice" {
  expect Layout.learn(
    [Field.variant("heat", [Case { name: "sun" }, Case { name: "sun" }])],
    [],
  ) fails Error { reason: :duplicate_name, path: ["heat", "sun"], .. }
}
