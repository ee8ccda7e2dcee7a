// These are so large that work which grows with the square of a size runs out of a test's steps.
import json
import vectorize { Case, CaseSummary, Error, Field, Layout, Reason, Record, Value }

const many = 200_000

fn names() -> List<Text> { List.filled_by(many, index => "gene{index}") }

test "a stray field at the end of a very wide record is refused promptly" {
  var record = Record.new()
  for name in names() { record = record.flag(name, true) }
  layout = Layout.learn(names().map(name => Field.flag(name)), [record])
  expect layout.encode(record.flag("label", true)) fails Error {
    reason: :unknown_field,
    path: ["label"],
    ..,
  }
}

data Large { fields: List<Field>, training: List<Record> }

// Each of these is large in one way. They all have a required flag called "last", at the end.
type Shape = fields | cases | categories | members | pool | bins

fn large(shape: Shape) -> Large {
  blank = Record.new()
  (fields, training): (List<Field>, List<Record>) = match shape {
    :fields => (
      names().map(name => Field.number(name)),
      [Record { values: Map.of(names(), name => (name, Value.number(1.0))) }],
    )
    :cases => (
      [Field.variant("x", names().map(name => Case { name }))],
      names().map(name => blank.variant("x", name)),
    )
    :categories => ([Field.category("x")], names().map(name => blank.category("x", name)))
    :members => ([Field.set("x")], [blank.set("x", names())])
    :pool => ([Field.set("x", min_count: 2)], [blank.set("x", names())])
    :bins =>
      ([Field.binned("x", many / 2)], List.filled_by(many, index => blank.number("x", F64(index))))
  }

  Large {
    fields: fields + [Field.flag("last")],
    training: training.map(record => record.flag("last", true)),
  }
}

test "a large layout is learned, named, saved and used promptly" {
  Large { fields, training } = large(each(Shape.all))
  layout = Layout.learn(fields, training)
  expect layout.names().last() == "last"
  expect json.decode<Layout>(json.encode_deep(layout)) == layout
  expect layout.decode(layout.encode(training[training.size - 1])).values["last"]
    == :exact(:flag(true))
}

test "a fault that comes last in a large input is refused promptly" {
  Large { fields, training } = large(each(Shape.all))
  expect Layout.learn(fields + [Field.flag("last")], training) fails Error {
    reason: :duplicate_name,
    ..,
  }

  layout = Layout.learn(fields, training)
  sound = training[training.size - 1]
  for (reason, spoiled) in [
    (Reason.unknown_field, sound.flag("stray", true)),
    (Reason.missing, sound.flag("last", none)),
    (Reason.wrong_kind, sound.number("last", 1.0)),
  ] {
    expect layout.encode(spoiled) fails Error { reason, .. }
    expect Layout.learn(fields, training + [spoiled]) fails Error { reason, .. }
  }

  var vector = layout.encode(sound)
  vector[vector.size - 1] = 0.5
  expect layout.decode(vector) fails Error { reason: :malformed, .. }
}

test "a model's vector for a large layout is read, or refused, promptly" {
  Large { fields, training } = large(each(Shape.all))
  layout = Layout.learn(fields, training)
  var vector = List.filled_by(layout.width(), at => 0.3 + F64(at % 7) / 10.0)
  vector[vector.size - 1] = 0.75
  expect layout.profile(vector).fields["last"].present == :flag(0.75)
  expect layout.decode(layout.snap(vector)).values["last"] == :exact(:flag(true))

  vector[vector.size - 1] = F64.nan()
  expect layout.profile(vector) fails Error { reason: :not_finite, path: ["last"], .. }
  expect layout.snap(vector) fails Error { reason: :not_finite, path: ["last"], .. }
}

test "a case that wins is snapped, though it has too many rivals for the profile to read it" {
  first = Case { name: "first", fields: [Field.flag("on")] }
  rivals = List.filled_by(1_000_000, index => Case { name: "{index}" })
  layout = Layout.learn([Field.variant("x", [first] + rivals)], [])
  vector = List.filled(layout.width(), 1.0)
  expect layout.profile(vector).fields["x"].present is :variant(variant)
    and variant.cases["first"].profile is none
  expect layout.decode(layout.snap(vector)).exact()
    == Record.new().variant("x", "first", Record.new().flag("on", true))
}

test "a field is snapped under so many cases that the product of their shares is below any float" {
  levels = 700
  var field = Field.number("x", :unscaled)
  for _ in 0..levels {
    cases: List<Case> = [
      Case { name: "a", fields: [field] },
      Case { name: "b" },
      Case { name: "c" },
    ]
    field = Field { name: "x", kind: :variant(cases) }
  }

  // Each level's three cases and its unseen one have a quarter each.
  layout = Layout.learn([field], [])
  vector = List.filled(4 * levels, 1.0) + [1.0.ldexp(-1000)]
  mean = 1.0.ldexp(2 * levels - 1000)
  expect layout.snap(vector).last() == mean

  // A profile stops at the tenth level, whose cases each have fewer than one record in a million.
  var profile = layout.profile(vector)
  for _ in 0..9 {
    :variant(variant) = profile.fields["x"].present else panic("not a variant")
    profile = variant.cases["a"].profile else panic("nothing to read")
  }

  expect profile.fields["x"].present is :variant(variant)
    and variant.cases["a"] == CaseSummary { share: 0.25, profile: none }
}
