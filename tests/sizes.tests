// These are so large that work which grows with the square of a size runs out of a test's steps.
import json
import vectorize { Case, Error, Field, Layout, Reason, Record, Value }

const many = 200_000

fn names() -> List<Text> { List.filled_by(many, index => "gene{index}") }

test "a stray field at the end of a very wide record is refused promptly" {
  var record = Record.new()
  for name in names() { record = record.flag(name, true) }
  layout = Layout.learn(names().map(name => Field.flag(name)), [record])
  expect layout.encode(record.flag("label", true)) fails Error {
    reason: :unknown_field,
    path: ["label"],
    ..,
  }
}

data Large { fields: List<Field>, training: List<Record> }

// Each of these is large in one way. They all have a required flag called "last", at the end.
type Shape = fields | cases | categories | members | pool | bins

fn large(shape: Shape) -> Large {
  blank = Record.new()
  (fields, training): (List<Field>, List<Record>) = match shape {
    :fields => (
      names().map(name => Field.number(name)),
      [Record { values: Map.of(names(), name => (name, Value.number(1.0))) }],
    )
    :cases => (
      [Field.variant("x", names().map(name => Case { name }))],
      names().map(name => blank.variant("x", name)),
    )
    :categories => ([Field.category("x")], names().map(name => blank.category("x", name)))
    :members => ([Field.set("x")], [blank.set("x", names())])
    :pool => ([Field.set("x", min_count: 2)], [blank.set("x", names())])
    :bins =>
      ([Field.binned("x", many / 2)], List.filled_by(many, index => blank.number("x", F64(index))))
  }

  Large {
    fields: fields + [Field.flag("last")],
    training: training.map(record => record.flag("last", true)),
  }
}

test "a large layout is learned, named, saved and used promptly" {
  Large { fields, training } = large(each(Shape.all))
  layout = Layout.learn(fields, training)
  expect layout.names().last() == "last"
  expect json.decode<Layout>(json.encode_deep(layout)) == layout
  expect layout.decode(layout.encode(training[training.size - 1])).values["last"]
    == :exact(:flag(true))
}

test "a fault that comes last in a large input is refused promptly" {
  Large { fields, training } = large(each(Shape.all))
  expect Layout.learn(fields + [Field.flag("last")], training) fails Error {
    reason: :duplicate_name,
    ..,
  }

  layout = Layout.learn(fields, training)
  sound = training[training.size - 1]
  for (reason, spoiled) in [
    (Reason.unknown_field, sound.flag("stray", true)),
    (Reason.missing, sound.flag("last", none)),
    (Reason.wrong_kind, sound.number("last", 1.0)),
  ] {
    expect layout.encode(spoiled) fails Error { reason, .. }
    expect Layout.learn(fields, training + [spoiled]) fails Error { reason, .. }
  }

  var vector = layout.encode(sound)
  vector[vector.size - 1] = 0.5
  expect layout.decode(vector) fails Error { reason: :malformed, .. }
}
