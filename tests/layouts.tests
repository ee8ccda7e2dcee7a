// Whole layouts: examples, and then drawn ones, whose columns, vectors and decoded records are
// checked against the models.
import json
import random
import vectorize { Layout, Record }
import ./helpers/draws { draw_fields, draw_training }
import ./helpers/trees { oak, tree_fields }
import ./models/encoding { draw_world }
import ./models/learning { Expected, expected_columns }

test "columns follow the order of the description, and not of the record" {
  record = Record.new().category("soil", "clay").category("tree", "oak")
  layout = Layout.learn(tree_fields(), [record])
  expect layout.names() == ["tree=oak", "tree:unseen", "soil=clay", "soil:unseen", "soil:missing"]
  expect layout.encode(record) == [1.0, 0.0, 1.0, 0.0, 0.0]
}

test "setting a field to none takes it out of the record" {
  expect oak().category("soil", "clay").category("soil", none) == oak()
}

test "with no training records, every category is unseen" {
  expect Layout.learn(tree_fields(), []).encode(oak()) == [1.0, 0.0, 1.0]
}

test "a layout with no fields has no columns, and takes the empty record and vector" {
  layout = Layout.learn([], [])
  expect layout.columns() == [] and layout.encode(Record.new()) == []
  expect layout.decode([]).values.is_empty() and layout.profile([]).fields.is_empty()
  expect layout.snap([]) == []
}

test "the columns, scales, bins and pools are those that the training records call for" (
  seed: u64,
) {
  var rng = random.new(seed)
  fields = draw_fields(edit rng, 2)
  training = draw_training(edit rng, fields, most: 59)
  learned = Layout.learn(fields, training).columns()
  expected = expected_columns(fields, training, [])
  expect learned.size == expected.size
  for position, column in learned {
    Expected { column: plain, slack } = expected[position]
    if column.meaning is :scaled(scale) and plain.meaning is :scaled(plain_one) {
      expect column.path == plain.path and scale.range == plain_one.range
      expect (scale.center - plain_one.center).abs() <= slack
      expect (scale.spread - plain_one.spread).abs() <= slack
    } else {
      expect column == plain
    }
  }
}

test "the order of the training records makes no difference" (seed: u64) {
  var rng = random.new(seed)
  world = draw_world(edit rng)
  var shuffled = copy world.training
  rng.shuffle(edit shuffled)
  expect json.encode_deep(Layout.learn(world.fields, shuffled)) == json.encode_deep(world.layout)
}

test "each position holds what its column says, under a name of its own" (seed: u64) {
  var rng = random.new(seed)
  world = draw_world(edit rng)
  columns = world.layout.columns()
  expect Set.of(world.layout.names()).size == world.layout.width()
  for record in world.training + world.later {
    vector = world.layout.encode(record)
    expect vector.size == world.layout.width() and vector.size == columns.size
    for position, column in columns { expect vector[position] == world.cell(column, record) }
  }
}

test "decoding tells the truth about every field" (seed: u64) {
  var rng = random.new(seed)
  world = draw_world(edit rng)
  for record in world.training + world.later {
    decoded = world.layout.decode(world.layout.encode(record))
    expect decoded.values.keys() == world.fields.map(field => field.name)
    world.check_record([], decoded, record)
    if decoded.exact() is some(exact) { expect exact == record }
  }
}
