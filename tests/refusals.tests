// What any layout refuses, and in what words: examples, and then drawn inputs that are spoiled.
// What has nothing wrong has to be accepted. A refusal that only one kind of field or one call has
// is tested in that one's file.
import random
import vectorize { Case, Error, Field, Layout, Reason, Record }
import ./helpers/draws { draw_fields, draw_record, draw_training }
import ./helpers/heating { gas }
import ./helpers/spoiling { repeat_a_name, spoil }
import ./helpers/trees { oak, tree_fields }
import ./models/refusals { blamed, faults, is_well_formed, overflows }

test "a field can't be described twice" {
  expect Layout.learn(tree_fields() + [Field.category("tree")], []) fails Error {
    reason: :duplicate_name,
    path: ["tree"],
    record: none,
  }
}

test "a required field can't be missing" {
  expect Layout.learn(tree_fields(), [oak(), Record.new()]) fails Error {
    reason: :missing,
    path: ["tree"],
    record: 1,
  }

  expect Layout.learn(tree_fields(), [oak()]).encode(Record.new()) fails Error {
    reason: :missing,
    path: ["tree"],
    record: none,
  }
}

test "a misspelled field doesn't pass for a missing one" {
  misspelled = oak().category("siol", "clay")
  expect Layout.learn(tree_fields(), [oak(), misspelled]) fails Error {
    reason: :unknown_field,
    path: ["siol"],
    record: 1,
  }

  expect Layout.learn(tree_fields(), [oak()]).encode(misspelled) fails Error {
    reason: :unknown_field,
    path: ["siol"],
    record: none,
  }
}

test "a value of the wrong kind is refused" {
  wrong = Record.new().flag("tree", true)
  expect Layout.learn(tree_fields(), [oak(), oak(), wrong]) fails Error {
    reason: :wrong_kind,
    path: ["tree"],
    record: 2,
  }

  expect Layout.learn(tree_fields(), [oak()]).encode(wrong) fails Error {
    reason: :wrong_kind,
    path: ["tree"],
    record: none,
  }
}

test "each kind of field refuses every other kind of value" {
  (field, accepted) = each(
    (Field.flag("x"), 0),
    (Field.number("x"), 1),
    (Field.binned("x", 2), 1),
    (Field.category("x"), 2),
    (Field.set("x"), 3),
    (Field.variant("x", [Case { name: "a" }]), 4),
  )

  blank = Record.new()
  records = [
    blank.flag("x", true),
    blank.number("x", 1.0),
    blank.category("x", "a"),
    blank.set("x", ["a"]),
    blank.variant("x", "a"),
  ]

  layout = Layout.learn([field], [records[accepted]])
  for index, record in records {
    if index == accepted { continue }
    expect layout.encode(record) fails Error { reason: :wrong_kind, path: ["x"], record: none }
    expect Layout.learn([field], [records[accepted], record]) fails Error {
      reason: :wrong_kind,
      path: ["x"],
      record: 1,
    }
  }
}

test "a vector of another length is refused" {
  size = each(0, 2, 4)
  expect Layout.learn(tree_fields(), []).decode(List.filled(size, 0.0)) fails Error {
    reason: :wrong_length(3, size),
    path: [],
    ..,
  }
}

test "of several cells that aren't finite, the first is named" {
  layout = Layout.learn([Field.flag("a"), Field.flag("b"), Field.flag("c")], [])
  vector = [0.5, F64.infinity(), F64.nan()]
  error = Error { reason: :not_finite, path: ["b"] }
  expect layout.profile(vector) fails error
  expect layout.snap(vector) fails error
  expect "{error}" == "b isn't a finite number"
}

test "a layout with no fields refuses any other record or vector" {
  layout = Layout.learn([], [])
  stray = Error { reason: :unknown_field, path: ["x"] }
  expect layout.encode(Record.new().flag("x", true)) fails stray
  expect "{stray}" == "x isn't one of the described fields"

  too_long = Error { reason: :wrong_length(0, 1) }
  expect layout.decode([0.0]) fails too_long
  expect layout.profile([0.0]) fails too_long
  expect layout.snap([0.0]) fails too_long
  expect "{too_long}" == "the vector has a length of 1, and the layout's is 0"
}

test "an error says where and why" {
  error = Error { reason: :missing, path: ["tree"], record: 1 }
  expect "{error}" == "training record 1: tree is missing, and isn't optional"
}

test "each reason has its own words" {
  (reason, words) = each(
    (Reason.duplicate_name, "is described twice"),
    (Reason.unknown_field, "isn't one of the described fields"),
    (Reason.unknown_case, "isn't one of the described cases"),
    (Reason.wrong_kind, "has another kind of value than was described"),
    (Reason.too_many_places, "has more decimal places than were described"),
    (Reason.too_large, "is too large to scale"),
    (Reason.malformed, "has columns that no value encodes as"),
  )

  expect "{Error { reason, path: ["tree"] }}" == "tree {words}"
}

test "an error names a nested field as its column does, or else the whole vector" {
  expect "{Error { reason: :not_finite, path: ["heat", "gas fire", "kw"] }}"
    == `heat."gas fire".kw isn't a finite number`
  expect "{Error { reason: :wrong_length(3, 2) }}"
    == "the vector has a length of 2, and the layout's is 3"
}

test "training that's too spread out is refused with its field, and no one record is blamed" {
  field = Field.number("kw", each(:standard, :min_max))
  training = [1.7e308, -1.7e308, 1e308].map(kw => gas(kw))
  expect Layout.learn(
    [Field.variant("heat", [Case { name: "gas", fields: [field] }])],
    training,
  ) fails Error { reason: :too_large, path: ["heat", "gas", "kw"], record: none }
}

test "a record is refused exactly when it has a fault, and the error is one of its faults" (
  seed: u64,
) {
  var rng = random.new(seed)
  fields = draw_fields(edit rng, 2)
  training = draw_training(edit rng, fields, most: 7)
  layout = Layout.learn(fields, training)
  for _ in 0..20 {
    var record = draw_record(edit rng, fields, true)
    for _ in 0..=rng.below(2) { spoil(edit rng, edit record) }
    expected = faults(fields, record, []).filter(fault => fault.reason != :unknown_case)
      + overflows(layout, record)
    _ = layout.encode(record) catch e {
      expect expected.has(e)
      continue
    }

    expect expected == []
  }
}

test "training is refused exactly when a record has a fault, and the error says which" (seed: u64) {
  var rng = random.new(seed)
  fields = draw_fields(edit rng, 2)
  for _ in 0..10 {
    var training = draw_training(edit rng, fields, most: 8, least: 1)
    for _ in 0..=rng.below(2) {
      at = rng.below(training.size)
      spoil(edit rng, edit training[at])
    }

    var expected = List<Error>()
    for index, record in training {
      expected.append(faults(fields, record, []).map(fault => Error { ..fault, record: index }))
    }

    layout = Layout.learn(fields, training) catch e {
      expect expected.has(e)
      continue
    }

    expect expected == []
    for record in training { expect layout.encode(record) succeeds }
  }
}

test "a name that's described twice is refused with its path" (seed: u64) {
  var rng = random.new(seed)
  var fields = draw_fields(edit rng, 2)
  if fields.is_empty() { return }
  training = draw_training(edit rng, fields, most: 3)
  path = repeat_a_name(edit rng, edit fields)
  expect Layout.learn(fields, training) fails Error { reason: :duplicate_name, path, record: none }
}

test "a vector with one cell changed is refused exactly when it's malformed, with the field" (
  seed: u64,
) {
  var rng = random.new(seed)
  fields = draw_fields(edit rng, 2)
  training = draw_training(edit rng, fields, most: 8, least: 1)
  layout = Layout.learn(fields, training)
  columns = layout.columns()
  cells = [0.0, 1.0, 1.0, 2.0, -1.0, 0.5, 1e308, -1e308, F64.nan(), F64.infinity()]
  record = draw_record(edit rng, fields, true)
  sound = layout.encode(record)
  for changed, column in columns {
    var vector = copy sound
    vector[changed] = cells[rng.below(cells.size)]
    if vector == sound or is_well_formed(fields, columns, record, vector, changed) {
      expect layout.decode(vector) succeeds
    } else {
      expect layout.decode(vector) fails Error {
        reason: :malformed,
        path: blamed(record, column.path),
        record: none,
      }
    }
  }
}

test "a damaged vector is refused, or else isn't taken for a record with another vector" (
  seed: u64,
) {
  var rng = random.new(seed)
  fields = draw_fields(edit rng, 2)
  training = draw_training(edit rng, fields)
  layout = Layout.learn(fields, training)
  cells = [0.0, 1.0, 2.0, -1.0, 0.5, 1e308, F64.nan(), F64.infinity()]
  for record in training {
    var vector = layout.encode(record)
    if vector.is_empty() { return }
    vector[rng.below(vector.size)] = cells[rng.below(cells.size)]
    decoded = layout.decode(vector) catch Error { reason: :malformed, .. } { continue }
    if decoded.exact() is some(exact) { expect layout.encode(exact) == vector }
  }
}
