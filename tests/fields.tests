import vectorize { Case, Error, Field, Layout, Reason, Record }

fn fields() -> List<Field> { [Field.category("tree"), Field.category("soil").optional()] }

fn oak() -> Record { Record.new().category("tree", "oak") }

test "columns follow the order of the description, and not of the record" {
  record = Record.new().category("soil", "clay").category("tree", "oak")
  layout = Layout.learn(fields(), [record])
  expect layout.names() == ["tree=oak", "tree:unseen", "soil=clay", "soil:unseen", "soil:missing"]
  expect layout.encode(record) == [1.0, 0.0, 1.0, 0.0, 0.0]
}

test "setting a field to none takes it out of the record" {
  expect oak().category("soil", "clay").category("soil", none) == oak()
}

test "with no training records, every category is unseen" {
  expect Layout.learn(fields(), []).encode(oak()) == [1.0, 0.0, 1.0]
}

test "a layout with no fields has no columns, and takes the empty record and vector" {
  layout = Layout.learn([], [])
  expect layout.columns() == [] and layout.encode(Record.new()) == []
  expect layout.decode([]).values.is_empty() and layout.profile([]).fields.is_empty()
  expect layout.snap([]) == []
}

test "a layout with no fields refuses any other record or vector" {
  layout = Layout.learn([], [])
  stray = Error { reason: :unknown_field, path: ["x"] }
  expect layout.encode(Record.new().flag("x", true)) fails stray
  expect "{stray}" == "x isn't one of the described fields"

  too_long = Error { reason: :wrong_length(0, 1) }
  expect layout.decode([0.0]) fails too_long
  expect layout.profile([0.0]) fails too_long
  expect layout.snap([0.0]) fails too_long
  expect "{too_long}" == "the vector has a length of 1, and the layout's is 0"
}

test "a field can't be described twice" {
  expect Layout.learn(fields() + [Field.category("tree")], []) fails Error {
    reason: :duplicate_name,
    path: ["tree"],
    record: none,
  }
}

test "a required field can't be missing" {
  expect Layout.learn(fields(), [oak(), Record.new()]) fails Error {
    reason: :missing,
    path: ["tree"],
    record: 1,
  }

  expect Layout.learn(fields(), [oak()]).encode(Record.new()) fails Error {
    reason: :missing,
    path: ["tree"],
    record: none,
  }
}

test "a misspelled field doesn't pass for a missing one" {
  misspelled = oak().category("siol", "clay")
  expect Layout.learn(fields(), [oak(), misspelled]) fails Error {
    reason: :unknown_field,
    path: ["siol"],
    record: 1,
  }

  expect Layout.learn(fields(), [oak()]).encode(misspelled) fails Error {
    reason: :unknown_field,
    path: ["siol"],
    record: none,
  }
}

test "an error says where and why" {
  error = Error { reason: :missing, path: ["tree"], record: 1 }
  expect "{error}" == "training record 1: tree is missing, and isn't optional"
}

test "each reason has its own words" {
  (reason, words) = each(
    (Reason.duplicate_name, "is described twice"),
    (Reason.unknown_field, "isn't one of the described fields"),
    (Reason.unknown_case, "isn't one of the described cases"),
    (Reason.wrong_kind, "has another kind of value than was described"),
    (Reason.too_many_places, "has more decimal places than were described"),
    (Reason.too_large, "is too large to scale"),
    (Reason.malformed, "has columns that no value encodes as"),
  )

  expect "{Error { reason, path: ["tree"] }}" == "tree {words}"
}

test "a vector of another length is refused" {
  size = each(0, 2, 4)
  expect Layout.learn(fields(), []).decode(List.filled(size, 0.0)) fails Error {
    reason: :wrong_length(3, size),
    path: [],
    ..,
  }
}

test "of several cells that aren't finite, the first is named" {
  layout = Layout.learn([Field.flag("a"), Field.flag("b"), Field.flag("c")], [])
  vector = [0.5, F64.infinity(), F64.nan()]
  error = Error { reason: :not_finite, path: ["b"] }
  expect layout.profile(vector) fails error
  expect layout.snap(vector) fails error
  expect "{error}" == "b isn't a finite number"
}

test "a value of the wrong kind is refused" {
  wrong = Record.new().flag("tree", true)
  expect Layout.learn(fields(), [oak(), oak(), wrong]) fails Error {
    reason: :wrong_kind,
    path: ["tree"],
    record: 2,
  }

  expect Layout.learn(fields(), [oak()]).encode(wrong) fails Error {
    reason: :wrong_kind,
    path: ["tree"],
    record: none,
  }
}

test "each kind of field refuses every other kind of value" {
  (field, accepted) = each(
    (Field.flag("x"), 0),
    (Field.number("x"), 1),
    (Field.binned("x", 2), 1),
    (Field.category("x"), 2),
    (Field.set("x"), 3),
    (Field.variant("x", [Case { name: "a" }]), 4),
  )

  blank = Record.new()
  records = [
    blank.flag("x", true),
    blank.number("x", 1.0),
    blank.category("x", "a"),
    blank.set("x", ["a"]),
    blank.variant("x", "a"),
  ]

  layout = Layout.learn([field], [records[accepted]])
  for index, record in records {
    if index == accepted { continue }
    expect layout.encode(record) fails Error { reason: :wrong_kind, path: ["x"], record: none }
    expect Layout.learn([field], [records[accepted], record]) fails Error {
      reason: :wrong_kind,
      path: ["x"],
      record: 1,
    }
  }
}

test "an error names a nested field as its column does, or else the whole vector" {
  expect "{Error { reason: :not_finite, path: ["heat", "gas fire", "kw"] }}"
    == `heat."gas fire".kw isn't a finite number`
  expect "{Error { reason: :wrong_length(3, 2) }}"
    == "the vector has a length of 2, and the layout's is 3"
}
