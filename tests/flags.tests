import vectorize { Error, Field, Layout, Record }

fn lift(is_on: Bool?) -> Record { Record.new().flag("lift", is_on) }

fn layout() -> Layout { Layout.learn([Field.flag("lift").optional()], [lift(true)]) }

test "true, false and missing are three vectors" {
  expect layout().names() == ["lift", "lift:missing"]
  expect layout().encode(lift(true)) == [1.0, 0.0]
  expect layout().encode(lift(false)) == [0.0, 0.0]
  expect layout().encode(lift(none)) == [0.0, 1.0]
}

test "a flag decodes exactly" (is_on: Bool?) {
  expect layout().decode(layout().encode(lift(is_on))).exact() == lift(is_on)
}

test "a flag's column has to be 0 or 1" {
  expect layout().decode([0.5, 0.0]) fails Error { reason: :malformed, path: ["lift"], .. }
}

test "training refuses a flag that's something else" {
  expect Layout.learn([Field.flag("lift")], [Record.new().category("lift", "yes")]) fails Error {
    reason: :wrong_kind,
    path: ["lift"],
    record: 0,
  }
}
