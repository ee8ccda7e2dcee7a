// These are so large that work which grows with the square of a size runs out of a test's steps.
import vectorize { Error, Field, Layout, Record }

const many = 200_000

fn names() -> List<Text> { List.filled_by(many, index => "gene{index}") }

test "a stray field at the end of a very wide record is refused promptly" {
  var record = Record.new()
  for name in names() { record = record.flag(name, true) }
  layout = Layout.learn(names().map(name => Field.flag(name)), [record])
  expect layout.encode(record.flag("label", true)) fails Error {
    reason: :unknown_field,
    path: ["label"],
    ..,
  }
}
