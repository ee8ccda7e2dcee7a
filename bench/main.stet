// Times learning, encoding, decoding, profiling and snapping. Its argument is the number of
// records.
import json
import random { Rng }
import vectorize { Case, Field, Layout, Record }

fn describe_fields() -> List<Field> {
  [
    Field.number("price", places: 2),
    Field.binned("age", bins: 10).optional(),
    Field.category("town", min_count: 20),
    Field.set("tags"),
    Field.variant("pay", [
      Case { name: "card", fields: [Field.flag("credit")] },
      Case { name: "cash" },
    ]),
  ]
}

// Half of the towns are one of a hundred, and the rest make a very large pool.
fn draw_record(edit rng: Rng) -> Record {
  town = rng.below(if rng.below(2) == 0 { 100 } else { 1_000_000_000 })
  Record.new()
    .number("price", F64(rng.below(1_000_000)) / 100.0)
    .number("age", if rng.below(10) == 0 { none } else { rng.float() * 90.0 })
    .category("town", "town {town}")
    .set("tags", List.filled_by(3, _ => "tag {rng.below(30)}"))
    .variant("pay", "card", Record.new().flag("credit", rng.below(2) == 0))
}

fn main() -> u8 {
  count = Env.args().first()?.to_int() else 0
  if count < 1 {
    Log.line("give the number of records")
    return 2
  }

  var rng = random.new(1)
  records = List.filled_by(count, _ => draw_record(edit rng))

  var start = Clock.monotonic()
  layout = Layout.learn(describe_fields(), records)
  Console.print("learned {layout.width()} columns in {Clock.monotonic() - start}")

  start = Clock.monotonic()
  vectors = records.map(record => layout.encode(record))
  Console.print("encoded in {Clock.monotonic() - start}")

  start = Clock.monotonic()
  for index, vector in vectors {
    if layout.decode(vector).values["price"] != :exact(records[index].values["price"]) {
      panic("a price didn't come back")
    }
  }

  Console.print("decoded in {Clock.monotonic() - start}")

  start = Clock.monotonic()
  for vector in vectors {
    if layout.profile(vector).fields["price"].present is not :mean(_) {
      panic("a price had no mean")
    }
  }

  Console.print("profiled in {Clock.monotonic() - start}")

  start = Clock.monotonic()
  for vector in vectors {
    if layout.snap(vector) != vector { panic("a vector didn't snap to itself") }
  }

  Console.print("snapped in {Clock.monotonic() - start}")

  start = Clock.monotonic()
  if json.decode<Layout>(json.encode_deep(layout)) != layout {
    panic("the layout didn't come back")
  }

  Console.print("saved and loaded in {Clock.monotonic() - start}")
  0
}
