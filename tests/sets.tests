import vectorize { Error, Field, Layout, PartialSet, Record }
import ./helpers/one_field { round_trip }

fn tags(members: [Text]?) -> Record { Record.new().set("tags", members) }

// "new" is common, and "old" and "odd" are rare.
fn layout() -> Layout {
  training = [tags(["new", "old", "old"]), tags(["odd", "new"]), tags(none)]
  Layout.learn([Field.set("tags", min_count: 2).optional()], training)
}

test "a member counts once for each record that has it" {
  expect layout().names()
    == ["tags has new", "tags:rare_count", "tags:unseen_count", "tags:missing"]
}

test "rare and unseen members are counted apart" {
  expect layout().encode(tags(["x", "odd", "new", "y", "old", "z"])) == [1.0, 2.0, 3.0, 0.0]
}

test "an empty set, a missing one and one of unseen members are three vectors" {
  expect layout().encode(tags([])) == [0.0, 0.0, 0.0, 0.0]
  expect layout().encode(tags(none)) == [0.0, 0.0, 0.0, 1.0]
  expect layout().encode(tags(["x"])) == [0.0, 0.0, 1.0, 0.0]
}

test "a set with none of the pool, or all of it, decodes exactly" {
  members = each(List<Text>(), ["new"], ["old", "odd"], ["odd", "new", "old"])
  expect round_trip(layout(), :set(Set.of(members))) == :exact(:set(Set.of(members)))
}

test "a set with part of the pool lists the candidates" {
  expect round_trip(layout(), :set(Set.of(["new", "old"]))) == :partial_set(PartialSet {
    known: Set.of(["new"]),
    rare_count: 1,
    candidates: Frozen.of(Set.of(["odd", "old"])),
    unseen_count: 0,
  })
}

test "a set with unseen members says how many" {
  expect round_trip(layout(), :set(Set.of(["odd", "old", "x", "y"]))) == :partial_set(PartialSet {
    known: Set.of(["odd", "old"]),
    rare_count: 0,
    candidates: Frozen.of(Set<Text>()),
    unseen_count: 2,
  })
}

test "a count that no set has is refused" {
  vector = each(
    [2.0, 0.0, 0.0, 0.0],
    [0.0, 3.0, 0.0, 0.0],
    [0.0, 0.5, 0.0, 0.0],
    [0.0, 0.0, -1.0, 0.0],
    [0.0, 0.0, 1e300, 0.0],
    [0.0, 0.0, F64.nan(), 0.0],
  )

  expect layout().decode(vector) fails Error { reason: :malformed, path: ["tags"], .. }
}
