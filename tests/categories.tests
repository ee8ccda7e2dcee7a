import vectorize { Error, Field, Layout, Record }
import ./helpers/one_field { round_trip }

fn tree(name: Str?) -> Record { Record.new().category("tree", name) }

fn learn(field: Field, names: [Str]) -> Layout {
  Layout.learn([field], names.map(name => tree(name)))
}

fn wood() -> Layout {
  field = Field.category("tree", min_count: 2).optional()
  learn(field, ["oak", "elm", "oak", "ash", "yew", "ash"])
}

test "common, rare, unseen and missing categories each have their column" {
  expect wood().names() == ["tree=ash", "tree=oak", "tree:rare", "tree:unseen", "tree:missing"]
  expect wood().width() == 5
  expect wood().encode(tree("oak")) == [0.0, 1.0, 0.0, 0.0, 0.0]
  expect wood().encode(tree(each("elm", "yew"))) == [0.0, 0.0, 1.0, 0.0, 0.0]
  expect wood().encode(tree(each("fir", ""))) == [0.0, 0.0, 0.0, 1.0, 0.0]
  expect wood().encode(tree(none)) == [0.0, 0.0, 0.0, 0.0, 1.0]
}

test "the pool's column lists its names" {
  expect wood().columns()[2].meaning == :rare(Frozen.of(Set.of(["elm", "yew"])))
}

test "a required field with no rare names has no column for either" {
  expect learn(Field.category("tree"), ["oak", "elm"]).names()
    == ["tree=elm", "tree=oak", "tree:unseen"]
}

test "an unseen category stays unseen, however often it's encoded" {
  layout = wood()
  for _ in 0..3 {
    expect layout.encode(tree("fir")) == [0.0, 0.0, 0.0, 1.0, 0.0]
  }

  expect layout == wood()
}

test "a category can't pass for another column by its name" {
  expect learn(Field.category("tree"), ["", "unseen", ":unseen", `a"b`]).names()
    == [`tree=""`, `tree=":unseen"`, `tree="a\"b"`, "tree=unseen", "tree:unseen"]
}

test "a category decodes as itself, as the pool's names, or as unseen" {
  expect round_trip(wood(), :category("oak")) == :exact(:category("oak"))
  expect round_trip(wood(), :category("yew")) == :one_of(Frozen.of(Set.of(["elm", "yew"])))
  expect round_trip(wood(), :category("fir")) == :unseen
  expect round_trip(wood(), none) == :missing
}

test "a pool of one name loses nothing" {
  layout = learn(Field.category("tree", min_count: 2), ["oak", "oak", "elm"])
  expect round_trip(layout, :category("elm")) == :exact(:category("elm"))
}

test "the whole record comes back only if nothing was lost" {
  kept = tree(each(some("oak"), none))
  expect wood().decode(wood().encode(kept)).exact() == kept
  expect wood().decode(wood().encode(tree(each("elm", "fir")))).exact() is none
}

test "a vector that no category encodes as is refused" {
  vector = each(
    [0.0, 0.0, 0.0, 0.0, 0.0],
    [1.0, 1.0, 0.0, 0.0, 0.0],
    [0.5, 0.5, 0.0, 0.0, 0.0],
    [F64.nan(), 1.0, 0.0, 0.0, 0.0],
    [1.0, 0.0, 0.0, 0.0, 1.0],
    [1.0, 0.0, 0.0, 0.0, 0.5],
  )

  expect wood().decode(vector) fails Error { reason: :malformed, path: ["tree"], .. }
}
