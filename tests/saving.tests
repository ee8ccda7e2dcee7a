// Layouts that are saved and loaded, including those from earlier versions and those edited by
// hand.
import json
import random
import vectorize { Case, Field, Interval, Layout, Record }
import ./helpers/draws { draw_fields, draw_layout, draw_record }
import ./helpers/homes { area_layout }
import ./helpers/one_field { cells, round_trip }

fn record(size: F64, tree: Str) -> Record {
  Record.new()
    .number("size", size)
    .number("age", size)
    .category("tree", tree)
    .set("tags", [tree])
    .variant("heat", "gas", Record.new().flag("on", true))
}

fn layout() -> Layout {
  fields = [
    Field.number("size", :min_max, places: 1).optional(),
    Field.binned("age", 2),
    Field.category("tree"),
    Field.set("tags", min_count: 2),
    Field.variant("heat", [Case { name: "gas", fields: [Field.flag("on")] }, Case { name: "sun" }]),
  ]

  Layout.learn(fields, [record(0.5, "oak"), record(2.0, "elm"), record(3.0, "oak")])
}

// Users keep these in files, so a later version has to go on reading this one.
const saved = `{"group":{"slots":[`
  + `{"name":"size","is_optional":true,`
  + `"codec":{"number":{"scale":{"center":0.5,"spread":2.5},"places":1}}},`
  + `{"name":"age","is_optional":false,"codec":{"binned":{"edges":[0.5,3,3]}}},`
  + `{"name":"tree","is_optional":false,"codec":{"category":{"common":["elm","oak"],"rare":[]}}},`
  + `{"name":"tags","is_optional":false,"codec":{"set":{"common":["oak"],"rare":["elm"]}}},`
  + `{"name":"heat","is_optional":false,"codec":{"variant":[`
  + `{"name":"gas","group":{"slots":[{"name":"on","is_optional":false,"codec":"flag"}],"width":1}},`
  + `{"name":"sun","group":{"slots":[],"width":0}}]}}],"width":17}}`

test "a saved layout loads as the same layout" {
  expect json.encode_deep(layout()) == saved
  loaded = json.decode<Layout>(saved)
  expect loaded == layout()
  expect loaded.names() == layout().names()
  expect loaded.encode(record(1.5, "elm")) == layout().encode(record(1.5, "elm"))
}

test "a saved layout reads a model's vector, and is the same afterward" {
  loaded = json.decode<Layout>(saved)
  own = loaded.encode(record(1.5, "elm"))
  blurred = own.map(cell => cell + 0.01)
  expect loaded.snap(blurred) == own
  expect loaded.profile(blurred) == layout().profile(blurred)
  expect json.encode_deep(loaded) == saved
}

test "a saved layout keeps its scale, even where learning would now take its spread for noise" {
  // An earlier version saved this for 0.3 and 0.1 + 0.2.
  loaded = json.decode<Layout>(
    `{"group":{"slots":[{"name":"ratio","is_optional":false,"codec":{"number":{"scale":`
      + `{"center":0.30000000000000004,"spread":2.7755575615628914e-17}}}}],"width":1}}`
  )

  expect loaded.encode(Record.new().number("ratio", 0.31)) == [360287970189638.0]
}

// Returns why the text is refused, or none if it loads.
fn refusal(text: Str) -> Text? {
  _ = json.decode<Layout>(text) catch e { return "{e}" }
  none
}

test "a saved layout that contradicts itself is refused" {
  (before, after, complaint) = each(
    (`"spread":2.5`, `"spread":0`, "spread above 0"),
    (`"center":0.5`, `"center":"NaN"`, "must be finite"),
    (`[0.5,3,3]`, `[3,0.5,3]`, "rising edges"),
    (`[0.5,3,3]`, `[0.5,0.5,3]`, "rising edges"),
    (`[0.5,3,3]`, `[0.5,3,"Infinity"]`, "finite edges"),
    (`["elm","oak"]`, `["oak","elm"]`, "common names in order"),
    (`"rare":["elm"]`, `"rare":["oak"]`, "common and rare"),
    (`"width":17`, `"width":18`, "as wide as its fields"),
    (`"name":"age"`, `"name":"size"`, "a field twice"),
    (`"name":"sun"`, `"name":"gas"`, "a case twice"),
  )

  expect refusal(saved.replace(before, after)) is some(why) and why.contains(complaint)
}

fn saved_ages(edges: Str, width: Int) -> Text {
  `{"group":{"slots":[{"name":"age","is_optional":false,"codec":{"binned":{"edges":`
    + edges
    + `}}}],"width":`
    + "{width}}}"
}

test "a saved layout with one bin edge is refused" {
  expect refusal(saved_ages("[18]", 3)) is some(why) and why.contains("just one edge")
}

test "edges that were chosen by hand load" {
  (edges, width) = each(("[]", 2), ("[18,18]", 4), ("[0,18,65]", 5))
  expect json.decode<Layout>(saved_ages(edges, width)).width() == width
}

test "a hand-edited bin that would hold just zero is passed over in snapping" {
  expect json.decode<Layout>(saved_ages("[0,0]", 4)).snap([0.1, 0.1, 0.6, 0.2])
    == [0.0, 0.0, 0.0, 1.0]
}

test "a saved layout keeps its edges, even where learning would now choose others" {
  // An earlier version saved this for 1 to 20 and four hundred 21s, in 5 bins.
  loaded = json.decode<Layout>(saved_ages("[1,21,21]", 5))
  expect loaded.encode(Record.new().number("age", each(1.0, 20.0))) == [0.0, 0.0, 1.0, 0.0, 0.0]
  expect loaded.decode([0.0, 0.0, 1.0, 0.0, 0.0]).values["age"]
    == :within(Interval { low: :closed(1.0), high: :open(21.0) })
  expect loaded.encode(Record.new().number("age", 21.0)) == [0.0, 0.0, 0.0, 1.0, 0.0]
  expect loaded.decode([0.0, 0.0, 0.0, 1.0, 0.0]).values["age"] == :exact(:number(21.0))
}

test "edges load exactly if they mark off bins that each hold a number, or there are none" {
  edges = List.filled_by(each(0..=4), _ => each(-1, 0, 18, 65))
  starts = edges.first_items(max(edges.size - 1, 0))
  has_bins = not starts.is_empty() and edges.is_sorted() and Set.of(starts).size == starts.size
  expect (refusal(saved_ages(json.encode(edges), edges.size + 2)) is none)
    == (has_bins or edges.is_empty())
}

const saved_areas = `{"group":{"slots":[{"name":"area","is_optional":true,"codec":{"number":`
  + `{"scale":{"center":40,"spread":80,"range":{"low":40,"high":120}},"places":1}}}],"width":2}}`

test "a saved layout keeps its clipping" {
  expect json.encode_deep(area_layout()) == saved_areas
  loaded = json.decode<Layout>(saved_areas)
  expect loaded == area_layout() and loaded != area_layout(clipped: false)
  expect cells(loaded, 9999.0) == [1.0, 0.0]
}

test "a layout that an earlier version saved decodes a range to its places too" {
  loaded = json.decode<Layout>(
    `{"group":{"slots":[{"name":"temp","is_optional":false,"codec":{"number":{"scale":`
      + `{"center":10,"spread":20,"range":{"low":-10,"high":30}},"places":0}}}],"width":1}}`
  )

  expect loaded.decode([-1.0]).values["temp"]
    == :within(Interval { low: :unbounded, high: :closed(-10.0) })
}

test "a mean inside a hand-edited range doesn't snap to a zero that's just outside it" {
  // With one place, the nearest numbers to 0.03 are 0 and 0.1.
  loaded = json.decode<Layout>(saved_areas.replace(`"low":40`, `"low":0.02`))
  expect loaded.snap([(0.03 - 40.0) / 80.0, 0.0]) == cells(loaded, -5.0)
}

test "a hand-edited end that doesn't keep to the places decodes as the nearest that does" {
  loaded = json.decode<Layout>(saved_areas.replace(`"low":40`, `"low":0.02`))
  expect round_trip(loaded, :number(-5.0)) is :within(interval) and "{interval}" == "(-inf,0]"
}

test "a layout that was saved before there was clipping clips nothing" {
  loaded = json.decode<Layout>(
    `{"group":{"slots":[{"name":"area","is_optional":true,"codec":{"number":`
      + `{"scale":{"center":40,"spread":80},"places":1}}}],"width":2}}`
  )

  expect loaded == area_layout(clipped: false)
  expect cells(loaded, 9999.0) == [124.4875, 0.0]
}

test "a hand edit that misspells the range turns clipping off" {
  expect json.decode<Layout>(saved_areas.replace("range", "rnage")) == area_layout(clipped: false)
}

test "a saved range that's backward, isn't finite or is too large to scale is refused" {
  (before, after, complaint) = each(
    (`"low":40`, `"low":121`, "in order"),
    (`"low":40`, `"low":"NaN"`, "finite ends"),
    (`"high":120`, `"high":"Infinity"`, "finite ends"),
    (`"spread":80`, `"spread":1e-308`, "too large to scale"),
  )

  expect refusal(saved_areas.replace(before, after)) is some(why) and why.contains(complaint)
}

test "any layout is the same after it's saved and loaded" (seed: u64) {
  var rng = random.new(seed)
  fields = draw_fields(edit rng, 2)
  learned = draw_layout(edit rng, fields)
  loaded = json.decode<Layout>(json.encode_deep(learned))
  expect loaded == learned and loaded.names() == learned.names()
  for _ in 0..8 {
    later = draw_record(edit rng, fields, true)
    expect loaded.encode(later) == learned.encode(later)
  }
}

test "any names and finite numbers are saved exactly, and give columns distinct names" (
  field: Text,
  names: List<Text>,
  drawn: List<F64>,
) {
  // Neighboring floats need all of their digits to be told apart.
  numbers = drawn.flat_map(number => [number, number.nextafter(0.0)]).filter(x => x.is_finite())
  fields = [
    Field.binned("{field}.bins", 100).optional(),
    Field.number("{field}.half", :min_max).optional(),
    Field.category(field, min_count: 2).optional(),
  ]

  training = (names + names.first_items(2)).map(name => Record.new().category(field, name))
    + numbers.map(x => Record.new().number("{field}.bins", x).number("{field}.half", x / 2.0))
  learned = Layout.learn(fields, training)
  expect json.decode<Layout>(json.encode_deep(learned)) == learned
  expect Set.of(learned.names()).size == learned.width()
}

fn nested(levels: Int) -> Layout {
  var field = Field.flag("x")
  for _ in 0..levels {
    field = Field.variant("x", [Case { name: "a", fields: [field] }])
  }

  Layout.learn([field], [])
}

test "a layout that's too deep to load again isn't saved" {
  expect json.decode<Layout>(json.encode_deep(nested(63))) == nested(63)
  expect json.encode_deep(nested(64)) fails
}
