// Checks whole layouts against a plain reading of the rules, on drawn descriptions and records.
import json
import random { Rng }
import vectorize { Column, Decoded, DecodedRecord, Error, Field, Layout, Record, Value }
import ./helpers/draws { draw_fields, draw_record, draw_training }
import ./helpers/paths { field_at, holder, places_at, value_at }
import ./models/scaling { plain_cell }

data World { fields: List<Field>, training: List<Record>, later: List<Record>, layout: Layout }

fn draw_world(edit rng: Rng) -> World {
  fields = draw_fields(edit rng, 2)
  training = draw_training(edit rng, fields)
  later = List.filled_by(8, _ => draw_record(edit rng, fields, true))
  World { fields, training, later, layout: Layout.learn(fields, training) }
}

fn names_in(value: Value?) -> List<Text> {
  match value {
    some(:category(name)) => [name]
    some(:set(members)) => members.keys()
    else => []
  }
}

fn World.count(self, path: [Text], name: Text) -> Int {
  @training.count(record => names_in(value_at(record, path)).has(name))
}

fn World.is_rare(self, path: [Text], name: Text) -> Bool {
  (:category(least) | :set(least)) = field_at(@fields, path).kind else return false
  0 < @count(path, name) < least
}

fn World.is_unseen(self, path: [Text], value: Value?) -> Bool {
  if field_at(@fields, path).kind is :variant(cases) {
    return value is some(:case(name, _)) and not cases.any(case => case.name == name)
  }

  names_in(value).any(name => @count(path, name) == 0)
}

fn one_if(is_so: Bool) -> F64 {
  if is_so { 1.0 } else { 0.0 }
}

// What a column has to hold, going by its meaning and the training records.
fn World.cell(self, column: Column, record: Record) -> F64 {
  path = column.path
  value = value_at(record, path)
  names = names_in(value)
  match column.meaning {
    :missing => one_if(holder(record, path) is not none and value is none)
    :flag => one_if(value == :flag(true))
    :scaled(scale) => if value is some(:number(x)) { plain_cell(scale, x) } else { 0.0 }
    :zero => one_if(value == :number(0.0))
    :bin(interval) => one_if(value is some(:number(x)) and x != 0.0 and interval.has(x))
    :category(name) | :member(name) => one_if(names.has(name))
    :case(name) => one_if(value is some(:case(chosen, _)) and chosen == name)
    :rare(_) | :rare_count(_) => F64(names.count(name => @is_rare(path, name)))
    :unseen => one_if(@is_unseen(path, value))
    :unseen_count => F64(names.count(name => @count(path, name) == 0))
  }
}

test "each position holds what its column says, under a name of its own" (seed: u64) {
  var rng = random.new(seed)
  world = draw_world(edit rng)
  columns = world.layout.columns()
  expect Set.of(world.layout.names()).size == world.layout.width()
  for record in world.training + world.later {
    vector = world.layout.encode(record)
    expect vector.size == world.layout.width() and vector.size == columns.size
    for position, column in columns { expect vector[position] == world.cell(column, record) }
  }
}

fn World.check_record(self, path: [Text], decoded: DecodedRecord, record: Record) {
  expect record.values.all((name, _) => decoded.values.has(name))
  for name, each_decoded in decoded.values {
    @check_value(path + [name], each_decoded, value_at(record, [name]))
  }
}

fn World.check_value(self, path: [Text], decoded: Decoded, value: Value?) {
  // These three are told apart from each other, and from all else, so they can't encode alike.
  expect (decoded == :missing) == (value is none)
  expect (decoded == :exact(:number(0.0))) == (value == :number(0.0))
  expect (decoded == :unseen) == (@is_unseen(path, value) and value is not some(:set(_)))

  pool = Set.of(@training.flat_map(record => names_in(value_at(record, path))))
    .filter(name => @is_rare(path, name))
  match decoded {
    :missing | :unseen => {}
    :exact(exact) => expect value == exact
    :within(interval) => {
      expect value is some(:number(number)) and interval.has(number)
      if places_at(@fields, path) is some(places) {
        for bound in [interval.low, interval.high] {
          if bound is :closed(end) { expect end.to_fixed(places).to_float() == end }
        }
      }
    }
    :one_of(candidates) => {
      expect candidates.value == pool and pool.size > 1
      expect value is some(:category(name)) and pool.has(name)
    }
    :partial_set(partial) => {
      members = Set.of(names_in(value))
      lost = members.difference(partial.known)
      expect members.has_all(partial.known) and not lost.is_empty()
      expect partial.rare_count == lost.count(name => partial.candidates.value.has(name))
      expect partial.unseen_count == lost.count(name => @count(path, name) == 0)
      expect partial.rare_count + partial.unseen_count == lost.size
      expect partial.rare_count == 0 or partial.candidates.value == pool
    }
    :case(name, decoded_fields) => {
      some(:case(chosen, fields)) = value else panic("not a case")
      expect chosen == name
      @check_record(path + [name], decoded_fields, fields)
    }
  }
}

test "decoding tells the truth about every field" (seed: u64) {
  var rng = random.new(seed)
  world = draw_world(edit rng)
  for record in world.training + world.later {
    decoded = world.layout.decode(world.layout.encode(record))
    expect decoded.values.keys() == world.fields.map(field => field.name)
    world.check_record([], decoded, record)
    if decoded.exact() is some(exact) { expect exact == record }
  }
}

test "the order of the training records makes no difference" (seed: u64) {
  var rng = random.new(seed)
  world = draw_world(edit rng)
  var shuffled = copy world.training
  rng.shuffle(edit shuffled)
  expect json.encode_deep(Layout.learn(world.fields, shuffled)) == json.encode_deep(world.layout)
}

test "a damaged vector is refused, or else isn't taken for a record with another vector" (
  seed: u64,
) {
  var rng = random.new(seed)
  world = draw_world(edit rng)
  cells = [0.0, 1.0, 2.0, -1.0, 0.5, 1e308, F64.nan(), F64.infinity()]
  for record in world.training {
    var vector = world.layout.encode(record)
    if vector.is_empty() { return }
    vector[rng.below(vector.size)] = cells[rng.below(cells.size)]
    decoded = world.layout.decode(vector) catch Error { reason: :malformed, .. } { continue }
    if decoded.exact() is some(exact) { expect world.layout.encode(exact) == vector }
  }
}
