// A slow, plain reading of what each column holds for a record, and of what decoding may say of it.
import random { Rng }
import vectorize { Column, Decoded, DecodedRecord, Field, Layout, Record, Value }
import ../helpers/draws { draw_fields, draw_record, draw_training }
import ../helpers/paths { field_at, holder, places_at, value_at }
import ./scaling { plain_cell }

// A drawn description, its training records and their layout, and some records that come later.
pub data World { fields: List<Field>, training: List<Record>, later: List<Record>, layout: Layout }

pub fn draw_world(edit rng: Rng) -> World {
  fields = draw_fields(edit rng, 2)
  training = draw_training(edit rng, fields)
  later = List.filled_by(8, _ => draw_record(edit rng, fields, true))
  World { fields, training, later, layout: Layout.learn(fields, training) }
}

fn names_in(value: Value?) -> List<Text> {
  match value {
    some(:category(name)) => [name]
    some(:set(members)) => members.keys()
    else => []
  }
}

fn World.count(self, path: [Text], name: Text) -> Int {
  @training.count(record => names_in(value_at(record, path)).has(name))
}

fn World.is_rare(self, path: [Text], name: Text) -> Bool {
  (:category(least) | :set(least)) = field_at(@fields, path).kind else return false
  0 < @count(path, name) < least
}

fn World.is_unseen(self, path: [Text], value: Value?) -> Bool {
  if field_at(@fields, path).kind is :variant(cases) {
    return value is some(:case(name, _)) and not cases.any(case => case.name == name)
  }

  names_in(value).any(name => @count(path, name) == 0)
}

fn one_if(is_so: Bool) -> F64 {
  if is_so { 1.0 } else { 0.0 }
}

// What a column has to hold, going by its meaning and the training records.
pub fn World.cell(self, column: Column, record: Record) -> F64 {
  path = column.path
  value = value_at(record, path)
  names = names_in(value)
  match column.meaning {
    :missing => one_if(holder(record, path) is not none and value is none)
    :flag => one_if(value == :flag(true))
    :scaled(scale) => if value is some(:number(x)) { plain_cell(scale, x) } else { 0.0 }
    :zero => one_if(value == :number(0.0))
    :bin(interval) => one_if(value is some(:number(x)) and x != 0.0 and interval.has(x))
    :category(name) | :member(name) => one_if(names.has(name))
    :case(name) => one_if(value is some(:case(chosen, _)) and chosen == name)
    :rare(_) | :rare_count(_) => F64(names.count(name => @is_rare(path, name)))
    :unseen => one_if(@is_unseen(path, value))
    :unseen_count => F64(names.count(name => @count(path, name) == 0))
  }
}

pub fn World.check_record(self, path: [Text], decoded: DecodedRecord, record: Record) {
  expect record.values.all((name, _) => decoded.values.has(name))
  for name, each_decoded in decoded.values {
    @check_value(path + [name], each_decoded, value_at(record, [name]))
  }
}

fn World.check_value(self, path: [Text], decoded: Decoded, value: Value?) {
  // These three are told apart from each other, and from all else, so they can't encode alike.
  expect (decoded == :missing) == (value is none)
  expect (decoded == :exact(:number(0.0))) == (value == :number(0.0))
  expect (decoded == :unseen) == (@is_unseen(path, value) and value is not some(:set(_)))

  pool = Set.of(@training.flat_map(record => names_in(value_at(record, path))))
    .filter(name => @is_rare(path, name))
  match decoded {
    :missing | :unseen => {}
    :exact(exact) => expect value == exact
    :within(interval) => {
      expect value is some(:number(number)) and interval.has(number)
      if places_at(@fields, path) is some(places) {
        for bound in [interval.low, interval.high] {
          if bound is :closed(end) { expect end.to_fixed(places).to_float() == end }
        }
      }
    }
    :one_of(candidates) => {
      expect candidates.value == pool and pool.size > 1
      expect value is some(:category(name)) and pool.has(name)
    }
    :partial_set(partial) => {
      members = Set.of(names_in(value))
      lost = members.difference(partial.known)
      expect members.has_all(partial.known) and not lost.is_empty()
      expect partial.rare_count == lost.count(name => partial.candidates.value.has(name))
      expect partial.unseen_count == lost.count(name => @count(path, name) == 0)
      expect partial.rare_count + partial.unseen_count == lost.size
      expect partial.rare_count == 0 or partial.candidates.value == pool
    }
    :case(name, decoded_fields) => {
      some(:case(chosen, fields)) = value else panic("not a case")
      expect chosen == name
      @check_record(path + [name], decoded_fields, fields)
    }
  }
}
