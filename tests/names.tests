// Each position has a name of its own, whatever the fields, cases and categories are called.
import json
import random
import vectorize { Case, Column, Field, Layout, Meaning }
import ./helpers/draws { draw_fields, draw_training }

test "a field with dots in its name doesn't pass for one inside a variant" {
  fields = [
    Field.flag("heat.gas.on"),
    Field.variant("heat", [Case { name: "gas", fields: [Field.flag("on")] }]),
  ]

  expect Layout.learn(fields, []).names()
    == [`"heat.gas.on"`, "heat=gas", "heat:unseen", "heat.gas.on"]
}

test "a field that's called after another column doesn't get that column's name" (seed: u64) {
  var rng = random.new(seed)
  fields = draw_fields(edit rng, 2)
  training = draw_training(edit rng, fields)
  mimics = Layout.learn(fields, training)
    .names()
    .filter(name => fields.all(field => field.name != name))
    .map(name => Field.flag(name).optional())
  layout = Layout.learn(fields + mimics, training)
  expect Set.of(layout.names()).size == layout.width()
}

// These are listed, so that the tests don't share the code's idea of a letter or a digit.
const plain = "ABCDEFGHIJKLMNOPQRSTUVWXYZabcdefghijklmnopqrstuvwxyz0123456789_-"

fn name_of(path: [Text], meaning: Meaning = :flag) -> Text { Column { path, meaning }.name() }

test "a name is quoted if it has any character but a plain one, and reads back as it was" {
  for code in 0..=0x10FFFF {
    character = Char.of(u32(code)) else continue
    name = "a{character}b"
    shown = name_of([name])
    if plain.contains("{character}") {
      expect shown == name
    } else {
      expect shown.starts_with(`"`) and json.decode<Text>(shown) == name
    }
  }
}

test "fields, cases, categories and members are quoted alike, wherever the character is" {
  for byte in 0..=255 {
    character = "{Char(u8(byte))}"
    for name in [character, "{character}a", "a{character}"] {
      shown = if plain.contains(character) { name } else { json.quote(name) }
      expect name_of([name, name, name]) == "{shown}.{shown}.{shown}"
      expect name_of(["x"], :case(name)) == "x={shown}"
      expect name_of(["x"], :category(name)) == "x={shown}"
      expect name_of(["x"], :member(name)) == "x has {shown}"
    }
  }
}
