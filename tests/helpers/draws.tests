// Draws descriptions, records that fit them, layouts and a model's vectors. There are few names, so
// that they repeat, and most are awkward ones.
import random { Rng }
import vectorize { Case, Field, Kind, Layout, Places, Record, Scaling, Value }

const words: List<Text> = ["a", "b", "", "0", "a.b", "a=b", "a:missing", `"a"`, "é"]
const later_word = "later"

fn some_words(edit rng: Rng, most: Int) -> List<Text> {
  var pool = copy words
  rng.shuffle(edit pool)
  pool[..rng.below(most + 1)]
}

pub fn draw_fields(edit rng: Rng, depth: Int) -> List<Field> {
  some_words(edit rng, 5)
    .map(name => Field { name, kind: draw_kind(edit rng, depth), is_optional: rng.below(2) == 0 })
}

fn draw_kind(edit rng: Rng, depth: Int) -> Kind {
  match rng.below(if depth > 0 { 7 } else { 6 }) {
    0 => :flag
    1 => :number(Scaling.all[rng.below(3)], none, rng.below(2) == 0)
    2 => :number(Scaling.all[rng.below(3)], rng.below(4), rng.below(2) == 0)
    3 => :binned(1 + rng.below(5))
    4 => :category(1 + rng.below(4))
    5 => :set(1 + rng.below(6))
    else => {
      names = some_words(edit rng, 2) + ["last"]
      :variant(names.map(name => Case { name, fields: draw_fields(edit rng, depth - 1) }))
    }
  }
}

// A record that comes after training may have names and cases that no training record can.
pub fn draw_record(edit rng: Rng, fields: [Field], is_later: Bool) -> Record {
  var record = Record.new()
  for field in fields {
    if field.is_optional and rng.below(4) == 0 { continue }
    record.values[field.name] = draw_value(edit rng, field.kind, is_later)
  }

  record
}

fn draw_value(edit rng: Rng, kind: Kind, is_later: Bool) -> Value {
  is_new = is_later and rng.below(4) == 0
  match kind {
    :flag => :flag(rng.below(2) == 0)
    :number(_, places, _) => :number(draw_number(edit rng, places))
    :binned(_) => :number(draw_number(edit rng, none))
    :category(_) => :category(if is_new { later_word } else { words[rng.below(words.size)] })
    :set(_) => {
      var members = Set.of(some_words(edit rng, 4))
      if is_new { members.add(later_word) }
      :set(members)
    }
    :variant(cases) => {
      if is_new { return :case(later_word, Record.new()) }
      case = cases[rng.below(cases.size)]
      :case(case.name, draw_record(edit rng, case.fields, is_later))
    }
  }
}

fn draw_number(edit rng: Rng, places: Places?) -> F64 {
  number = match rng.below(8) {
    0 => 0.0
    1 | 2 | 3 => F64(rng.below(7) - 3)
    4 => (rng.float() - 0.5).ldexp(rng.below(600) - 300)
    else => (rng.float() - 0.3) * 1000.0
  }

  if places is some(most) { number.round_to(most) } else { number }
}

pub fn draw_training(
  edit rng: Rng,
  fields: [Field],
  most: Int = 24,
  least: Int = 0,
) -> List<Record> {
  List.filled_by(least + rng.below(most - least + 1), _ => draw_record(edit rng, fields, false))
}

pub fn draw_layout(edit rng: Rng, fields: [Field]) -> Layout {
  Layout.learn(fields, draw_training(edit rng, fields))
}

// Eighths give ties and exact halves, and the tiny cells fall on each side of the cutoff.
pub fn draw_vector(edit rng: Rng, width: Int) -> List<F64> {
  List.filled_by(width, _ => match rng.below(8) {
    0 => 0.0
    1 => [3e-8, 3e-5, 1.0 - 3e-8][rng.below(3)]
    2 | 3 => rng.float() * 3.0 - 1.0
    else => F64(rng.below(10) - 2) / 8.0
  })
}
