// Draws descriptions, and records that fit them. There are few names, so that they repeat, and most
// are awkward ones.
import random { Rng }
import vectorize { Case, Field, Kind, Places, Record, Scale, Scaling, Value }

const words: List<Text> = ["a", "b", "", "0", "a.b", "a=b", "a:missing", `"a"`, "é"]
const later_word = "later"

fn some_words(edit rng: Rng, most: Int) -> List<Text> {
  var pool = copy words
  rng.shuffle(edit pool)
  pool[..rng.below(most + 1)]
}

pub fn draw_fields(edit rng: Rng, depth: Int) -> List<Field> {
  some_words(edit rng, 5)
    .map(name => Field { name, kind: draw_kind(edit rng, depth), is_optional: rng.below(2) == 0 })
}

fn draw_kind(edit rng: Rng, depth: Int) -> Kind {
  match rng.below(if depth > 0 { 7 } else { 6 }) {
    0 => :flag
    1 => :number(Scaling.all[rng.below(3)], none, rng.below(2) == 0)
    2 => :number(Scaling.all[rng.below(3)], rng.below(4), rng.below(2) == 0)
    3 => :binned(1 + rng.below(5))
    4 => :category(1 + rng.below(4))
    5 => :set(1 + rng.below(6))
    else => {
      names = some_words(edit rng, 2) + ["last"]
      :variant(names.map(name => Case { name, fields: draw_fields(edit rng, depth - 1) }))
    }
  }
}

// A record that comes after training may have names and cases that no training record can.
pub fn draw_record(edit rng: Rng, fields: [Field], is_later: Bool) -> Record {
  var record = Record.new()
  for field in fields {
    if field.is_optional and rng.below(4) == 0 { continue }
    record.values[field.name] = draw_value(edit rng, field.kind, is_later)
  }

  record
}

fn draw_value(edit rng: Rng, kind: Kind, is_later: Bool) -> Value {
  is_new = is_later and rng.below(4) == 0
  match kind {
    :flag => :flag(rng.below(2) == 0)
    :number(_, places, _) => :number(draw_number(edit rng, places))
    :binned(_) => :number(draw_number(edit rng, none))
    :category(_) => :category(if is_new { later_word } else { words[rng.below(words.size)] })
    :set(_) => {
      var members = Set.of(some_words(edit rng, 4))
      if is_new { members.add(later_word) }
      :set(members)
    }
    :variant(cases) => {
      if is_new { return :case(later_word, Record.new()) }
      case = cases[rng.below(cases.size)]
      :case(case.name, draw_record(edit rng, case.fields, is_later))
    }
  }
}

fn draw_number(edit rng: Rng, places: Places?) -> F64 {
  number = match rng.below(8) {
    0 => 0.0
    1 | 2 | 3 => F64(rng.below(7) - 3)
    4 => (rng.float() - 0.5).ldexp(rng.below(600) - 300)
    else => (rng.float() - 0.3) * 1000.0
  }

  if places is some(most) { number.round_to(most) } else { number }
}

// Returns the record that would hold the last name of a path, or none if another case is chosen.
pub fn holder(record: Record, path: [Text]) -> Record? {
  if path.size == 1 { return record }
  :case(name, fields) = try record.values.get(path[0]) else return none
  if name == path[1] { holder(fields, path[2..]) } else { none }
}

pub fn value_at(record: Record, path: [Text]) -> Value? {
  own = try holder(record, path)
  try own.values.get(path[path.size - 1])
}

pub fn places_at(fields: [Field], path: [Text]) -> Places? {
  field = fields.first_where(each => each.name == path[0]) else panic("no such field")
  match field.kind {
    :variant(cases) if path.size > 1 =>
      places_at((try cases.first_where(each => each.name == path[1])).fields, path[2..])
    :number(_, places, _) => places
    else => none
  }
}

// Returns the number that this one counts as.
pub fn clip(scale: Scale, number: F64) -> F64 {
  if scale.range is some(range) { number.clamp(range.low, range.high) } else { number }
}

// Works out a scaled number's cell from the rules.
pub fn plain_cell(scale: Scale, number: F64) -> F64 {
  end = clip(scale, number)
  var cell = (end - scale.center) / scale.spread

  // A number that would round to zero's cell is moved to the next float.
  if end != 0.0 and cell == -scale.center / scale.spread {
    cell = cell.nextafter(end * F64.infinity())
  }

  // So is one that's clipped to zero, and a zero that's clipped.
  if (number == 0.0) != (end == 0.0) { cell = cell.nextafter((number - end) * F64.infinity()) }
  cell
}
