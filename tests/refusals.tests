// Spoils drawn descriptions, records and vectors, and checks each refusal's reason, path and record
// against a plain list of what's wrong. What has nothing wrong has to be accepted.
import random { Rng }
import vectorize {
  Case, Column, Error, Field, Kind, Layout, Meaning, Places, Reason, Record, Scale, Value,
}
import ./helpers/draws { draw_fields, draw_record, draw_training }
import ./helpers/heating { gas }
import ./helpers/paths { holder, places_at, value_at }
import ./models/scaling { clip, plain_cell }

const odd_numbers: List<F64> = [F64.nan(), F64.infinity(), -F64.infinity(), 0.12345, 1.7e308]

// Changes one field, at any depth. The record often stops fitting, but needn't.
fn spoil(edit rng: Rng, edit record: Record) {
  names = record.values.keys()
  if names.is_empty() or rng.below(10) == 0 {
    record.values["stray"] = :flag(true)
    return
  }

  name = names[rng.below(names.size)]
  match copy record.values[name] {
    :case(case, fields) if rng.below(4) > 0 => {
      var inner = copy fields
      spoil(edit rng, edit inner)
      record.values[name] = :case(case, inner)
    }
    :number(_) if rng.below(4) > 0 => {
      record.values[name] = :number(odd_numbers[rng.below(odd_numbers.size)])
    }
    else => match rng.below(7) {
      0 => record.values[name] = :flag(false)
      1 => record.values[name] = :number(1.0)
      2 => record.values[name] = :category("a")
      3 => record.values[name] = :set(Set.of(["a"]))
      4 => record.values[name] = :case("stray", Record.new().number("stray", F64.nan()))
      else => _ = record.values.swap_remove(name)
    }
  }
}

// Lists every way in which a record doesn't fit its description.
fn faults(fields: [Field], record: Record, outer: [Text]) -> List<Error> {
  var all = List<Error>()
  for name, _ in record.values {
    if not fields.any(field => field.name == name) {
      all.push(Error { reason: :unknown_field, path: outer + [name] })
    }
  }

  for field in fields {
    path = outer + [field.name]
    if record.values.get(field.name) is some(value) {
      all.append(value_faults(field.kind, value, path))
    } else if not field.is_optional {
      all.push(Error { reason: :missing, path })
    }
  }

  all
}

fn value_faults(kind: Kind, value: Value, path: [Text]) -> List<Error> {
  reason: Reason = match (kind, value) {
    (:number(_, _, _) | :binned(_), :number(number)) if not number.is_finite() => :not_finite
    (:number(_, some(places), _), :number(number))
        if number.to_fixed(places).to_float() != number => {
      :too_many_places
    }
    (:number(_, _, _) | :binned(_), :number(_)) => return []
    (:flag, :flag(_)) | (:category(_), :category(_)) | (:set(_), :set(_)) => return []
    (:variant(cases), :case(name, fields)) => {
      case = cases.first_where(each => each.name == name)
        else return [Error { reason: :unknown_case, path: path + [name] }]
      return faults(case.fields, fields, path + [name])
    }
    else => :wrong_kind
  }

  [Error { reason, path }]
}

// The scales come from the layout, and learning.tests checks them.
fn overflows(layout: Layout, record: Record) -> List<Error> {
  layout.columns()
    .filter(
      column => column.meaning is :scaled(scale)
        and value_at(record, column.path) is some(:number(number))
        and number.is_finite()
        and not plain_cell(scale, number).is_finite()
    )
    .map(column => Error { reason: :too_large, path: column.path })
}

test "a record is refused exactly when it has a fault, and the error is one of its faults" (
  seed: u64,
) {
  var rng = random.new(seed)
  fields = draw_fields(edit rng, 2)
  training = draw_training(edit rng, fields, most: 7)
  layout = Layout.learn(fields, training)
  for _ in 0..20 {
    var record = draw_record(edit rng, fields, true)
    for _ in 0..=rng.below(2) { spoil(edit rng, edit record) }
    expected = faults(fields, record, []).filter(fault => fault.reason != :unknown_case)
      + overflows(layout, record)
    _ = layout.encode(record) catch e {
      expect expected.has(e)
      continue
    }

    expect expected == []
  }
}

test "training is refused exactly when a record has a fault, and the error says which" (seed: u64) {
  var rng = random.new(seed)
  fields = draw_fields(edit rng, 2)
  for _ in 0..10 {
    var training = draw_training(edit rng, fields, most: 8, least: 1)
    for _ in 0..=rng.below(2) {
      at = rng.below(training.size)
      spoil(edit rng, edit training[at])
    }

    var expected = List<Error>()
    for index, record in training {
      expected.append(faults(fields, record, []).map(fault => Error { ..fault, record: index }))
    }

    layout = Layout.learn(fields, training) catch e {
      expect expected.has(e)
      continue
    }

    expect expected == []
    for record in training { expect layout.encode(record) succeeds }
  }
}

test "training that's too spread out is refused with its field, and no one record is blamed" {
  field = Field.number("kw", each(:standard, :min_max))
  training = [1.7e308, -1.7e308, 1e308].map(kw => gas(kw))
  expect Layout.learn(
    [Field.variant("heat", [Case { name: "gas", fields: [field] }])],
    training,
  ) fails Error { reason: :too_large, path: ["heat", "gas", "kw"], record: none }
}

// Describes one field or case twice, at any depth, and returns its path.
fn repeat_a_name(edit rng: Rng, edit fields: List<Field>) -> List<Text> {
  at = rng.below(fields.size)
  name = copy fields[at].name
  if edit fields[at].kind is :variant(cases) and rng.below(4) > 0 {
    chosen = rng.below(cases.size)
    case = copy cases[chosen].name
    if not cases[chosen].fields.is_empty() and rng.below(4) > 0 {
      return [name, case] + repeat_a_name(edit rng, edit cases[chosen].fields)
    }

    cases.push(Case { name: case })
    return [name, case]
  }

  fields.push(Field.flag(name))
  [name]
}

test "a name that's described twice is refused with its path" (seed: u64) {
  var rng = random.new(seed)
  var fields = draw_fields(edit rng, 2)
  if fields.is_empty() { return }
  training = draw_training(edit rng, fields, most: 3)
  path = repeat_a_name(edit rng, edit fields)
  expect Layout.learn(fields, training) fails Error { reason: :duplicate_name, path, record: none }
}

// Says whether the cell is some number's. Without places, it may also lie between two numbers'
// cells.
fn is_in_reach(scale: Scale, places: Places?, cell: F64) -> Bool {
  outer = [-F64.max_value(), 0.0, F64.max_value()].map(number => plain_cell(scale, number))
  if not cell.is_finite() { return false }
  most = places else return outer.any(low => low <= cell) and outer.any(high => cell <= high)

  // Bisects the floats for the first that, once it's rounded, reaches the cell.
  var low = clip(scale, -F64.max_value()).ordered_bits()
  var high = clip(scale, F64.max_value()).ordered_bits()
  while low < high {
    middle = low + (high - low) / 2
    if plain_cell(scale, F64.from_ordered_bits(middle).round_to(most)) < cell {
      low = middle + 1
    } else {
      high = middle
    }
  }

  outer.has(cell) or plain_cell(scale, F64.from_ordered_bits(low).round_to(most)) == cell
}

// Only a flag, a scaled number or a set can be all zeros when it's there.
fn can_be_blank(meaning: Meaning, places: Places?) -> Bool {
  if meaning is :scaled(scale) { return is_in_reach(scale, places, 0.0) }
  meaning is :flag | :member(_) | :rare_count(_) | :unseen_count
}

// Says whether a record's vector is still well formed, now that one of its cells has changed.
fn is_well_formed(
  fields: [Field],
  columns: [Column],
  record: Record,
  vector: [F64],
  changed: Int,
) -> Bool {
  Column { path, meaning } = columns[changed]
  cell = vector[changed]
  if holder(record, path) is none { return false }
  if meaning is not :missing and value_at(record, path) is none { return false }

  places = places_at(fields, path)
  is_count = cell >= 0.0 and cell.floor() == cell
  match meaning {
    :flag | :member(_) => is_count and cell <= 1.0
    :rare_count(pool) => is_count and cell <= F64(pool.value.size)
    :unseen_count => is_count and cell < F64(Int.max_value())
    :scaled(scale) => is_in_reach(scale, places, cell)
    :zero | :bin(_) | :category(_) | :case(_) | :rare(_) | :unseen => false

    :missing => is_count and cell <= 1.0 and every at, column in columns {
      at == changed
        or column.path != path
        or (vector[at] == 0.0 and can_be_blank(column.meaning, places))
    }
  }
}

// A cell in a case that the record doesn't have is the fault of the variant that it does have.
fn blamed(record: Record, path: [Text]) -> List<Text> {
  if holder(record, path) is none { blamed(record, path[..path.size - 2]) } else { copy path }
}

test "a vector with one cell changed is refused exactly when it's malformed, with the field" (
  seed: u64,
) {
  var rng = random.new(seed)
  fields = draw_fields(edit rng, 2)
  training = draw_training(edit rng, fields, most: 8, least: 1)
  layout = Layout.learn(fields, training)
  columns = layout.columns()
  cells = [0.0, 1.0, 1.0, 2.0, -1.0, 0.5, 1e308, -1e308, F64.nan(), F64.infinity()]
  record = draw_record(edit rng, fields, true)
  sound = layout.encode(record)
  for changed, column in columns {
    var vector = copy sound
    vector[changed] = cells[rng.below(cells.size)]
    if vector == sound or is_well_formed(fields, columns, record, vector, changed) {
      expect layout.decode(vector) succeeds
    } else {
      expect layout.decode(vector) fails Error {
        reason: :malformed,
        path: blamed(record, column.path),
        record: none,
      }
    }
  }
}
