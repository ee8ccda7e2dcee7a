// A plain list of what's wrong with a record or a vector, and of the field that's to blame.
import vectorize {
  Column, Error, Field, Kind, Layout, Meaning, Places, Reason, Record, Scale, Value,
}
import ../helpers/paths { holder, places_at, value_at }
import ./scaling { clip, plain_cell }

// Lists every way in which a record doesn't fit its description.
pub fn faults(fields: [Field], record: Record, outer: [Text]) -> List<Error> {
  var all = List<Error>()
  for name, _ in record.values {
    if not fields.any(field => field.name == name) {
      all.push(Error { reason: :unknown_field, path: outer + [name] })
    }
  }

  for field in fields {
    path = outer + [field.name]
    if record.values.get(field.name) is some(value) {
      all.append(value_faults(field.kind, value, path))
    } else if not field.is_optional {
      all.push(Error { reason: :missing, path })
    }
  }

  all
}

fn value_faults(kind: Kind, value: Value, path: [Text]) -> List<Error> {
  reason: Reason = match (kind, value) {
    (:number(_, _, _) | :binned(_), :number(number)) if not number.is_finite() => :not_finite
    (:number(_, some(places), _), :number(number))
        if number.to_fixed(places).to_float() != number => {
      :too_many_places
    }
    (:number(_, _, _) | :binned(_), :number(_)) => return []
    (:flag, :flag(_)) | (:category(_), :category(_)) | (:set(_), :set(_)) => return []
    (:variant(cases), :case(name, fields)) => {
      case = cases.first_where(each => each.name == name)
        else return [Error { reason: :unknown_case, path: path + [name] }]
      return faults(case.fields, fields, path + [name])
    }
    else => :wrong_kind
  }

  [Error { reason, path }]
}

// The scales come from the layout, and layouts.tests checks them.
pub fn overflows(layout: Layout, record: Record) -> List<Error> {
  layout.columns()
    .filter(
      column => column.meaning is :scaled(scale)
        and value_at(record, column.path) is some(:number(number))
        and number.is_finite()
        and not plain_cell(scale, number).is_finite()
    )
    .map(column => Error { reason: :too_large, path: column.path })
}

// Says whether the cell is some number's. Without places, it may also lie between two numbers'
// cells.
fn is_in_reach(scale: Scale, places: Places?, cell: F64) -> Bool {
  outer = [-F64.max_value(), 0.0, F64.max_value()].map(number => plain_cell(scale, number))
  if not cell.is_finite() { return false }
  most = places else return outer.any(low => low <= cell) and outer.any(high => cell <= high)

  // Bisects the floats for the first that, once it's rounded, reaches the cell.
  var low = clip(scale, -F64.max_value()).ordered_bits()
  var high = clip(scale, F64.max_value()).ordered_bits()
  while low < high {
    middle = low + (high - low) / 2
    if plain_cell(scale, F64.from_ordered_bits(middle).round_to(most)) < cell {
      low = middle + 1
    } else {
      high = middle
    }
  }

  outer.has(cell) or plain_cell(scale, F64.from_ordered_bits(low).round_to(most)) == cell
}

// Only a flag, a scaled number or a set can be all zeros when it's there.
fn can_be_blank(meaning: Meaning, places: Places?) -> Bool {
  if meaning is :scaled(scale) { return is_in_reach(scale, places, 0.0) }
  meaning is :flag | :member(_) | :rare_count(_) | :unseen_count
}

// Says whether a record's vector is still well formed, now that one of its cells has changed.
pub fn is_well_formed(
  fields: [Field],
  columns: [Column],
  record: Record,
  vector: [F64],
  changed: Int,
) -> Bool {
  Column { path, meaning } = columns[changed]
  cell = vector[changed]
  if holder(record, path) is none { return false }
  if meaning is not :missing and value_at(record, path) is none { return false }

  places = places_at(fields, path)
  is_count = cell >= 0.0 and cell.floor() == cell
  match meaning {
    :flag | :member(_) => is_count and cell <= 1.0
    :rare_count(pool) => is_count and cell <= F64(pool.value.size)
    :unseen_count => is_count and cell < F64(Int.max_value())
    :scaled(scale) => is_in_reach(scale, places, cell)
    :zero | :bin(_) | :category(_) | :case(_) | :rare(_) | :unseen => false

    :missing => is_count and cell <= 1.0 and every at, column in columns {
      at == changed
        or column.path != path
        or (vector[at] == 0.0 and can_be_blank(column.meaning, places))
    }
  }
}

// A cell in a case that the record doesn't have is the fault of the variant that it does have.
pub fn blamed(record: Record, path: [Text]) -> List<Text> {
  if holder(record, path) is none { blamed(record, path[..path.size - 2]) } else { copy path }
}
