// A slow, plain reading of the rules for a profile, a column at a time.
import vectorize { Column, Meaning, Record }
import ../helpers/paths { holder, value_at }

// A missing share is of the records that could have the field, and the rest are of those that do.
pub fn counts_toward(record: Record, column: Column) -> Bool {
  if column.meaning is :missing {
    holder(record, column.path) is not none
  } else {
    value_at(record, column.path) is not none
  }
}

fn is_alternative(meaning: Meaning) -> Bool {
  meaning is :zero | :bin(_) | :category(_) | :case(_) | :rare(_) | :unseen
}

// Returns the positions of the alternatives of the field at this path.
pub fn alternatives(columns: [Column], path: [Text]) -> List<Int> {
  List
    .filled_by(columns.size, at => at)
    .filter(at => columns[at].path == path and is_alternative(columns[at].meaning))
}

pub data PlainProfile { columns: List<Column>, vector: List<F64> }

// Returns the share of all the records that have the case which this field is in, unless that's too
// small.
fn PlainProfile.in_case(self, path: [Text]) -> F64? {
  if path.size == 1 { return 1.0 }
  variant = path[..path.size - 2]
  case = @columns.find(Column { path: variant, meaning: :case(path[path.size - 2]) })
    else panic("no such case")
  share = (try @with_field(variant)) * (try @reading(case))
  if share < 1e-6 { none } else { share }
}

// Returns the share of all the records that have this field, unless that's too small.
fn PlainProfile.with_field(self, path: [Text]) -> F64? {
  missing = @columns.find(Column { path, meaning: :missing }) else return @in_case(path)
  share = (try @in_case(path)) * (1.0 - try @reading(missing))
  if share < 1e-6 { none } else { share }
}

// Returns what a profile has to say of this column, or none if there's nothing to read.
pub fn PlainProfile.reading(self, at: Int) -> F64? {
  Column { path, meaning } = @columns[at]
  if meaning is :missing { return (@vector[at] / (try @in_case(path))).clamp(0.0, 1.0) }

  cell = @vector[at] / (try @with_field(path))
  match meaning {
    :flag | :member(_) => cell.clamp(0.0, 1.0)
    :scaled(scale) => cell * scale.spread + scale.center
    :rare_count(pool) => cell.clamp(0.0, F64(pool.value.size))
    :unseen_count => max(cell, 0.0)
    else => {
      rivals = alternatives(@columns, path)
      total = rivals.sum(rival => max(@vector[rival], 0.0))
      if total > 0.0 { return max(@vector[at], 0.0) / total }
      largest = rivals.first_where(one => rivals.all(other => @vector[one] >= @vector[other]))
      if largest == at { 1.0 } else { 0.0 }
    }
  }
}
