// Follows a column's path through a record or a description.
import vectorize { Field, Places, Record, Value }

// Returns the record that would hold the last name of a path, or none if another case is chosen.
pub fn holder(record: Record, path: [Text]) -> Record? {
  if path.size == 1 { return record }
  :case(name, fields) = try record.values.get(path[0]) else return none
  if name == path[1] { holder(fields, path[2..]) } else { none }
}

pub fn value_at(record: Record, path: [Text]) -> Value? {
  own = try holder(record, path)
  try own.values.get(path[path.size - 1])
}

pub fn field_at(fields: [Field], path: [Text]) -> Field {
  field = fields.first_where(each => each.name == path[0]) else panic("no such field")
  :variant(cases) = field.kind else return field
  if path.size == 1 { return field }
  case = cases.first_where(each => each.name == path[1]) else panic("no such case")
  field_at(case.fields, path[2..])
}

pub fn places_at(fields: [Field], path: [Text]) -> Places? {
  if field_at(fields, path).kind is :number(_, places, _) { places } else { none }
}
