// Learns and uses a layout that has just one field.
import vectorize { Decoded, Field, Layout, Record, Value }

pub fn learn_numbers(field: Field, numbers: [F64]) -> Layout {
  Layout.learn([field], numbers.map(number => Record.new().number(field.name, number)))
}

fn field_name(layout: Layout) -> Text { layout.columns()[0].path[0] }

// Returns the vector of a record that has this number.
pub fn cells(layout: Layout, number: F64?) -> List<F64> {
  layout.encode(Record.new().number(field_name(layout), number))
}

// Encodes a record that has this value, and returns what the value decodes as.
pub fn round_trip(layout: Layout, value: Value?) -> Decoded {
  name = field_name(layout)
  var record = Record.new()
  if value is some(present) { record.values[name] = present }
  layout.decode(layout.encode(record)).values[name]
}
