// The records that a layout learns from and encodes.

pub type Value = category(Text)

// A field is missing if it has no entry.
pub data Record { values: Map<Text, Value> }

pub fn Record.new() -> Record { Record { values: Map() } }

// This and the methods like it return the record with one field set. None makes the field missing.
pub fn Record.category(take self, field: Str, name: Str?) -> Record {
  @having(field, name.map(text => Value.category(text)))
}

fn Record.having(take self, field: Str, take value: Value?) -> Record {
  var values = take @values
  match take value {
    some(present) => values[field] = present
    none => values.swap_remove(field)
  }

  Record { values }
}

pub fn Value.as_category(self) -> Str {
  :category(name) = self
  name
}
