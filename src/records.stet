// The records that a layout learns from and encodes.
import ./errors { Error }

pub type Value = flag(Bool) | category(Text)

// A field is missing if it has no entry.
pub data Record { values: Map<Text, Value> }

pub fn Record.new() -> Record { Record { values: Map() } }

// This and the methods like it return the record with one field set. None makes the field missing.
pub fn Record.flag(take self, field: Str, is_on: Bool?) -> Record {
  @having(field, is_on.map(truth => Value.flag(truth)))
}

pub fn Record.category(take self, field: Str, name: Str?) -> Record {
  @having(field, name.map(text => Value.category(text)))
}

fn Record.having(take self, field: Str, take value: Value?) -> Record {
  var values = take @values
  match take value {
    some(present) => values[field] = present
    none => values.swap_remove(field)
  }

  Record { values }
}

internal fn Value.as_flag(self) -> Bool {
  :flag(is_on) = self else fail Error { reason: :wrong_kind }
  is_on
}

internal fn Value.as_category(self) -> Str {
  :category(name) = self else fail Error { reason: :wrong_kind }
  name
}
