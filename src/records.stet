// The records that a layout learns from and encodes.
import ./errors { Error }
import ./floats { unsigned_zero }

pub type Value = flag(Bool) | number(F64) | category(Text) | set(Set<Text>) | case(Text, Record)

// A field is missing if it has no entry.
pub data Record { values: Map<Text, Value> }

pub fn Record.new() -> Record { Record { values: Map() } }

// This and the methods like it return the record with one field set. None makes the field missing.
pub fn Record.flag(take self, field: Str, is_on: Bool?) -> Record {
  @having(field, is_on.map(truth => Value.flag(truth)))
}

pub fn Record.number(take self, field: Str, number: F64?) -> Record {
  @having(field, number.map(amount => Value.number(amount)))
}

pub fn Record.category(take self, field: Str, name: Str?) -> Record {
  @having(field, name.map(text => Value.category(text)))
}

// The order of the members makes no difference, and nor do repeats.
pub fn Record.set(take self, field: Str, members: [Text]?) -> Record {
  @having(field, members.map(names => Value.set(Set.of(names))))
}

pub fn Record.variant(
  take self,
  field: Str,
  case: Str?,
  take fields: Record = Record.new(),
) -> Record {
  name = case else return @having(field, none)
  @having(field, :case(name, fields))
}

fn Record.having(take self, field: Str, take value: Value?) -> Record {
  var values = take @values
  match take value {
    some(present) => values[field] = present
    none => values.swap_remove(field)
  }

  Record { values }
}

internal fn Value.as_flag(self) -> Bool {
  :flag(is_on) = self else fail Error { reason: :wrong_kind }
  is_on
}

// A NaN isn't taken to mean "missing", since it's as often the trace of a mistake.
internal fn Value.as_number(self) -> F64 {
  :number(number) = self else fail Error { reason: :wrong_kind }
  if not number.is_finite() { fail Error { reason: :not_finite } }
  unsigned_zero(number)
}

internal fn Value.as_category(self) -> Str {
  :category(name) = self else fail Error { reason: :wrong_kind }
  name
}

internal fn Value.as_set(self) -> read Set<Text> {
  :set(members) = self else fail Error { reason: :wrong_kind }
  members
}

internal fn Value.as_case(self) -> (Str, read Record) {
  :case(name, fields) = self else fail Error { reason: :wrong_kind }
  (name, fields)
}
