// How a user describes the fields of their records.
import ./vocabulary { MinCount }

pub data Field { name: Text, kind: Kind, is_optional: Bool = false }

pub type Kind = flag | category(MinCount)

// True or false.
pub fn Field.flag(name: Str) -> Field { Field { name, kind: :flag } }

// One name out of many. Names that fewer than `min_count` training records have share a column.
pub fn Field.category(name: Str, min_count: MinCount = 1) -> Field {
  Field { name, kind: :category(min_count) }
}

// Lets a record leave this field out, and adds a column that says when it did.
pub fn Field.optional(take self) -> Field { Field { ..self, is_optional: true } }
