// A description of two fields, and a record that fits it.
import vectorize { Field, Record }

pub fn tree_fields() -> List<Field> { [Field.category("tree"), Field.category("soil").optional()] }

pub fn oak() -> Record { Record.new().category("tree", "oak") }
