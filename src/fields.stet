// How a user describes the fields of their records.
import ./bins { BinCount }
import ./places { Places }
import ./scales { Scaling }
import ./vocabulary { MinCount }

pub data Field { name: Text, kind: Kind, is_optional: Bool = false }

pub type Kind =
  | flag
  | number(scaling: Scaling, places: Places?, is_clipped: Bool)
  | binned(BinCount)
  | category(MinCount)
  | set(MinCount)
  | variant(List<Case>)

pub data Case { name: Text, fields: List<Field> = [] }

// True or false.
pub fn Field.flag(name: Str) -> Field { Field { name, kind: :flag } }

// A number in one column. Scaling rounds, so it often decodes as a very narrow range. Give its
// decimal `places`, such as 0 for a count or 2 for a price, to get it back exactly. If it's
// `clipped`, a later number that's outside the training range counts as the nearer end of that.
pub fn Field.number(
  name: Str,
  scaling: Scaling = :standard,
  places: Places? = none,
  clipped: Bool = false,
) -> Field {
  Field { name, kind: :number(scaling, places, clipped) }
}

// A number as one of `bins` ranges, which hold about equal shares of the training numbers. There
// are only fewer if each different number has its own. Zero has its own column, and so do the
// numbers below all the bins and those above them.
pub fn Field.binned(name: Str, bins: BinCount) -> Field { Field { name, kind: :binned(bins) } }

// One name out of many. Names that fewer than `min_count` training records have share a column.
pub fn Field.category(name: Str, min_count: MinCount = 1) -> Field {
  Field { name, kind: :category(min_count) }
}

// Any number of names. Those that fewer than `min_count` training records have are counted
// together.
pub fn Field.set(name: Str, min_count: MinCount = 1) -> Field {
  Field { name, kind: :set(min_count) }
}

// One of several cases, each with its own fields, which are learned from just the records that have
// that case. Training may only have these cases, and any other that comes later is unseen.
pub fn Field.variant(name: Str, cases: [Case]) -> Field { Field { name, kind: :variant(cases) } }

// Lets a record leave this field out, and adds a column that says when it did.
pub fn Field.optional(take self) -> Field { Field { ..self, is_optional: true } }
