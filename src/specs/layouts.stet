// Says what a layout has to be, given its description and its training records. Only claims use
// this.
import ../codecs { Codec, Group, Slot }
import ../fields { Case, Field, Kind }
import ../records { Record, Value }
import ../scales { Range }
import ../variants { Branch }
import ../vocabulary { Vocabulary }

// The group has the described fields, in order, and each is learned from the records' values for
// it.
pub spec fn is_group_for(group: Group, fields: [Field], records: [Record]) -> Bool {
  group.slots.size == fields.size
    and every at, field in fields { is_slot_for(group.slots[at], field, records) }
}

pub spec fn is_slot_for(slot: Slot, field: Field, records: [Record]) -> Bool {
  slot.name == field.name
    and slot.is_optional == field.is_optional
    and is_codec_for(slot.codec, field.kind, values_of(records, field.name))
}

// This leaves out the choice of centers and spreads, and how full each bin is.
pub spec fn is_codec_for(codec: Codec, kind: Kind, values: [Value]) -> Bool {
  match kind {
    :flag => codec is :flag
    :number(_, places, is_clipped) => codec is :number(scaled)
      and scaled.places == places
      and is_range_for(scaled.scale.range, is_clipped, numbers_of(values))
    :binned(count) => codec is :binned(bins) and bins.has_all_bins(count, numbers_of(values))
    :category(min_count) => codec is :category(names) and every name: Text {
      is_placed(names, name, categories_named(values, name), min_count)
    }
    :set(min_count) => codec is :set(names)
      and every name: Text { is_placed(names, name, sets_with(values, name), min_count) }
    :variant(cases) => codec is :variant(branches) and are_branches_for(branches, cases, values)
  }
}

// A case's fields are learned from just the values that have that case.
pub spec fn are_branches_for(branches: [Branch], cases: [Case], values: [Value]) -> Bool {
  branches.size == cases.size and every at, case in cases {
    branches[at].name == case.name
      and is_group_for(branches[at].group, case.fields, records_of(values, case.name))
  }
}

// Only a clipped field that has numbers has a range, which runs from their smallest to their
// largest.
spec fn is_range_for(range: Range?, is_clipped: Bool, numbers: [F64]) -> Bool {
  ends = range else return not is_clipped or numbers.size == 0
  is_clipped
    and numbers.has(ends.low)
    and numbers.has(ends.high)
    and every number in numbers { ends.low <= number <= ends.high }
}

// A name is pooled if it's below the minimum, has its own column if it reaches that, and is unseen
// if nothing had it.
spec fn is_placed(names: Vocabulary, name: Str, count: Int, min_count: Int) -> Bool {
  names.rare.value.has(name) == (0 < count < min_count)
    and names.common.has(name) == (count >= min_count)
}

pub spec fn values_of(records: [Record], field: Str) -> [Value] {
  records.flat_map(record => if record.values.get(field) is some(value) { [value] } else { [] })
}

pub spec fn records_of(values: [Value], case: Str) -> [Record] {
  values.flat_map(value => if value is :case(name, fields) and name == case {
    [fields]
  } else {
    []
  })
}

pub spec fn numbers_of(values: [Value]) -> [F64] {
  values.flat_map(value => if value is :number(number) { [number] } else { [] })
}

pub spec fn categories_named(values: [Value], category: Str) -> Int {
  values.count(value => value is :category(name) and name == category)
}

pub spec fn sets_with(values: [Value], member: Str) -> Int {
  values.count(value => value is :set(members) and members.has(member))
}
