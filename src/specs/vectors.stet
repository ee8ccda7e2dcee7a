// Says which records a layout accepts, and what they encode as. Only claims use this.
import ../codecs { Codec, Group, Slot }
import ../floats { unsigned_zero }
import ../indicators { is_blank, is_one_hot }
import ../records { Record, Value }
import ../sets
import ../variants { Branch }
import ../vocabulary

pub spec fn fits(group: Group, record: Record) -> Bool {
  has_only_known_fields(group, record)
    and every slot in group.slots { fits_slot(slot, record.values.get(slot.name)) }
}

pub spec fn has_only_known_fields(group: Group, record: Record) -> Bool {
  every name, _ in record.values {
    any slot in group.slots { slot.name == name }
  }
}

pub spec fn fits_slot(slot: Slot, value: Value?) -> Bool {
  if value is some(present) { fits_codec(slot.codec, present) } else { slot.is_optional }
}

pub spec fn fits_codec(codec: Codec, value: Value) -> Bool {
  match codec {
    :flag => value is :flag(_)
    :number(scaled) => value is :number(number) and scaled.accepts(unsigned_zero(number))
    :binned(_) => value is :number(number) and number.is_finite()
    :category(_) => value is :category(_)
    :set(_) => value is :set(_)
    :variant(branches) => value is :case(case, fields) and fits_case(branches, case, fields)
  }
}

// A case that wasn't described fits, whatever its fields are.
pub spec fn fits_case(branches: [Branch], case: Str, fields: Record) -> Bool {
  every branch in branches {
    if branch.name == case { fits(branch.group, fields) }
  }
}

// The record is encoded as these cells, with each field's value in its own columns.
pub spec fn is_encoded(group: Group, record: Record, cells: [F64]) -> Bool {
  cells.size == group.width and every at, slot in group.slots {
    is_encoded_slot(slot, record.values.get(slot.name), slot_cells(group, at, cells))
  }
}

pub spec fn is_encoded_slot(slot: Slot, value: Value?, cells: [F64]) -> Bool {
  if cells.size != slot.width() { return false }
  own = cells[..slot.codec.width()]
  if value is some(present) {
    is_encoded_codec(slot.codec, present, own) and (not slot.is_optional or cells[own.size] == 0.0)
  } else {
    slot.is_optional and is_blank(own) and cells[own.size] == 1.0
  }
}

pub spec fn is_encoded_codec(codec: Codec, value: Value, cells: [F64]) -> Bool {
  cells.size == codec.width() and match codec {
    :flag => value is :flag(is_on) and cells[0] == if is_on { 1.0 } else { 0.0 }
    :number(scaled) => value is :number(number)
      and scaled.accepts(unsigned_zero(number))
      and cells[0] == scaled.scale.apply(unsigned_zero(number))
    :binned(bins) => value is :number(number)
      and number.is_finite()
      and is_one_hot(cells, bins.position_of(unsigned_zero(number)))
    :category(names) =>
      value is :category(name) and is_one_hot(cells, vocabulary.position_of(names, name))
    :set(names) => value is :set(members) and sets.is_encoded(names, members, cells)
    :variant(branches) =>
      value is :case(case, fields) and is_encoded_case(branches, case, fields, cells)
  }
}

pub spec fn is_encoded_case(branches: [Branch], case: Str, fields: Record, cells: [F64]) -> Bool {
  if cells.size != branches_end(branches) { return false }
  chosen = branches.find_where(branch => branch.name == case) else branches.size
  is_one_hot(cells[..branches.size + 1], chosen) and every at, branch in branches {
    if at == chosen {
      is_encoded(branch.group, fields, branch_cells(branches, at, cells))
    } else {
      is_blank(branch_cells(branches, at, cells))
    }
  }
}

pub spec fn slot_start(group: Group, at: Int) -> Int {
  require 0 <= at <= group.slots.size

  claim 0 <= result <= group.width

  group.slots[..at].sum(slot => slot.width())
}

pub spec fn slot_cells(group: Group, at: Int, cells: [F64]) -> [F64] {
  require 0 <= at < group.slots.size, cells.size == group.width

  claim result.size == group.slots[at].width()

  cells[slot_start(group, at)..slot_start(group, at + 1)]
}

pub spec fn branches_end(branches: [Branch]) -> Int {
  branches.size + 1 + branches.sum(branch => branch.group.width)
}

pub spec fn branch_start(branches: [Branch], at: Int) -> Int {
  require 0 <= at <= branches.size

  claim branches.size < result <= branches_end(branches)

  branches.size + 1 + branches[..at].sum(branch => branch.group.width)
}

pub spec fn branch_cells(branches: [Branch], at: Int, cells: [F64]) -> [F64] {
  require 0 <= at < branches.size, cells.size == branches_end(branches)

  claim result.size == branches[at].group.width

  cells[branch_start(branches, at)..branch_start(branches, at + 1)]
}

pub proof fn slots_follow(group: Group, earlier: Int, later: Int) {
  require 0 <= earlier <= later <= group.slots.size

  claim slot_start(group, earlier) <= slot_start(group, later)
}

pub proof fn branches_follow(branches: [Branch], earlier: Int, later: Int) {
  require 0 <= earlier <= later <= branches.size

  claim branch_start(branches, earlier) <= branch_start(branches, later)
}
