// Says which vectors have, in each field's columns, what some value encodes as. Only claims use
// this.
import ./vectors {
  branch_cells, branch_start, branches_end, is_encoded, is_encoded_codec, is_encoded_slot,
  slot_cells, slot_start,
}
import ../codecs { Codec, Group, Slot }
import ../indicators { is_blank, is_one_hot }
import ../records { Record, Value }
import ../sets
import ../variants { Branch }

pub spec fn is_sound(group: Group, cells: [F64]) -> Bool {
  cells.size == group.width
    and every at, slot in group.slots { is_sound_slot(slot, slot_cells(group, at, cells)) }
}

pub spec fn is_sound_slot(slot: Slot, cells: [F64]) -> Bool {
  if cells.size != slot.width() { return false }
  own = cells[..slot.codec.width()]
  if slot.is_optional and cells[own.size] != 0.0 {
    cells[own.size] == 1.0 and is_blank(own)
  } else {
    is_sound_codec(slot.codec, own)
  }
}

pub spec fn is_sound_codec(codec: Codec, cells: [F64]) -> Bool {
  cells.size == codec.width() and match codec {
    :flag => cells[0] == 0.0 or cells[0] == 1.0
    :number(scaled) => scaled.has_cell(cells[0])
    :binned(bins) => bins.is_sound(cells)
    :category(_) => any at in 0..cells.size { is_one_hot(cells, at) }
    :set(names) => sets.is_sound(names, cells)
    :variant(branches) => any chosen in 0..=branches.size { is_sound_case(branches, chosen, cells) }
  }
}

pub spec fn is_sound_case(branches: [Branch], chosen: Int, cells: [F64]) -> Bool {
  if cells.size != branches_end(branches) { return false }
  is_one_hot(cells[..branches.size + 1], chosen) and every at, branch in branches {
    if at == chosen {
      is_sound(branch.group, branch_cells(branches, at, cells))
    } else {
      is_blank(branch_cells(branches, at, cells))
    }
  }
}

// A record's vector is sound. The next two lemmas say the same of one field.
pub proof fn records_are_sound(group: Group, record: Record, cells: [F64]) {
  require is_encoded(group, record, cells)

  claim is_sound(group, cells)

  prove every at, slot in group.slots { is_sound_slot(slot, slot_cells(group, at, cells)) } by {
    slots_are_sound(slot, record.values.get(slot.name), slot_cells(group, at, cells))
  }
}

proof fn slots_are_sound(slot: Slot, value: Value?, cells: [F64]) {
  require is_encoded_slot(slot, value, cells)

  claim is_sound_slot(slot, cells)

  if value is some(present) {
    values_are_sound(slot.codec, present, cells[..slot.codec.width()])
  }
}

proof fn values_are_sound(codec: Codec, value: Value, cells: [F64]) {
  require is_encoded_codec(codec, value, cells)

  claim is_sound_codec(codec, cells)

  if codec is :set(names) and value is :set(members) {
    sets.members_are_sound(names, members, cells)
  }

  if codec is :variant(branches) and value is :case(case, fields) {
    chosen = branches.find_where(branch => branch.name == case) else branches.size
    if chosen < branches.size {
      records_are_sound(branches[chosen].group, fields, branch_cells(branches, chosen, cells))
    }

    prove is_sound_case(branches, chosen, cells)
  }
}

// The cells of a sound vector's first `count` fields are finite.
pub proof fn fields_are_finite(group: Group, count: Int, cells: [F64]) {
  require is_sound(group, cells), 0 <= count <= group.slots.size

  claim every cell in cells[..slot_start(group, count)] { cell.is_finite() }

  if count > 0 {
    fields_are_finite(group, count - 1, cells)
    slot_is_finite(group.slots[count - 1], slot_cells(group, count - 1, cells))
  }
}

proof fn slot_is_finite(slot: Slot, cells: [F64]) {
  require is_sound_slot(slot, cells)

  claim every cell in cells { cell.is_finite() }

  own = cells[..slot.codec.width()]
  if slot.codec is :variant(branches) {
    prove every chosen in 0..=branches.size {
      if is_sound_case(branches, chosen, own) {
        every cell in own { cell.is_finite() }
      }
    } by {
      if chosen < branches.size {
        group = branches[chosen].group
        fields_are_finite(group, group.slots.size, branch_cells(branches, chosen, own))
      }

      others_are_blank(branches, chosen, branches.size, own)
    }
  }
}

// Of the first `count` cases' fields, only the chosen one's have cells that aren't 0.
pub proof fn others_are_blank(branches: [Branch], chosen: Int, count: Int, cells: [F64]) {
  require is_sound_case(branches, chosen, cells), 0 <= count <= branches.size

  claim every at in branches.size + 1..branch_start(branches, count) {
    cells[at] == 0.0
      or (chosen < count
        and branch_start(branches, chosen) <= at < branch_start(branches, chosen + 1))
  }

  if count > 0 { others_are_blank(branches, chosen, count - 1, cells) }
}
