// Says which vectors have, in each field's columns, what some value encodes as. Only claims use
// this.
import ./codecs { Codec, Group, Slot }
import ./indicators { is_blank, is_one_hot }
import ./sets
import ./variants { Branch }
import ./vectors { branch_cells, branches_end, slot_cells }

pub spec fn is_sound(group: Group, cells: [F64]) -> Bool {
  cells.size == group.width
    and every at, slot in group.slots { is_sound_slot(slot, slot_cells(group, at, cells)) }
}

pub spec fn is_sound_slot(slot: Slot, cells: [F64]) -> Bool {
  if cells.size != slot.width() { return false }
  own = cells[..slot.codec.width()]
  if slot.is_optional and cells[own.size] != 0.0 {
    cells[own.size] == 1.0 and is_blank(own)
  } else {
    is_sound_codec(slot.codec, own)
  }
}

pub spec fn is_sound_codec(codec: Codec, cells: [F64]) -> Bool {
  cells.size == codec.width() and match codec {
    :flag => cells[0] == 0.0 or cells[0] == 1.0
    :number(scaled) => scaled.has_cell(cells[0])
    :binned(bins) => bins.is_sound(cells)
    :category(_) => any at in 0..cells.size { is_one_hot(cells, at) }
    :set(names) => sets.is_sound(names, cells)
    :variant(branches) => any chosen in 0..=branches.size { is_sound_case(branches, chosen, cells) }
  }
}

pub spec fn is_sound_case(branches: [Branch], chosen: Int, cells: [F64]) -> Bool {
  if cells.size != branches_end(branches) { return false }
  is_one_hot(cells[..branches.size + 1], chosen) and every at, branch in branches {
    if at == chosen {
      is_sound(branch.group, branch_cells(branches, at, cells))
    } else {
      is_blank(branch_cells(branches, at, cells))
    }
  }
}
