// Says what snapping may change in a vector that's already some record's: a clipped number's cell
// is held between those of its range's ends, and every other cell stays. Only claims use this.
import ./vectors { branch_cells, branch_start, branches_end, slot_cells, slot_start }
import ../codecs { Codec, Group, Slot }
import ../variants { Branch }

// `held` is `cells` after that. So a vector that's held as itself has no cell outside a range.
pub spec fn is_held(group: Group, cells: [F64], held: [F64]) -> Bool {
  cells.size == group.width and held.size == group.width and every at, slot in group.slots {
    is_held_slot(slot, slot_cells(group, at, cells), slot_cells(group, at, held))
  }
}

pub spec fn is_held_slot(slot: Slot, cells: [F64], held: [F64]) -> Bool {
  if cells.size != slot.width() or held.size != slot.width() { return false }
  end = slot.codec.width()
  if slot.is_optional and cells[end] != 0.0 { return are_equal(held, cells) }
  is_held_codec(slot.codec, cells[..end], held[..end])
    and (not slot.is_optional or held[end] == 0.0)
}

pub spec fn is_held_codec(codec: Codec, cells: [F64], held: [F64]) -> Bool {
  cells.size == codec.width() and held.size == codec.width() and match codec {
    :number(scaled) => held[0] == scaled.scale.held(cells[0])
    :variant(branches) => is_held_case(branches, cells, held)
    else => are_equal(held, cells)
  }
}

pub spec fn is_held_case(branches: [Branch], cells: [F64], held: [F64]) -> Bool {
  if cells.size != branches_end(branches) or held.size != cells.size { return false }
  are_equal(held[..branches.size + 1], cells[..branches.size + 1])
    and every at, branch in branches {
      if cells[at] == 1.0 {
        is_held(branch.group, branch_cells(branches, at, cells), branch_cells(branches, at, held))
      } else {
        are_equal(branch_cells(branches, at, held), branch_cells(branches, at, cells))
      }
    }
}

spec fn are_equal(a: [F64], b: [F64]) -> Bool {
  a.size == b.size and every at in 0..a.size { a[at] == b[at] }
}

// A vector is only held one way, as far as its first `count` fields go.
pub proof fn fields_agree(group: Group, count: Int, cells: [F64], a: [F64], b: [F64]) {
  require is_held(group, cells, a), is_held(group, cells, b), 0 <= count <= group.slots.size

  claim every at in 0..slot_start(group, count) { a[at] == b[at] }

  if count > 0 {
    last = count - 1
    fields_agree(group, last, cells, a, b)
    slots_agree(
      group.slots[last],
      slot_cells(group, last, cells),
      slot_cells(group, last, a),
      slot_cells(group, last, b),
    )
  }
}

proof fn slots_agree(slot: Slot, cells: [F64], a: [F64], b: [F64]) {
  require is_held_slot(slot, cells, a), is_held_slot(slot, cells, b)

  claim are_equal(a, b)

  end = slot.codec.width()
  if slot.codec is :variant(branches) and not (slot.is_optional and cells[end] != 0.0) {
    cases_agree(branches, branches.size, cells[..end], a[..end], b[..end])
  }
}

proof fn cases_agree(branches: [Branch], count: Int, cells: [F64], a: [F64], b: [F64]) {
  require is_held_case(branches, cells, a), is_held_case(branches, cells, b)
  require 0 <= count <= branches.size

  claim every at in 0..branch_start(branches, count) { a[at] == b[at] }

  if count > 0 {
    last = count - 1
    cases_agree(branches, last, cells, a, b)
    if cells[last] == 1.0 {
      group = branches[last].group
      fields_agree(
        group,
        group.slots.size,
        branch_cells(branches, last, cells),
        branch_cells(branches, last, a),
        branch_cells(branches, last, b),
      )
    }
  }
}
