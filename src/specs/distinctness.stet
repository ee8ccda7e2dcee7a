// Proves that missing, unseen and zero values never encode alike.
import ./vectors { branch_cells, is_encoded, is_encoded_codec, is_encoded_slot, slot_cells }
import ../codecs { Codec, Group, Slot }
import ../indicators { is_blank }
import ../records { Record, Value }
import ../scales { clipping_leaves_zero_alone }
import ../sets

spec type Status = missing | unseen | zero | other

// `false` and the empty set count as zeros, and a set is unseen if any member is. A scaled number
// has no column for being unseen, so an unseen one counts as any other that isn't zero.
spec fn status(codec: Codec, value: Value?) -> Status {
  match (codec, value) {
    (_, none) => :missing
    (_, some(:flag(false))) => :zero
    (_, some(:number(number))) if number == 0.0 => :zero
    (_, some(:set(members))) if members.is_empty() => :zero
    (:binned(bins), some(:number(number))) if bins.is_outside(number) => :unseen
    (:category(names), some(:category(name))) if names.lacks(name) => :unseen
    (:set(names), some(:set(members))) if members.any(name => names.lacks(name)) => :unseen
    (:variant(branches), some(:case(case, _))) if branches.all(each => each.name != case) => :unseen
    else => :other
  }
}

// Each field has the same status in both records, and so do the fields of their variants' cases.
pub spec fn agree(group: Group, first: Record, second: Record) -> Bool {
  every slot in group.slots {
    values_agree(slot.codec, first.values.get(slot.name), second.values.get(slot.name))
  }
}

spec fn values_agree(codec: Codec, first: Value?, second: Value?) -> Bool {
  if status(codec, first) != status(codec, second) { return false }
  (:variant(branches), some(:case(case, fields)), some(:case(other_case, other_fields))) =
    (codec, first, second) else return true
  every branch in branches {
    if branch.name == case {
      other_case == case and agree(branch.group, fields, other_fields)
    }
  }
}

// Records whose vectors are equal agree. The next two lemmas say the same of one field.
pub proof fn alike_records_agree(group: Group, first: Record, second: Record, a: [F64], b: [F64]) {
  require is_encoded(group, first, a), is_encoded(group, second, b), a == b

  claim agree(group, first, second)

  prove every at, slot in group.slots {
    values_agree(slot.codec, first.values.get(slot.name), second.values.get(slot.name))
  } by {
    alike_slots_agree(
      slot,
      first.values.get(slot.name),
      second.values.get(slot.name),
      slot_cells(group, at, a),
      slot_cells(group, at, b),
    )
  }
}

proof fn alike_slots_agree(slot: Slot, first: Value?, second: Value?, a: [F64], b: [F64]) {
  require is_encoded_slot(slot, first, a), is_encoded_slot(slot, second, b), a == b

  claim values_agree(slot.codec, first, second)

  if first is some(one) and second is some(other) {
    alike_values_agree(slot.codec, one, other, a[..slot.codec.width()], b[..slot.codec.width()])
  }
}

proof fn alike_values_agree(codec: Codec, first: Value, second: Value, a: [F64], b: [F64]) {
  require is_encoded_codec(codec, first, a), is_encoded_codec(codec, second, b), a == b

  claim values_agree(codec, first, second)

  cells_show_status(codec, first, a)
  cells_show_status(codec, second, b)
  prove shown_status(codec, a) == shown_status(codec, b)
  if codec is :variant(branches)
      and first is :case(case, fields)
      and second is :case(other_case, other_fields) {
    chosen = branches.find_where(branch => branch.name == case) else branches.size
    prove a[chosen] == 1.0
    prove chosen == (branches.find_where(branch => branch.name == other_case) else branches.size)
    prove branches.all_distinct(branch => branch.name)
    if chosen < branches.size {
      alike_records_agree(
        branches[chosen].group,
        fields,
        other_fields,
        branch_cells(branches, chosen, a),
        branch_cells(branches, chosen, b),
      )
    }
  }
}

// Reads the status of a field that isn't missing from its cells alone.
spec fn shown_status(codec: Codec, cells: [F64]) -> Status {
  require cells.size == codec.width()

  last = cells.size - 1
  match codec {
    :flag if cells[0] == 0.0 => :zero
    :number(scaled) if cells[0] == scaled.scale.apply(0.0) => :zero
    :binned(_) if cells[0] == 1.0 => :zero
    :set(_) if is_blank(cells) => :zero
    :binned(_) if cells[1] == 1.0 or cells[last] == 1.0 => :unseen
    :category(_) | :set(_) if cells[last] != 0.0 => :unseen
    :variant(branches) if cells[branches.size] == 1.0 => :unseen
    else => :other
  }
}

proof fn cells_show_status(codec: Codec, value: Value, cells: [F64]) {
  require is_encoded_codec(codec, value, cells)

  claim shown_status(codec, cells) == status(codec, value)

  if codec is :number(scaled) and value is :number(number) and number != 0.0 {
    clipping_leaves_zero_alone(scaled.scale, number)
  }

  if codec is :set(names) and value is :set(members) { sets.cells_show(names, members, cells) }
}
