// A category's columns: one for each common name, one for the pool of rare names if there are any,
// and one for unseen names.
import ./columns { Meaning }
import ./decoded { Decoded }
import ./indicators { hot_position, is_one_hot }
import ./vocabulary { Vocabulary }

pub fn width(names: Vocabulary) -> Size {
  names.common.size + if names.has_pool() { 2 } else { 1 }
}

pub fn meanings(names: Vocabulary) -> List<Meaning> {
  var all = names.common.map(name => Meaning.category(name))
  if names.has_pool() { all.push(:rare(names.rare)) }
  all.push(:unseen)
  all
}

pub fn position_of(names: Vocabulary, name: Str) -> Size {
  match names.standing(name) {
    :common(position) => position
    :rare => names.common.size
    :unseen => width(names) - 1
  }
}

pub fn decode(names: Vocabulary, cells: [F64]) -> Decoded {
  require cells.size == width(names)

  claim every name: Text {
    if is_one_hot(cells, position_of(names, name)) { succeeds and tells(names, result, name) }
  }

  claim if (any at in 0..cells.size { is_one_hot(cells, at) }) { succeeds }

  position = hot_position(cells)
  if position < names.common.size { return :exact(:category(names.common.key_at(position))) }
  if position == cells.size - 1 { return :unseen }

  pool = names.rare.value
  if pool.size == 1 { :exact(:category(pool.key_at(0))) } else { :one_of(names.rare) }
}

// What's decoded is true of the name. It comes back exactly unless it's unseen or shares the pool.
pub spec fn tells(names: Vocabulary, decoded: Decoded, name: Str) -> Bool {
  match decoded {
    :exact(:category(exact)) => exact == name
    :one_of(candidates) => candidates.value.has(name)
      and identical(candidates.value, names.rare.value)
      and candidates.value.size > 1
    :unseen => names.lacks(name)
    else => false
  }
}

// Different names share a column only if both are rare or both are unseen.
pub proof fn only_pools_are_shared(names: Vocabulary, first: Str, second: Str) {
  require first != second, position_of(names, first) == position_of(names, second)

  claim not names.common.has(first) and not names.common.has(second)
  claim names.rare.value.has(first) == names.rare.value.has(second)
}
