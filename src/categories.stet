// A category's columns: one for each common name, one for the pool of rare names if there are any,
// and one for unseen names.
import ./columns { Meaning }
import ./decoded { Decoded }
import ./indicators { hot_position, is_one_hot }
import ./vocabulary { Vocabulary }

pub fn meanings(names: Vocabulary) -> List<Meaning> {
  var all = names.common.map(name => Meaning.category(name))
  if names.has_pool() { all.push(:rare(names.rare)) }
  all.push(:unseen)
  all
}

pub fn decode(names: Vocabulary, cells: [F64]) -> Decoded {
  require cells.size == vocabulary.width(names)

  claim every name: Text {
    if is_one_hot(cells, vocabulary.position_of(names, name)) {
      succeeds and tells(names, result, name)
    }
  }

  claim if (any at in 0..cells.size { is_one_hot(cells, at) }) { succeeds }

  position = hot_position(cells)
  if position < names.common.size { return :exact(:category(names.common.key_at(position))) }
  if position == cells.size - 1 { return :unseen }

  pool = names.rare.value
  if pool.size == 1 { :exact(:category(pool.key_at(0))) } else { :one_of(names.rare) }
}

// What's decoded is true of the name. It comes back exactly unless it's unseen or shares the pool.
pub spec fn tells(names: Vocabulary, decoded: Decoded, name: Str) -> Bool {
  match decoded {
    :exact(:category(exact)) => exact == name
    :one_of(candidates) => candidates.value.has(name)
      and identical(candidates.value, names.rare.value)
      and candidates.value.size > 1
    :unseen => names.lacks(name)
    else => false
  }
}
