// A set's columns: one for each common name, one that counts its rare members if training found any
// rare names, and one that counts its unseen members. An empty set is all zeros.
import ./categories
import ./columns { Meaning }
import ./decoded { Decoded, PartialSet }
import ./errors { Error }
import ./indicators { is_on }
import ./vocabulary { Vocabulary }

pub fn meanings(names: Vocabulary) -> List<Meaning> {
  var all = names.common.map(name => Meaning.member(name))
  if names.has_pool() { all.push(:rare_count(names.rare)) }
  all.push(:unseen_count)
  all
}

pub fn encode(names: Vocabulary, members: Set<Text>, edit cells: [F64]) {
  require cells.size == categories.width(names)

  for name in members { cells[categories.position_of(names, name)] += 1.0 }
}

pub fn decode(names: Vocabulary, cells: [F64]) -> Decoded {
  require cells.size == categories.width(names)

  var known = Set<Text>()
  for position, cell in cells[..names.common.size] {
    if is_on(cell) { known.add(names.common.key_at(position)) }
  }

  pool = names.rare.value
  var rare_count = if names.has_pool() { count_in(cells[names.common.size], pool.size) } else { 0 }
  unseen_count = count_in(cells[cells.size - 1], Int.max_value())

  // A set that has as many rare members as there are rare names has them all.
  if rare_count == pool.size {
    known.add_all(pool)
    rare_count = 0
  }

  if rare_count == 0 and unseen_count == 0 { return :exact(:set(known)) }
  candidates = if rare_count > 0 { names.rare } else { Frozen.of(Set<Text>()) }
  :partial_set(PartialSet { known, rare_count, candidates, unseen_count })
}

fn count_in(cell: F64, most: Int) -> Int {
  if cell.to_int(0, most) is some(count) and F64(count) == cell { return count }
  fail Error { reason: :malformed }
}
