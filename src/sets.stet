// A set's columns: one for each common name, one that counts its rare members if training found any
// rare names, and one that counts its unseen members. An empty set is all zeros.
import ./averages { Weight }
import ./columns { Meaning }
import ./decoded { Decoded, PartialSet }
import ./errors { Error }
import ./indicators { is_blank, is_on }
import ./profiles { SetSummary }
import ./vocabulary { Vocabulary }

pub fn meanings(names: Vocabulary) -> List<Meaning> {
  var all = names.common.map(name => Meaning.member(name))
  if names.has_pool() { all.push(:rare_count(names.rare)) }
  all.push(:unseen_count)
  all
}

pub fn encode(names: Vocabulary, members: Set<Text>, edit cells: [F64]) {
  require cells.size == vocabulary.width(names)

  claim if is_blank(old cells) { is_encoded(names, members, cells) }

  spec var done = 0
  for name in members {
    invariant if is_blank(old cells) {
      every at, cell in cells { cell == F64(tally(names, members.keys()[..done], at)) }
    }

    position = vocabulary.position_of(names, name)
    proof adding_one_is_exact(tally(names, members.keys()[..done], position))
    cells[position] += 1.0
    spec done += 1
  }
}

pub fn decode(names: Vocabulary, cells: [F64]) -> Decoded {
  require cells.size == vocabulary.width(names)

  claim every members: Set<Text> {
    if is_encoded(names, members, cells) { succeeds and tells(names, result, members) }
  }

  claim if is_sound(names, cells) { succeeds }

  prove every members: Set<Text> {
    if is_encoded(names, members, cells) { are_counted(names, members, cells) }
  } by {
    cells_count(names, members, cells)
  }

  var known = Set<Text>()
  for position, cell in cells[..names.common.size] {
    invariant every name: Text {
      known.has(name)
        == (names.common.position(name) is some(at) and at < position and cells[at] == 1.0)
    }

    if is_on(cell) { known.add(names.common.key_at(position)) }
  }

  pool = names.rare.value
  var rare_count = if names.has_pool() { count_in(cells[names.common.size], pool.size) } else { 0 }
  unseen_count = count_in(cells[cells.size - 1], Int.max_value())

  // A set that has as many rare members as there are rare names has them all.
  if rare_count == pool.size {
    known.add_all(pool)
    rare_count = 0
  }

  if rare_count == 0 and unseen_count == 0 { return :exact(:set(known)) }
  candidates = if rare_count > 0 { names.rare } else { Frozen.of(Set<Text>()) }
  :partial_set(PartialSet { known, rare_count, candidates, unseen_count })
}

fn count_in(cell: F64, most: Int) -> Int {
  claim every count in 0..=Size.max_items() {
    if count <= most and cell == F64(count) { succeeds and result == count }
  }

  claim if is_count(cell, most) { succeeds }

  if cell.to_int(0, most) is some(count) and F64(count) == cell { return count }
  fail Error { reason: :malformed }
}

pub fn profile(names: Vocabulary, cells: [F64], weight: Weight) -> SetSummary {
  require cells.size == vocabulary.width(names)

  var members = Map<Text, F64>()
  for position, cell in cells[..names.common.size] {
    members[names.common.key_at(position)] = weight.share(cell)
  }

  rare_count = mean_rare_count(names, cells, weight)
  unseen_count = mean_unseen_count(cells, weight)
  SetSummary { members, rare_count, pool: names.rare, unseen_count }
}

pub fn snap(names: Vocabulary, cells: [F64], weight: Weight, edit snapped: [F64]) {
  require cells.size == vocabulary.width(names), snapped.size == cells.size

  claim if succeeds { is_sound(names, snapped) }
  claim if weight.is_whole() and is_sound(names, cells) { succeeds and snapped == cells }

  for position in 0..names.common.size {
    invariant every cell in snapped[..position] { cell == 0.0 or cell == 1.0 }
    invariant if weight.is_whole() and is_sound(names, cells) {
      snapped[..position] == cells[..position]
    }

    snapped[position] = weight.majority(cells[position])
  }

  if names.has_pool() {
    snapped[names.common.size] = nearest_count(mean_rare_count(names, cells, weight))
  }

  snapped[cells.size - 1] = nearest_count(mean_unseen_count(cells, weight))
}

// A half goes down. Decoding gives a count as an Int, so it has to fit in one.
fn nearest_count(mean: F64) -> F64 {
  claim if is_count(mean, Int.max_value()) { succeeds and result == mean }
  claim if succeeds and mean >= 0.0 { is_count(result, Int.max_value()) }
  claim every most in 0..=Size.max_items() {
    if 0.0 <= mean <= F64(most) { succeeds and is_count(result, most) }
  }

  prove if mean >= 0.0 and mean.to_int() is some(whole) { F64(whole) == mean.floor() }
  count = if mean - mean.floor() > 0.5 { mean.round() } else { mean.floor() }
  if count.to_int() is none { fail Error { reason: :too_large } }
  count
}

fn mean_rare_count(names: Vocabulary, cells: [F64], weight: Weight) -> F64 {
  require cells.size == vocabulary.width(names)

  if not names.has_pool() { return 0.0 }
  weight.count(cells[names.common.size], F64(names.rare.value.size))
}

fn mean_unseen_count(cells: [F64], weight: Weight) -> F64 {
  require not cells.is_empty()

  mean = weight.count(cells[cells.size - 1], F64.infinity())
  if not mean.is_finite() { fail Error { reason: :too_large } }
  mean
}

// Each member is in or out, and each count is whole, with no more rare members than the pool has.
pub spec fn is_sound(names: Vocabulary, cells: [F64]) -> Bool {
  cells.size == vocabulary.width(names)
    and (every cell in cells[..names.common.size] { cell == 0.0 or cell == 1.0 })
    and (not names.has_pool() or is_count(cells[names.common.size], names.rare.value.size))
    and is_count(cells[cells.size - 1], Int.max_value())
}

spec fn is_count(cell: F64, most: Int) -> Bool {
  cell.to_int() is some(count) and 0 <= count <= most and F64(count) == cell
}

// Each cell counts the members that belong in it.
pub spec fn is_encoded(names: Vocabulary, members: Set<Text>, cells: [F64]) -> Bool {
  every at, cell in cells { cell == F64(tally(names, members.keys(), at)) }
}

spec fn tally(names: Vocabulary, members: [Text], position: Int) -> Int {
  claim 0 <= result <= members.size

  members.count(name => vocabulary.position_of(names, name) == position)
}

// What's decoded is true of the set: each member is known, or else counted as rare or as unseen.
// The counts only stand for members that the cells don't settle.
pub spec fn tells(names: Vocabulary, decoded: Decoded, members: Set<Text>) -> Bool {
  match decoded {
    :exact(:set(exact)) => every name: Text { exact.has(name) == members.has(name) }
    :partial_set(PartialSet { known, rare_count, candidates, unseen_count }) => {
      pool = candidates.value
      known.all(name => members.has(name) and not pool.has(name))
        and members.all(name => known.has(name) or pool.has(name) or names.lacks(name))
        and rare_count == count_among(members, pool)
        and unseen_count == count_unseen(members, names)
        and if rare_count > 0 {
          identical(pool, names.rare.value) and rare_count < pool.size
        } else {
          pool.is_empty() and unseen_count > 0
        }
    }
    else => false
  }
}

spec fn count_among(members: Set<Text>, pool: Set<Text>) -> Int {
  members.keys().count(name => pool.has(name))
}

spec fn count_unseen(members: Set<Text>, names: Vocabulary) -> Int {
  members.keys().count(name => names.lacks(name))
}

// A set's cells show whether it's empty, and whether it has an unseen member.
pub proof fn cells_show(names: Vocabulary, members: Set<Text>, cells: [F64]) {
  require cells.size == vocabulary.width(names), is_encoded(names, members, cells)

  claim members.is_empty() == is_blank(cells)
  claim members.any(name => names.lacks(name)) == (cells[cells.size - 1] != 0.0)

  if not members.is_empty() {
    prove tally(names, members.keys(), vocabulary.position_of(names, members.keys()[0])) > 0
  }
}

pub proof fn members_are_sound(names: Vocabulary, members: Set<Text>, cells: [F64]) {
  require cells.size == vocabulary.width(names), is_encoded(names, members, cells)

  claim is_sound(names, cells)

  cells_count(names, members, cells)
}

proof fn adding_one_is_exact(count: Int) {
  require 0 <= count <= 1 << 48

  claim F64(count) + 1.0 == F64(count + 1)
}

// Says what each of a set's cells holds, in the terms that decoding reads it by.
spec fn are_counted(names: Vocabulary, members: Set<Text>, cells: [F64]) -> Bool {
  require cells.size == vocabulary.width(names)

  pool = names.rare.value
  rare_count = count_among(members, pool)
  (every at in 0..names.common.size {
    cells[at] == if members.has(names.common.key_at(at)) { 1.0 } else { 0.0 }
  })
    and (not names.has_pool() or cells[names.common.size] == F64(rare_count))
    and cells[cells.size - 1] == F64(count_unseen(members, names))
    and rare_count <= pool.size
    and (rare_count < pool.size or every name in pool { members.has(name) })
}

proof fn counted_once(members: [Text], member: Text) {
  require members.all_distinct(name => name)

  claim members.count(name => name == member) == Int(members.has(member))
}

proof fn cells_count(names: Vocabulary, members: Set<Text>, cells: [F64]) {
  require cells.size == vocabulary.width(names), is_encoded(names, members, cells)

  claim are_counted(names, members, cells)

  pool = names.rare.value
  prove every at in 0..names.common.size {
    tally(names, members.keys(), at) == Int(members.has(names.common.key_at(at)))
  } by {
    count_same(
      members.keys(),
      name => vocabulary.position_of(names, name) == at,
      name => name == names.common.key_at(at),
    )
    counted_once(members.keys(), names.common.key_at(at))
  }

  if names.has_pool() {
    count_same(
      members.keys(),
      name => vocabulary.position_of(names, name) == names.common.size,
      name => pool.has(name),
    )
  }

  count_same(
    members.keys(),
    name => vocabulary.position_of(names, name) == cells.size - 1,
    name => names.lacks(name),
  )
  pigeonhole(members.keys().filter(name => pool.has(name)), name => name, pool.keys())
}
