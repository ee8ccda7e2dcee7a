// The names that training found in one field, split into the common ones and the rare ones.
import json { Json }

// A name needs this many training records to get a column of its own.
pub type MinCount = Int where it >= 1

// These are shared, since every decoded rare value lists them, and there can be very many.
pub type Candidates = Frozen<Set<Text>>

// The common names are in the order of their columns. Since `==` ignores a Set's order, that order
// has to be fixed, or two equal layouts could encode differently.
pub type Vocabulary { pub readonly common: Set<Text>, pub readonly rare: Candidates }
  where common.keys().is_sorted(), "must list its common names in order",
    common.all(name => not rare.value.has(name)), "can't have a name that's common and rare"

pub Vocabulary is Equal
pub Vocabulary is Json

// A common name comes with its position among the common names.
pub type Standing = common(Size) | rare | unseen

// `counts` says how many training records had each name.
pub fn Vocabulary.learn(counts: Map<Text, Int>, min_count: MinCount) -> Vocabulary {
  claim every name: Text {
    result.rare.value.has(name) == (counts.get(name) is some(count) and count < min_count)
  }

  claim every name: Text {
    result.common.has(name) == (counts.get(name) is some(count) and count >= min_count)
  }

  names = counts.keys().sorted()
  Vocabulary {
    common: Set.of(names.filter(name => counts[name] >= min_count)),
    rare: Frozen.of(Set.of(names.filter(name => counts[name] < min_count))),
  }
}

pub fn Vocabulary.standing(self, name: Str) -> Standing {
  claim match result {
    :common(position) => position < @common.size and @common.key_at(position) == name
    :rare => @rare.value.has(name) and not @common.has(name)
    :unseen => not @rare.value.has(name) and not @common.has(name)
  }

  if @common.position(name) is some(position) { return :common(position) }
  if @rare.value.has(name) { :rare } else { :unseen }
}

pub fn Vocabulary.has_pool(self) -> Bool { not @rare.value.is_empty() }

// A category and a set have the same columns: one for each common name, one for the pool if there
// is one, and one for unseen names.
pub fn width(names: Vocabulary) -> Size {
  names.common.size + if names.has_pool() { 2 } else { 1 }
}

pub fn position_of(names: Vocabulary, name: Str) -> Size {
  match names.standing(name) {
    :common(position) => position
    :rare => names.common.size
    :unseen => width(names) - 1
  }
}

pub spec fn Vocabulary.lacks(self, name: Str) -> Bool {
  not @common.has(name) and not @rare.value.has(name)
}

// Different names share a column only if both are rare or both are unseen.
pub proof fn only_pools_are_shared(names: Vocabulary, first: Str, second: Str) {
  require first != second, position_of(names, first) == position_of(names, second)

  claim not names.common.has(first) and not names.common.has(second)
  claim names.rare.value.has(first) == names.rare.value.has(second)
}
