fn trees(min_count: MinCount) -> Vocabulary {
  Vocabulary.learn(Map.of_pairs([("oak", 3), ("elm", 1), ("ash", 2)]), min_count)
}

test "a name is rare only when its count is below the minimum" {
  expect trees(2).standing("elm") == :rare
  expect trees(2).standing("ash") == :common(0)
  expect trees(3).standing("ash") == :rare
}

test "common names are numbered in sorted order" {
  expect ["ash", "elm", "oak"].map(name => trees(1).standing(name))
    == [:common(0), :common(1), :common(2)]
}

test "a name that training never saw is unseen, and not rare" {
  expect trees(each(1..5)).standing(each("yew", "Oak", "")) == :unseen
}

test "there's a pool only if some name is rare" {
  expect trees(2).has_pool() and not trees(1).has_pool()
}
