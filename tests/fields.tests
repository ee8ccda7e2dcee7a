import vectorize { Layout, Record }
import ./helpers/trees { oak, tree_fields }

test "columns follow the order of the description, and not of the record" {
  record = Record.new().category("soil", "clay").category("tree", "oak")
  layout = Layout.learn(tree_fields(), [record])
  expect layout.names() == ["tree=oak", "tree:unseen", "soil=clay", "soil:unseen", "soil:missing"]
  expect layout.encode(record) == [1.0, 0.0, 1.0, 0.0, 0.0]
}

test "setting a field to none takes it out of the record" {
  expect oak().category("soil", "clay").category("soil", none) == oak()
}

test "with no training records, every category is unseen" {
  expect Layout.learn(tree_fields(), []).encode(oak()) == [1.0, 0.0, 1.0]
}

test "a layout with no fields has no columns, and takes the empty record and vector" {
  layout = Layout.learn([], [])
  expect layout.columns() == [] and layout.encode(Record.new()) == []
  expect layout.decode([]).values.is_empty() and layout.profile([]).fields.is_empty()
  expect layout.snap([]) == []
}
