import ./leaf { Entry }

test "a steady turnover of leaves needs no more links" {
  var tree = Tree<Int, ()>.new(4)
  for key in 0..100 {
    edit last = tree.leaf(tree.last)
    last.insert(last.size(), Entry { key, value: () })
    tree.merge_into_next(tree.split(tree.last, 1))
  }

  expect tree.links.size == 2 and tree.first == tree.last and tree.leaf(tree.last).size() == 100
}
