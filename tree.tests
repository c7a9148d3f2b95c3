import ./leaf { Entry }

fn push(edit tree: Tree<Int, ()>, key: Int) {
  edit last = tree.open(tree.last())
  last.insert(last.size(), Entry { key, value: () })
}

test "a split gives the keys between its two parts to the upper one" {
  var tree = Tree<Int, ()>.new(4)
  for key in [10, 20, 30] { push(edit tree, key) }
  tree.split(tree.last(), 2)
  expect tree.find(20) == tree.first() and tree.find(21) == tree.last()
  expect tree.current_span.covers(21) and not tree.current_span.covers(20)
}

test "a steady turnover of leaves needs no more links" {
  var tree = Tree<Int, ()>.new(4)
  for key in 0..100 {
    push(edit tree, key)
    tree.split(tree.last(), 1)
    if key >= 5 { tree.merge_into_next(tree.first()) }
  }

  expect tree.links.size <= 3 and tree.size_of(tree.first()) == 96
}

test "twigs well behind the trend are sealed, and a change unseals only its own" {
  var tree = Tree<Int, ()>.new(4)
  for key in 0..40 {
    push(edit tree, key)
    tree.split(tree.last(), 1)
  }

  sealed = tree.links.count(link => link.twig.is_sealed())
  expect sealed == tree.links.size - 2
  for key in 0..40 { expect tree.get(key) is not none }
  expect tree.open(tree.find(10)).remove(0).key == 10
  expect tree.links.count(link => link.twig.is_sealed()) == sealed - 1
  for key in 0..40 { expect (tree.get(key) is none) == (key == 10) }
}

test "twigs join as their leaves merge, from either side" {
  var tree = Tree<Int, ()>.new(16)
  for key in 0..80 {
    push(edit tree, key)
    tree.split(tree.last(), 1)
  }

  // Each twig but the last has 8 leaves, which become one. No merge is across two twigs.
  var groups = List.filled_by(8, i => 8 * i)
  expect tree.links.size == 10 and groups.all(key => tree.find(key).at == 0)
  if each(false, true) { groups.reverse() }
  for key in groups {
    for _ in 0..7 { tree.merge_into_next(tree.find(key)) }
  }

  expect tree.find(0).twig == tree.find(63).twig and tree.find(63).at == 7
}
