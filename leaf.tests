fn leaf_of(keys: [Int]) -> Leaf<Int, Text> {
  var leaf = Leaf<Int, Text>.new()
  for key in keys {
    leaf.insert(leaf.slot_for(key), Entry { key, value: "#{key}" })
  }

  leaf
}

fn keys_of(leaf: Leaf<Int, Text>) -> List<Int> { leaf.entries.map(entry => entry.key) }

test "a leaf keeps its entries in order, and finds them" {
  leaf = leaf_of([30, 10, 20])
  expect keys_of(leaf) == [10, 20, 30]
  expect leaf.get(20) == "#20" and leaf.get(25) is none and leaf.get(31) is none
}

test "a key fits only at its own slot, and only if it's new" {
  leaf = leaf_of([10, 20])
  slot = each(0..=2)
  expect leaf.fits_at(slot, 5) == (slot == 0)
  expect leaf.fits_at(slot, 15) == (slot == 1)
  expect leaf.fits_at(slot, 25) == (slot == 2)
  expect not leaf.fits_at(slot, 20)
}

test "a split moves the first entries, and an append puts them together again" {
  var upper = leaf_of([10, 20, 30])
  var lower = upper.split_lower(2)
  expect keys_of(lower) == [10, 20] and keys_of(upper) == [30]
  lower.append(upper)
  expect keys_of(lower) == [10, 20, 30]
}
