// What holds a scan together, and the lemmas about that.
part of scan

// Returns the number of the slice's entries that haven't been read.
spec fn Scan.left(self) -> Int {
  if @at <= @stop { @stop - @at } else { @at - @stop }
}

// These are the limits of what's left to read, with the rest of the slice given back.
spec fn Scan.low(self) -> Cut {
  Cut { leaf: @start.leaf, slot: @start.slot - if @is_descending { 0 } else { @left() } }
}

spec fn Scan.high(self) -> Cut {
  Cut { leaf: @end.leaf, slot: @end.slot + if @is_descending { @left() } else { 0 } }
}

// The rest of the slice is the entries next to the range, in the order that they're to be read.
spec fn Scan.has_sound_slice(self) -> Bool {
  entries = @tree.leaf_at(if @is_descending { @end.leaf } else { @start.leaf }).entries
  (@at == @stop or @step == if @at < @stop { 1 } else { -1 }) and every back in 1..=@left() {
    identical(
      @slice.get(if @step == 1 { @stop - back } else { @stop + back }),
      entries.get(if @is_descending { @end.slot + back - 1 } else { @start.slot - back }),
    )
  }
}

// It has no slice, and its limits are written in the usual way.
spec fn Scan.is_plain(self) -> Bool {
  @is_valid() and @at == @stop and is_usual(@tree, @start.cut()) and is_usual(@tree, @end.cut())
}

// A position, which may also be written as the end of a leaf that isn't the last.
spec data Cut { leaf: Place, slot: Int }

spec fn Position.cut(self) -> Cut { Cut { leaf: @leaf, slot: @slot } }

spec fn is_inside<K: Key + Ordered + Copy + Owned, V: Owned>(tree: Tree<K, V>, cut: Cut) -> Bool {
  tree.has(cut.leaf) and 0 <= cut.slot <= tree.leaf_at(cut.leaf).entries.size
}

spec fn is_usual<K: Key + Ordered + Copy + Owned, V: Owned>(tree: Tree<K, V>, cut: Cut) -> Bool {
  leaf = tree.leaf_at(cut.leaf)
  is_inside(tree, cut) and (cut.slot < leaf.entries.size or leaf.span.ceiling is none)
}

// Whether a key is in the tree, at or after a cut.
spec fn is_from<K: Key + Ordered + Copy + Owned, V: Owned>(
  tree: Tree<K, V>,
  cut: Cut,
  key: K,
) -> Bool {
  leaf = tree.leaf_at(cut.leaf)
  tree.value_of(key) is not none
    and if leaf.entries.get(cut.slot) is some(entry) {
      entry.key <= key
    } else {
      leaf.span.ceiling is some(high) and high < key
    }
}

spec fn is_up_to<K: Key + Ordered + Copy + Owned, V: Owned>(
  tree: Tree<K, V>,
  a: Cut,
  b: Cut,
) -> Bool {
  every key: K {
    if is_from(tree, b, key) { is_from(tree, a, key) }
  }
}

spec fn is_same_cut<K: Key + Ordered + Copy + Owned, V: Owned>(
  tree: Tree<K, V>,
  a: Cut,
  b: Cut,
) -> Bool {
  every key: K { is_from(tree, a, key) == is_from(tree, b, key) }
}

// A leaf has just those of the tree's keys that it covers.
proof fn reads_leaf<K: Key + Ordered + Copy + Owned, V: Owned>(tree: Tree<K, V>, place: Place) {
  require tree.is_dense() and tree.has(place)

  spec leaf = tree.leaf_at(place)

  claim leaf.is_sound()
    and leaf.span.is_proper()
    and (leaf.entries.size > 0 or leaf.span == Span {})
  claim every key: K {
    if leaf.span.covers(key) { identical(tree.value_of(key), value_in(leaf.entries, key)) }
  }

  tree.is_only_leaf(place)
}

// Moving a cut past an entry leaves out just that entry's key.
proof fn passes_entry<K: Key + Ordered + Copy + Owned, V: Owned>(tree: Tree<K, V>, cut: Cut) {
  spec entries = tree.leaf_at(cut.leaf).entries

  require tree.is_dense() and tree.has(cut.leaf) and 0 <= cut.slot < entries.size

  claim identical(tree.value_of(entries[cut.slot].key), some(entries[cut.slot].value))
  claim every key: K {
    is_from(tree, Cut { ..cut, slot: cut.slot + 1 }, key)
      == (tree.value_of(key) is not none and entries[cut.slot].key < key)
  }

  reads_leaf(tree, cut.leaf)
}

// The end of a leaf is the start of the next.
proof fn crosses_leaves<K: Key + Ordered + Copy + Owned, V: Owned>(
  tree: Tree<K, V>,
  lower: Place,
  upper: Place,
) {
  require tree.is_dense() and tree.are_neighbors(lower, upper)

  claim tree.leaf_at(lower).entries.size > 0 and tree.leaf_at(upper).entries.size > 0
  claim is_same_cut(
    tree,
    Cut { leaf: lower, slot: tree.leaf_at(lower).entries.size },
    Cut { leaf: upper, slot: 0 },
  )

  reads_leaf(tree, lower)
  reads_leaf(tree, upper)
}

// Cuts come in the order of their leaves, and then of their slots.
proof fn orders_cuts<K: Key + Ordered + Copy + Owned, V: Owned>(tree: Tree<K, V>, a: Cut, b: Cut) {
  require tree.is_dense() and is_inside(tree, a) and is_inside(tree, b)

  spec is_earlier = if a.leaf == b.leaf {
    a.slot <= b.slot
  } else {
    tree.leaf_at(a.leaf).span.is_before(tree.leaf_at(b.leaf).span)
  }

  claim if is_earlier { is_up_to(tree, a, b) }
  claim if is_usual(tree, b) and is_up_to(tree, a, b) { is_earlier }

  reads_leaf(tree, a.leaf)
  reads_leaf(tree, b.leaf)
  tree.leaves_are_apart(a.leaf, b.leaf)
  if b.slot < tree.leaf_at(b.leaf).entries.size { passes_entry(tree, b) }
}
