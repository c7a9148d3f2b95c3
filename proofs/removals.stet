// The lemmas about removing one entry, and about what holds while a range is being removed.
part of nearsorted

proof fn NearSortedMap.removes(self, was: NearSortedMap<K, V>, place: Place, slot: Int) {
  spec leaf = was.tree.leaf_at(place)

  require was.counts_its_keys() and 0 <= slot < leaf.entries.size and @size == was.size - 1
  require @has_entries(was, place, leaf.entries[..slot] + leaf.entries[slot + 1..])
  require identical(@keys, was.keys.without(leaf.entries[slot].key))

  claim identical(was.value_of(leaf.entries[slot].key), some(leaf.entries[slot].value))
  claim every key: K {
    identical(@value_of(key), if key == leaf.entries[slot].key { none } else { was.value_of(key) })
  }

  claim @counts_its_keys()
    and @is_settled_outside(leaf.span)
    and @tree.leaf_at(place).entries.size < @options.capacity
  claim leaf.entries.size == 1 or @is_settled()

  was.tree.is_only_leaf(place)
  leaf.removes(slot)
  @tree.stores(was.tree, place, leaf.entries[slot].key, none)
}

spec fn NearSortedMap.has_stretch(self, stretch: Stretch) -> Bool {
  @tree.has(stretch.place)
    and stretch.start < stretch.end <= @tree.leaf_at(stretch.place).entries.size
}

spec fn NearSortedMap.is_in_stretch(self, key: K, stretch: Stretch) -> Bool {
  @tree.leaf_at(stretch.place).is_among(key, stretch.start, stretch.end)
}

// It has the entries of another map, but for those in one of that map's stretches.
spec fn NearSortedMap.has_lost_stretch(self, was: NearSortedMap<K, V>, stretch: Stretch) -> Bool {
  @counts_its_keys()
    and @options == was.options
    and @size == was.size - (stretch.end - stretch.start)
    and every key: K {
      identical(
        @value_of(key),
        if was.is_in_stretch(key, stretch) { none } else { was.value_of(key) },
      )
    }
}

// It's valid, has another map's counts, and has all its entries but for some in a range.
spec fn NearSortedMap.is_part_way(self, was: NearSortedMap<K, V>, low: K?, high: K?) -> Bool {
  @is_valid() and @options == was.options and @has_counts_of(was) and every key: K {
    identical(@value_of(key), was.value_of(key))
      or (is_in_range(key, low, high) and @value_of(key) is none)
  }
}

spec fn NearSortedMap.has_wider_leaves(self, was: NearSortedMap<K, V>) -> Bool {
  every key: K { @span_for(key).contains(was.span_for(key)) }
}

// Each of another map's leaves is inside one of this map's, and each key that's left is remembered
// if it was.
spec fn NearSortedMap.has_kept_leaves(self, was: NearSortedMap<K, V>) -> Bool {
  @has_wider_leaves(was) and @others.list.size <= was.others.list.size and every key: K {
    @value_of(key) is none or @last_hit_for(key) >= was.last_hit_for(key)
  }
}

// A leaf's entries from this slot on are at least a limit, and no lesser key in the map is.
spec fn NearSortedMap.has_cut_at(self, place: Place, start: Int, low: K?) -> Bool {
  leaf = @tree.leaf_at(place)
  @tree.has(place)
    and start <= leaf.entries.size
    and (every i, entry in leaf.entries { (start <= i) == is_in_range(entry.key, low, none) })
    and (leaf.span.ceiling is none
      or (leaf.span.ceiling is some(high) and is_in_range(high, low, none)))
    and every key: K {
      if leaf.span.floor is some(floor) and key <= floor and is_in_range(key, low, none) {
        @value_of(key) is none
      }
    }
}

// If that's at the leaf's end, it's at the start of the next one too, or else no key is left.
proof fn NearSortedMap.steps_over(self, place: Place, low: K?) {
  spec leaf = @tree.leaf_at(place)

  require @is_settled() and @has_cut_at(place, leaf.entries.size, low)

  claim if @tree.next(place) is some(next) {
    @has_cut_at(next, 0, low) and @tree.leaf_at(next).entries.size > 0
  } else {
    every key: K {
      if is_in_range(key, low, none) { @value_of(key) is none }
    }
  }

  @tree.is_only_leaf(place)

  if @tree.next(place) is some(next) { @tree.is_only_leaf(next) }
}

// A range's first stretch starts there, so the range is empty if that is.
proof fn NearSortedMap.finds_stretch(self, stretch: Stretch, low: K?, high: K?) {
  spec leaf = @tree.leaf_at(stretch.place)

  require @is_settled() and @has_cut_at(stretch.place, stretch.start, low)
  require stretch.start < leaf.entries.size and stretch.end <= leaf.entries.size
  require every i, entry in leaf.entries { (i < stretch.end) == is_in_range(entry.key, none, high) }

  claim every key: K {
    if @is_in_stretch(key, stretch) { is_in_range(key, low, high) }
  }

  claim stretch.start < stretch.end or every key: K {
    if is_in_range(key, low, high) { @value_of(key) is none }
  }

  @tree.is_only_leaf(stretch.place)
}

proof fn NearSortedMap.removes_stretch(self, was: NearSortedMap<K, V>, stretch: Stretch) {
  spec leaf = was.tree.leaf_at(stretch.place)
  spec rest = leaf.without(stretch.start, stretch.end)

  require was.counts_its_keys() and was.has_stretch(stretch)
  require @has_entries(was, stretch.place, rest.entries)
  require @size == was.size - (stretch.end - stretch.start)
  require identical(@keys, leaf.keys_without(was.keys, stretch.start, stretch.end))

  claim @has_lost_stretch(was, stretch)
  claim @is_settled_outside(leaf.span) and (rest.entries.size == 0 or @is_settled())

  was.tree.is_only_leaf(stretch.place)
  leaf.removes_between(stretch.start, stretch.end)
  prove every entry in leaf.entries { was.value_of(entry.key) is not none }
  leaf.drops_keys(was.keys, stretch.start, stretch.end)
}

proof fn NearSortedMap.counts_range(self, was: NearSortedMap<K, V>, low: K?, high: K?) {
  require was.counts_its_keys() and @counts_its_keys()
  require every key: K {
    (@value_of(key) is none) == (is_in_range(key, low, high) or was.value_of(key) is none)
  }

  claim @size == was.size - was.count_in_range(low, high)

  sizes_add_up(was.keys, @keys, was.keys.filter(key => is_in_range(key, low, high)))
}

proof fn sizes_add_up<K: Key>(whole: SpecSet<K>, kept: SpecSet<K>, gone: SpecSet<K>) {
  require every key: K {
    Int(whole.has(key)) == Int(kept.has(key)) + Int(gone.has(key))
  }

  claim whole.size() == kept.size() + gone.size()

  pigeonhole(whole.keys(), key => key, kept.keys() + gone.keys())
  pigeonhole(kept.keys() + gone.keys(), key => key, whole.keys())
}

proof fn NearSortedMap.keeps_survivors(self, was: NearSortedMap<K, V>) {
  require @is_valid() and @has_kept_leaves(was)

  claim @remembers_survivors(was)

  prove every kept: K {
    every key: K {
      if @span_for(kept).covers(key) { @trail_for(key) == @trail_for(kept) }
    }
  } by {
    @shows_focus(kept)
  }
}
