// What holds a map together, and the lemmas about that.
part of nearsorted

// It differs from a map whose current leaf was overfull only in its leaves and its landings.
spec fn NearSortedMap.is_relieving(self, was: NearSortedMap<K, V>) -> Bool {
  was.is_overfull_at(was.tree.current)
    and was.batch.limit == 0
    and identical(self, NearSortedMap {
      ..was,
      tree: @tree,
      trend: @trend,
      front_reserve: unknown_reserve,
    })
    and @trend.patience == was.trend.patience
}

// The current leaf has split in two, and one of the parts is kept as current.
proof fn NearSortedMap.cuts(self, was: NearSortedMap<K, V>, count: Int, kept: View<K, V>) {
  spec leaf = was.current_leaf()

  require @is_relieving(was) and 1 <= count < leaf.entries.size
  require @tree.has_new_leaves(was.tree, leaf.lower(count), leaf.upper(count))
  require identical(kept, leaf.lower(count)) or identical(kept, leaf.upper(count))
  require @current_span() == kept.span

  claim @is_settled() and @has_values_of(was) and identical(@current_leaf(), kept)
  claim if was.is_packed()
      and count == @options.level()
      and identical(kept, leaf.upper(count))
      and @marks().newest == kept.entries.size {
    @is_packed()
  }

  was.tree.is_only_leaf(was.tree.current)
  leaf.cuts(count)
  @tree.splitting_keeps_values(was.tree, was.tree.current, count)
  @tree.is_only_leaf(@tree.current)
}

// Or else it has topped up the leaf before it.
proof fn NearSortedMap.passes_back(self, was: NearSortedMap<K, V>, count: Int) {
  spec leaf = was.current_leaf()
  spec previous = was.tree.before(was.tree.current)
  spec grown = was.tree.leaf_at(previous).joined(leaf.lower(count))

  require @is_relieving(was) and 1 <= count < leaf.entries.size
  require was.tree.are_neighbors(previous, was.tree.current)
  require @tree.has_new_leaves(was.tree, grown, leaf.upper(count))
  require grown.entries.size <= @options.level() and @current_span() == leaf.upper(count).span

  claim @is_settled() and @has_values_of(was) and identical(@current_leaf(), leaf.upper(count))
  claim not was.is_packed()

  was.tree.is_only_leaf(previous)
  @tree.passing_keeps_values(was.tree, previous, was.tree.current, count)
  @tree.is_only_leaf(@tree.current)
}

proof fn NearSortedMap.removes(self, was: NearSortedMap<K, V>, place: Place, slot: Int) {
  spec leaf = was.tree.leaf_at(place)

  require was.counts_its_keys() and 0 <= slot < leaf.entries.size and @size == was.size - 1
  require @has_entries(was, place, leaf.entries[..slot] + leaf.entries[slot + 1..])
  require identical(@keys, was.keys.without(leaf.entries[slot].key))

  claim identical(was.value_of(leaf.entries[slot].key), some(leaf.entries[slot].value))
  claim every key: K {
    identical(@value_of(key), if key == leaf.entries[slot].key { none } else { was.value_of(key) })
  }

  claim @counts_its_keys()
    and @is_settled_outside(leaf.span)
    and @tree.leaf_at(place).entries.size < @options.capacity
  claim leaf.entries.size == 1 or @is_settled()

  was.tree.is_only_leaf(place)
  leaf.removes(slot)
  @tree.stores(was.tree, place, leaf.entries[slot].key, none)
}

proof fn NearSortedMap.starts_with_least(self, first: Place) {
  spec leaf = @tree.leaf_at(first)

  require @is_settled() and @tree.has(first) and leaf.span.floor is none

  claim @is_least(leaf.entries.first())

  @tree.is_only_leaf(first)
}

proof fn NearSortedMap.ends_with_greatest(self, last: Place) {
  spec leaf = @tree.leaf_at(last)

  require @is_settled() and @tree.has(last) and leaf.span.ceiling is none

  claim @is_greatest(leaf.entries.last())

  @tree.is_only_leaf(last)
}

internal proof fn NearSortedMap.shows_move(self, was: NearSortedMap<K, V>, entry: Entry<K, V>) {
  require was.is_valid() and @is_valid() and @has_predicted(was, entry) and @moves() != was.moves()

  claim @current_span().covers(entry.key) or @current_span().floor == entry.key

  landed = was.tree.leaf_for(entry.key)
  slot = landed.rank(entry.key)
  landed.inserts(slot, entry)

  // Any split that follows the move is at or before that entry, or well after it.
  @focus().follows_move(landed.with_entry(slot, entry), slot, @options.capacity)
}

// A key is in the same leaf as the greatest one below it, or in the next, since no leaf is empty.
internal proof fn NearSortedMap.lands_near(self, lower: K, upper: K) {
  require @is_valid() and lower < upper and @has_none_between(lower, upper)

  claim @span_for(upper).is_near(@span_for(lower))

  @tree.leaves_are_apart(@tree.place_for(lower), @tree.place_for(upper))
  if @span_for(upper).floor is some(low) and @span_for(lower).ceiling is some(high) and high < low {
    between = @tree.leaf_for(low)
    @tree.is_only_leaf(@tree.place_for(low))
    prove between.is_sound() and between.entries.size > 0
    prove @value_of(between.entries[0].key) is not none
  }
}

internal spec fn NearSortedMap.is_revalued(self, was: NearSortedMap<K, V>, key: K) -> Bool {
  identical(self, NearSortedMap { ..was, tree: @tree }) and @tree.is_revalued(was.tree, key)
}

internal proof fn NearSortedMap.revalues(self, was: NearSortedMap<K, V>, key: K) {
  require was.is_valid() and @is_revalued(was, key)

  claim @is_valid() and @size == was.size and every other: K {
    other == key or identical(@value_of(other), was.value_of(other))
  }

  claim @has_counts_of(was) and @current_span() == was.current_span() and @has_trails_of(was)

  @tree.revalues(was.tree, key)
}
