// What holds a map together, and the lemmas about that.
part of nearsorted

proof fn NearSortedMap.starts_with_least(self, first: Place) {
  spec leaf = @tree.leaf_at(first)

  require @is_settled() and @tree.has(first) and leaf.span.floor is none

  claim @is_least(leaf.entries.first())

  @tree.is_only_leaf(first)
}

proof fn NearSortedMap.ends_with_greatest(self, last: Place) {
  spec leaf = @tree.leaf_at(last)

  require @is_settled() and @tree.has(last) and leaf.span.ceiling is none

  claim @is_greatest(leaf.entries.last())

  @tree.is_only_leaf(last)
}

internal proof fn NearSortedMap.shows_move(self, was: NearSortedMap<K, V>, entry: Entry<K, V>) {
  require was.is_valid() and @is_valid() and @has_predicted(was, entry) and @moves() != was.moves()

  claim @current_span().covers(entry.key) or @current_span().floor == entry.key

  landed = was.tree.leaf_for(entry.key)
  slot = landed.rank(entry.key)
  landed.inserts(slot, entry)

  // Any split that follows the move is at or before that entry, or well after it.
  @focus().follows_move(landed.with_entry(slot, entry), slot, @options.capacity)
}

// A key is in the same leaf as the greatest one below it, or in the next, since no leaf is empty.
internal proof fn NearSortedMap.lands_near(self, lower: K, upper: K) {
  require @is_valid() and lower < upper and @has_none_between(lower, upper)

  claim @span_for(upper).is_near(@span_for(lower))

  @tree.leaves_are_apart(@tree.place_for(lower), @tree.place_for(upper))
  if @span_for(upper).floor is some(low) and @span_for(lower).ceiling is some(high) and high < low {
    between = @tree.leaf_for(low)
    @tree.is_only_leaf(@tree.place_for(low))
    prove between.is_sound() and between.entries.size > 0
    prove @value_of(between.entries[0].key) is not none
  }
}

internal spec fn NearSortedMap.is_revalued(self, was: NearSortedMap<K, V>, key: K) -> Bool {
  identical(self, NearSortedMap { ..was, tree: @tree }) and @tree.is_revalued(was.tree, key)
}

internal proof fn NearSortedMap.revalues(self, was: NearSortedMap<K, V>, key: K) {
  require was.is_valid() and @is_revalued(was, key)

  claim @is_valid() and @size == was.size and every other: K {
    other == key or identical(@value_of(other), was.value_of(other))
  }

  claim @has_counts_of(was) and @current_span() == was.current_span() and @has_trails_of(was)

  @tree.revalues(was.tree, key)
}
