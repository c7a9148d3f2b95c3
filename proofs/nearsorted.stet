// The lemmas about a map's first and last entries, and about an edit through `get`.
part of nearsorted

proof fn NearSortedMap.starts_with_least(self, first: Place) {
  spec leaf = @tree.leaf_at(first)

  require @is_settled() and @tree.has(first) and leaf.span.floor is none

  claim @is_least(leaf.entries.first())

  @tree.is_only_leaf(first)
}

proof fn NearSortedMap.ends_with_greatest(self, last: Place) {
  spec leaf = @tree.leaf_at(last)

  require @is_settled() and @tree.has(last) and leaf.span.ceiling is none

  claim @is_greatest(leaf.entries.last())

  @tree.is_only_leaf(last)
}

internal spec fn NearSortedMap.is_revalued(self, was: NearSortedMap<K, V>, key: K) -> Bool {
  identical(self, NearSortedMap { ..was, tree: @tree }) and @tree.is_revalued(was.tree, key)
}

internal proof fn NearSortedMap.revalues(self, was: NearSortedMap<K, V>, key: K) {
  require was.is_valid() and @is_revalued(was, key)

  claim @is_valid() and @size == was.size and every other: K {
    other == key or identical(@value_of(other), was.value_of(other))
  }

  claim @has_counts_of(was) and @current_span() == was.current_span() and @has_trails_of(was)

  @tree.revalues(was.tree, key)
}
