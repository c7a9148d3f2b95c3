// The lemmas about what a merge does to the remembered leaves.
part of nearsorted

// A merge that keeps the later of two leaves' last hits makes no leaf narrower, and no hit earlier.
proof fn NearSortedMap.widens(self, was: NearSortedMap<K, V>, lower: Place, upper: Place) {
  spec low = was.tree.leaf_at(lower).span
  spec joined = was.tree.leaf_at(lower).joined(was.tree.leaf_at(upper))
  spec hit = max(was.last_hit_for(low.ceiling), was.last_hit_for(joined.span.ceiling))

  require was.tree.is_valid() and was.has_sound_bookmarks() and was.tree.are_neighbors(lower, upper)
  require @tree.has_new_leaves(was.tree, joined, joined)
  require @others.list.size <= was.others.list.size and every point: K? {
    @last_hit_for(point) == if joined.span.reaches(point) { hit } else { was.last_hit_for(point) }
  }

  claim @has_kept_hits(was) and @has_wider_leaves(was)

  was.tree.is_only_leaf(lower)
  was.tree.is_only_leaf(upper)
  was.remembers_whole(lower)
  was.remembers_whole(upper)
}

// If at most one of two leaves is remembered, then its trail covers them both once they've merged.
proof fn NearSortedMap.merges_trails(self, was: NearSortedMap<K, V>, lower: Place, upper: Place) {
  spec low = was.tree.leaf_at(lower).span
  spec high = was.tree.leaf_at(upper).span
  spec hit = max(was.last_hit_for(low.ceiling), was.last_hit_for(high.ceiling))

  require was.tree.is_valid() and was.has_sound_bookmarks() and was.tree.are_neighbors(lower, upper)
  require not (was.is_remembered(low.ceiling) and was.is_remembered(high.ceiling))
  require @tree.has_merged(was.tree, lower, upper) and @trail().last_hit == was.trail().last_hit
  require @others.is_refreshed(was.others, @tree) and @others.list.size == was.others.list.size

  claim @has_sound_bookmarks()
  claim every point: K? {
    @last_hit_for(point)
      == if low.reaches(point) or high.reaches(point) { hit } else { was.last_hit_for(point) }
  }

  was.tree.is_only_leaf(lower)
  was.tree.is_only_leaf(upper)
  was.tree.is_only_leaf(was.tree.current)
  was.others.finds_place(was.tree, lower)
  was.others.finds_place(was.tree, upper)
  kept = if was.is_remembered(low.ceiling) { low.ceiling } else { high.ceiling }
  prove was.last_hit_for(kept) == hit
  prove every point: K? {
    @tree.leaf_for(kept).span.reaches(point) == (low.reaches(point) or high.reaches(point))
  }

  @others.refreshes(was.others, @tree, kept)
  prove every point: K? {
    @current_span().reaches(point) == was.current_span()
      .reaches(if low.reaches(point) or high.reaches(point) { kept } else { point })
  }

  prove every point: K? {
    (@others.get(point) is none) == (@others.trail_for(point) is none)
  }
}

// Merging two leaves, neither of which has a batch, settles the map and keeps its entries.
proof fn NearSortedMap.merges_entries(self, was: NearSortedMap<K, V>, lower: Place, upper: Place) {
  spec joined = was.tree.leaf_at(lower).joined(was.tree.leaf_at(upper))

  require was.tree.are_neighbors(lower, upper) and was.is_settled_outside(joined.span)
  require joined.is_tidy(was.options.capacity) and @tree.has_merged(was.tree, lower, upper)
  require was.batch.limit == 0 or (lower != was.tree.current and upper != was.tree.current)
  require identical(self, NearSortedMap { ..was, tree: @tree, others: @others })

  claim @is_settled() and @has_values_of(was) and @has_counts_of(was) and @trail() == was.trail()

  @tree.merging_keeps_values(was.tree, lower, upper)
  was.tree.is_only_leaf(lower)
  was.tree.is_only_leaf(upper)
  was.tree.is_only_leaf(was.tree.current)
  if lower != was.tree.current and upper != was.tree.current { @keeps_current(was, joined, joined) }
}
