// The lemmas about which leaves are remembered, and which is current.
part of nearsorted

// It has the same leaves as another map, and this one is current.
spec fn NearSortedMap.has_turned(self, was: NearSortedMap<K, V>, place: Place) -> Bool {
  @is_consistent()
    and @has_sound_bookmarks()
    and @has_values_of(was)
    and @tree.has_places_of(was.tree)
    and @tree.current == place
    and @batch.limit == 0
}

// A leaf is either remembered or not, for all of its keys.
internal proof fn NearSortedMap.remembers_whole(self, place: Place) {
  require @tree.is_valid() and @has_sound_bookmarks() and @tree.has(place)

  spec span = @tree.leaf_at(place).span

  claim every point: K? {
    if span.reaches(point) { @trail_for(point) == @trail_for(span.ceiling) }
  }

  @tree.is_only_leaf(place)
  @tree.is_only_leaf(@tree.current)
}

// Dropping a bookmark forgets just its leaf.
proof fn NearSortedMap.drops_bookmark(self, was: NearSortedMap<K, V>, dropped: Bookmark<K>) {
  require was.has_sound_bookmarks() and identical(self, NearSortedMap { ..was, others: @others })
  require was.others.holds(dropped) and @others.is_changed(was.others, dropped.span, none)

  claim @has_sound_bookmarks() and every point: K? {
    if dropped.span.reaches(point) {
      @trail_for(point) is none and was.last_hit_for(point) == dropped.trend.last_hit
    } else {
      @trail_for(point) == was.trail_for(point)
    }
  }

  claim every point: K? {
    @last_hit_for(point) == if dropped.span.reaches(point) { -1 } else { was.last_hit_for(point) }
  }
}

// New leaves that don't overlap the current one leave it as it was.
proof fn NearSortedMap.keeps_current(
  self,
  was: NearSortedMap<K, V>,
  lower: View<K, V>,
  upper: View<K, V>,
) {
  spec span = was.tree.current_span

  require was.tree.is_valid()
    and @tree.has_new_leaves(was.tree, lower, upper)
    and @tree.current_span == span

  claim lower.span.reaches(span.ceiling)
    or upper.span.reaches(span.ceiling)
    or identical(@current_leaf(), was.current_leaf())

  was.tree.is_only_leaf(was.tree.current)
  @tree.is_only_leaf(@tree.current)
}
