// The lemmas about what a split does to the entries and to the remembered leaves.
part of nearsorted

// It differs from a map whose current leaf was overfull only in its leaves and its landings.
spec fn NearSortedMap.is_relieving(self, was: NearSortedMap<K, V>) -> Bool {
  was.is_overfull_at(was.tree.current) and was.batch.limit == 0 and identical(self, NearSortedMap {
    ..was,
    tree: @tree,
    trend: @trend,
    front_reserve: unknown_reserve,
  })
}

// The current leaf has split in two, and one of the parts is kept as current.
proof fn NearSortedMap.cuts(self, was: NearSortedMap<K, V>, count: Int, kept: View<K, V>) {
  spec leaf = was.current_leaf()

  require @is_relieving(was) and 1 <= count < leaf.entries.size
  require @tree.has_new_leaves(was.tree, leaf.lower(count), leaf.upper(count))
  require identical(kept, leaf.lower(count)) or identical(kept, leaf.upper(count))
  require @current_span() == kept.span

  claim @is_settled() and @has_values_of(was) and identical(@current_leaf(), kept)
  claim if was.is_packed()
      and count == @options.level()
      and identical(kept, leaf.upper(count))
      and @marks().newest == kept.entries.size {
    @is_packed()
  }

  was.tree.is_only_leaf(was.tree.current)
  leaf.cuts(count)
  @tree.splitting_keeps_values(was.tree, was.tree.current, count)
  @tree.is_only_leaf(@tree.current)
}

// Or else it has topped up the leaf before it.
proof fn NearSortedMap.passes_back(self, was: NearSortedMap<K, V>, count: Int) {
  spec leaf = was.current_leaf()
  spec previous = was.tree.before(was.tree.current)
  spec grown = was.tree.leaf_at(previous).joined(leaf.lower(count))

  require @is_relieving(was) and 1 <= count < leaf.entries.size
  require was.tree.are_neighbors(previous, was.tree.current)
  require @tree.has_new_leaves(was.tree, grown, leaf.upper(count))
  require grown.entries.size <= @options.level() and @current_span() == leaf.upper(count).span

  claim @is_settled() and @has_values_of(was) and identical(@current_leaf(), leaf.upper(count))
  claim not was.is_packed()

  was.tree.is_only_leaf(previous)
  @tree.passing_keeps_values(was.tree, previous, was.tree.current, count)
  @tree.is_only_leaf(@tree.current)
}

// The current leaf had this span before it split. The rest of it isn't remembered, unless it has
// topped up a leaf that is.
spec fn NearSortedMap.has_shed(self, span: Span<K>) -> Bool {
  every point: K? {
    if span.reaches(point) and not @current_span().reaches(point) {
      not @is_remembered(point)
        or (@current_span().ceiling == span.ceiling and @trail_for(point) == @trail_for(span.floor))
    }
  }
}

// The current leaf has split, and the bookmarks are yet to be refreshed. The leaf before it may
// have grown.
spec fn NearSortedMap.is_parted(self, was: NearSortedMap<K, V>) -> Bool {
  opaque

  span = was.current_span()
  grown = @span_for(span.floor)
  @tree.is_valid() and was.others.outlasts(@tree, span.floor) and every point: K? {
    (span.reaches(point) or not @current_span().reaches(point))
      and if grown.reaches(point) {
        if span.reaches(point) {
          was.others.get(span.floor) is none
            or (not @current_span().reaches(point)
              and @current_span().ceiling == span.ceiling
              and not span.reaches(span.floor))
        } else {
          was.others.trail_for(point) == was.others.trail_for(span.floor)
        }
      }
  }
}

proof fn NearSortedMap.parts(self, was: NearSortedMap<K, V>, count: Int) {
  spec leaf = was.current_leaf()

  require was.tree.is_sound() and was.has_sound_bookmarks() and 1 <= count < leaf.entries.size
  require @tree.has_new_leaves(was.tree, leaf.lower(count), leaf.upper(count))
  require @current_span() == leaf.lower(count).span or @current_span() == leaf.upper(count).span

  claim @is_parted(was)

  was.tree.is_only_leaf(was.tree.current)
  leaf.cuts(count)
  was.tree.finds_leaf(leaf.span.floor)
  was.tree.is_only_leaf(was.tree.place_for(leaf.span.floor))
  was.others.finds_place(was.tree, was.tree.place_for(leaf.span.floor))
}

proof fn NearSortedMap.tops_up(self, was: NearSortedMap<K, V>, count: Int) {
  spec leaf = was.current_leaf()
  spec previous = was.tree.before(was.tree.current)

  require was.tree.is_sound() and was.has_sound_bookmarks() and 1 <= count < leaf.entries.size
  require was.tree.are_neighbors(previous, was.tree.current)
  require @tree.has_new_leaves(
    was.tree,
    was.tree.leaf_at(previous).joined(leaf.lower(count)),
    leaf.upper(count),
  )
  require @current_span() == leaf.upper(count).span

  claim @is_parted(was)

  was.tree.is_only_leaf(was.tree.current)
  was.tree.is_only_leaf(previous)
  leaf.cuts(count)
  was.others.finds_place(was.tree, previous)
}

proof fn NearSortedMap.sheds(self, was: NearSortedMap<K, V>, stale: NearSortedMap<K, V>) {
  require was.tree.is_valid() and was.has_sound_bookmarks() and stale.is_parted(was)
  require identical(@tree, stale.tree) and @others.list.size == was.others.list.size
  require @others.is_refreshed(was.others, @tree)

  claim @has_sound_bookmarks()
    and @has_trails_outside(was, was.current_span())
    and @has_shed(was.current_span())

  @others.refreshes(was.others, @tree, was.current_span().floor)
}

// Splitting a leaf that isn't remembered changes no trail.
proof fn NearSortedMap.keeps_trails(self, was: NearSortedMap<K, V>, place: Place, count: Int) {
  spec leaf = was.tree.leaf_at(place)

  require was.tree.is_sound() and was.tree.has(place) and 1 <= count < leaf.entries.size
  require was.has_sound_bookmarks() and was.remembers_none_of(leaf.span)
  require @tree.has_new_leaves(was.tree, leaf.lower(count), leaf.upper(count))
  require @current_span() == was.current_span() and @trail() == was.trail()
  require @others.is_refreshed(was.others, @tree) and @others.list.size == was.others.list.size

  claim @has_sound_bookmarks() and @has_trails_of(was)

  was.tree.is_only_leaf(place)
  leaf.cuts(count)
  @others.refreshes(was.others, @tree, leaf.span.ceiling)
}
