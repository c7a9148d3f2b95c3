// The terms that this package's own claims about a map share. Those that a user may name are in
// terms.stet, at the package's top.
part of nearsorted

// This holds between the steps of a change too, when a leaf may be empty or have an entry too many.
spec fn NearSortedMap.is_consistent(self) -> Bool {
  @tree.is_sound() and @front_reserve >= 1 and @has_sound_batch()
}

spec fn NearSortedMap.has_sound_batch(self) -> Bool {
  gap = @tree.before_gap().size
  @batch.limit == 0
    or (@batch.start <= gap
      and @batch.limit - gap <= @options.capacity - @current_leaf().entries.size)
}

spec fn NearSortedMap.is_settled(self) -> Bool {
  @is_consistent() and every point: K? { @tree.leaf_for(point).is_tidy(@options.capacity) }
}

// Only the leaf with this span may be empty or have an entry too many.
spec fn NearSortedMap.is_settled_outside(self, span: Span<K>) -> Bool {
  @is_consistent() and every point: K? {
    span.reaches(point) or @tree.leaf_for(point).is_tidy(@options.capacity)
  }
}

spec fn NearSortedMap.is_overfull_at(self, place: Place) -> Bool {
  @tree.has(place)
    and @is_settled_outside(@tree.leaf_at(place).span)
    and @tree.leaf_at(place).entries.size == @options.capacity + 1
}

spec fn NearSortedMap.counts_its_keys(self) -> Bool {
  @size == @keys.size() and every key: K { @keys.has(key) == (@value_of(key) is not none) }
}

// It remembers no more leaves than it may, and its streaks are sound.
spec fn NearSortedMap.is_following(self) -> Bool {
  @has_sound_bookmarks()
    and @others.list.size < @options.trends
    and @streaks.patience == @options.patience
    and @streaks.trends == @options.trends
    and @streaks.is_valid_at(@tally().arrivals)
}

// Each bookmark is in a different leaf, and none is in the current one.
spec fn NearSortedMap.has_sound_bookmarks(self) -> Bool {
  @others.fits(@tree) and every point: K? {
    if @current_span().reaches(point) { @others.get(point) is none }
  }
}

spec fn NearSortedMap.current_leaf(self) -> View<K, V> { @tree.leaf_at(@tree.current) }

internal spec fn NearSortedMap.current_span(self) -> Span<K> { @tree.current_span }

internal spec fn NearSortedMap.span_for(self, point: K?) -> Span<K> { @tree.leaf_for(point).span }

spec fn NearSortedMap.untold_entries(self) -> [Entry<K, V>] {
  gap = @tree.before_gap()
  if @batch.limit == 0 or @batch.start > gap.size { [] } else { gap[@batch.start..] }
}

// Returns what the gauge would hold if it had been told about the batch.
internal spec fn NearSortedMap.tally(self) -> Tally<K> {
  untold = @untold_entries()
  if untold.size == 0 { return @gauge.tally() }
  first = @gauge.tally().after(untold[0].key)
  Tally { ..first, latest: untold[untold.size - 1].key, arrivals: first.arrivals + untold.size - 1 }
}

// Returns the length of the streak, in a map that follows one trend.
internal spec fn NearSortedMap.streak(self) -> Int { @streaks.length_at(@tally().arrivals) }

// Returns where the current leaf's trend would be if it had been told about the batch.
spec fn NearSortedMap.marks(self) -> Marks {
  @trend.landings.marks().after_batch(@batch.start, @untold_entries().size)
}

// Returns what it keeps about the current leaf.
spec fn NearSortedMap.trail(self) -> Trail {
  Trail {
    marks: @marks(),
    last_hit: if @untold_entries().size > 0 { @tally().arrivals } else { @trend.last_hit },
  }
}

internal spec fn NearSortedMap.focus(self) -> Focus<K, V> {
  Focus { leaf: @current_leaf(), marks: @marks() }
}

// Returns what it keeps about the leaf that reaches a point, or none if that isn't remembered.
internal spec fn NearSortedMap.trail_for(self, point: K?) -> Trail? {
  if @current_span().reaches(point) { @trail() } else { @others.trail_for(point) }
}

// This is -1 for a leaf that isn't remembered.
internal spec fn NearSortedMap.last_hit_for(self, point: K?) -> Int {
  @trail_for(point)?.last_hit else -1
}

// Returns the last hit of the leaf that has gone longest without one.
spec fn NearSortedMap.oldest_hit(self) -> Int { @others.oldest_hit(@trail().last_hit) }

spec fn NearSortedMap.remembers_none_of(self, span: Span<K>) -> Bool {
  every point: K? {
    if span.reaches(point) { not @is_remembered(point) }
  }
}

spec fn NearSortedMap.has_values_of(self, was: NearSortedMap<K, V>) -> Bool {
  @size == was.size
    and @options == was.options
    and identical(@keys, was.keys)
    and every key: K { identical(@value_of(key), was.value_of(key)) }
}

// It differs from another map in the value of just this key.
spec fn NearSortedMap.has_stored(self, was: NearSortedMap<K, V>, key: K, value: V?) -> Bool {
  @options == was.options
    and identical(@keys, was.keys)
    and @size == was.size + Int(value is not none) - Int(was.value_of(key) is not none)
    and every other: K {
      identical(@value_of(other), if other == key { value } else { was.value_of(other) })
    }
}

// It differs from a settled map in that one leaf has these entries. Its batch is still sound.
spec fn NearSortedMap.has_entries(
  self,
  was: NearSortedMap<K, V>,
  place: Place,
  entries: [Entry<K, V>],
) -> Bool {
  was.is_settled()
    and was.tree.has(place)
    and @tree.has_entries(was.tree, place, entries)
    and @options == was.options
    and @front_reserve >= 1
    and @has_sound_batch()
}

internal spec fn NearSortedMap.has_trails_outside(
  self,
  was: NearSortedMap<K, V>,
  span: Span<K>,
) -> Bool {
  every point: K? {
    span.reaches(point) or @trail_for(point) == was.trail_for(point)
  }
}

spec fn NearSortedMap.has_hits_of(self, was: NearSortedMap<K, V>) -> Bool {
  @others.list.size == was.others.list.size
    and every point: K? { @last_hit_for(point) == was.last_hit_for(point) }
}

// The last key landed in this leaf, which is remembered as just hit, or one part of it is.
internal spec fn NearSortedMap.has_landed(self, grown: Focus<K, V>) -> Bool {
  span = grown.leaf.span
  if grown.leaf.entries.size > @options.capacity {
    return @focus().is_left_of(grown, @options.capacity)
      and @trail().last_hit == @tally().arrivals
      and @has_shed(span)
  }

  identical(@tree.leaf_for(span.ceiling), grown.leaf) and every point: K? {
    if span.reaches(point) {
      @trail_for(point) == Trail { marks: grown.marks, last_hit: @tally().arrivals }
    }
  }
}

// A miss leaves the remembered leaf alone, unless it's the last of enough that landed together.
spec fn NearSortedMap.has_missed(
  self,
  was: NearSortedMap<K, V>,
  together: Int,
  landed: Focus<K, V>,
) -> Bool {
  @misses == was.misses + 1
    and if together < @options.patience {
      @streak() == together and @moves == was.moves and identical(@focus(), was.focus())
    } else {
      @streak() == 0 and @moves == was.moves + 1 and @focus().is_left_of(landed, @options.capacity)
    }
}

// With several trends, a miss only moves a leaf if its streak is long enough, given the times of
// the streak's earlier misses. Then it takes a free place, or one that had no hit during the latest
// misses.
spec fn NearSortedMap.has_weighed_miss(
  self,
  was: NearSortedMap<K, V>,
  earlier: [Size],
  landed: Focus<K, V>,
) -> Bool {
  first = earlier.size + 1 - @options.patience
  is_full = was.others.list.size + 1 == @options.trends
  @misses == was.misses + 1
    and if @moves == was.moves {
      (first < 0 or is_full)
        and @has_trails_of(was)
        and @streaks.latest_times() == earlier + [@gauge.now()]
    } else {
      @moves == was.moves + 1
        and 0 <= first < earlier.size
        and (not is_full or was.oldest_hit() < earlier[first])
        and @has_made_way(was, landed.leaf.span)
        and @has_landed(landed)
    }
}

// Outside a span, it has forgotten nothing but the stalest leaf, and that only for want of a place.
spec fn NearSortedMap.has_made_way(self, was: NearSortedMap<K, V>, span: Span<K>) -> Bool {
  is_full = was.others.list.size + 1 == @options.trends
  @others.list.size == was.others.list.size + Int(not is_full) and every point: K? {
    span.reaches(point)
      or @trail_for(point) == was.trail_for(point)
      or (is_full and @trail_for(point) is none and was.last_hit_for(point) == was.oldest_hit())
  }
}

spec fn NearSortedMap.has_passed_on_at(self, was: NearSortedMap<K, V>, shrunk: Span<K>) -> Bool {
  (before, after) = (was.current_span(), @current_span())
  neighbor =
    was.span_for(if after.ceiling == before.ceiling { before.floor } else { after.ceiling })
  was.others.list.size > 0
    or after == before
    or ((shrunk == before or shrunk == neighbor)
      and (after.joins(before, neighbor) or after.joins(neighbor, before)))
}
