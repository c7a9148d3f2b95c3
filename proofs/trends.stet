// What keeps several remembered leaves in step with the tree, and the lemmas about that.
part of nearsorted

// A merge that keeps the later of two leaves' last hits makes no leaf narrower, and no hit earlier.
proof fn NearSortedMap.widens(self, was: NearSortedMap<K, V>, lower: Place, upper: Place) {
  spec low = was.tree.leaf_at(lower).span
  spec joined = was.tree.leaf_at(lower).joined(was.tree.leaf_at(upper))
  spec hit = max(was.last_hit_for(low.ceiling), was.last_hit_for(joined.span.ceiling))

  require was.tree.is_valid() and was.has_sound_bookmarks() and was.tree.are_neighbors(lower, upper)
  require @tree.has_new_leaves(was.tree, joined, joined)
  require @others.list.size <= was.others.list.size and every point: K? {
    @last_hit_for(point) == if joined.span.reaches(point) { hit } else { was.last_hit_for(point) }
  }

  claim @has_kept_hits(was) and @has_wider_leaves(was)

  was.tree.is_only_leaf(lower)
  was.tree.is_only_leaf(upper)
  was.remembers_whole(lower)
  was.remembers_whole(upper)
}

// If at most one of two leaves is remembered, then its trail covers them both once they've merged.
proof fn NearSortedMap.merges_trails(self, was: NearSortedMap<K, V>, lower: Place, upper: Place) {
  spec low = was.tree.leaf_at(lower).span
  spec high = was.tree.leaf_at(upper).span
  spec hit = max(was.last_hit_for(low.ceiling), was.last_hit_for(high.ceiling))

  require was.tree.is_valid() and was.has_sound_bookmarks() and was.tree.are_neighbors(lower, upper)
  require not (was.is_remembered(low.ceiling) and was.is_remembered(high.ceiling))
  require @tree.has_merged(was.tree, lower, upper) and @trail().last_hit == was.trail().last_hit
  require @others.is_refreshed(was.others, @tree) and @others.list.size == was.others.list.size

  claim @has_sound_bookmarks()
  claim every point: K? {
    @last_hit_for(point)
      == if low.reaches(point) or high.reaches(point) { hit } else { was.last_hit_for(point) }
  }

  was.tree.is_only_leaf(lower)
  was.tree.is_only_leaf(upper)
  was.tree.is_only_leaf(was.tree.current)
  was.others.finds_place(was.tree, lower)
  was.others.finds_place(was.tree, upper)
  kept = if was.is_remembered(low.ceiling) { low.ceiling } else { high.ceiling }
  prove was.last_hit_for(kept) == hit
  prove every point: K? {
    @tree.leaf_for(kept).span.reaches(point) == (low.reaches(point) or high.reaches(point))
  }

  @others.refreshes(was.others, @tree, kept)
  prove every point: K? {
    @current_span().reaches(point) == was.current_span()
      .reaches(if low.reaches(point) or high.reaches(point) { kept } else { point })
  }

  prove every point: K? {
    (@others.get(point) is none) == (@others.trail_for(point) is none)
  }
}

// Returns the leaf that covers a key, with its marks if it's remembered.
internal spec fn NearSortedMap.focus_for(self, key: K) -> Focus<K, V> {
  Focus { leaf: @tree.leaf_for(key), marks: @trail_for(key)?.marks else Marks.at(0) }
}

// Returns what stays remembered of the leaf that a new key hit in another map.
internal spec fn NearSortedMap.focus_after(self, was: NearSortedMap<K, V>, key: K) -> Focus<K, V> {
  opaque

  if was.tree.leaf_for(key).entries.size < @options.capacity { @focus_for(key) } else { @focus() }
}

// The last new key hit the leaf that covers this one.
internal spec fn NearSortedMap.has_just_hit(self, key: K) -> Bool {
  @is_remembered(key)
    and @last_hit_for(key) == @tally().arrivals
    and (@options.trends > 1 or @streak() == 0)
}

// It's what `put` claims to make of another map.
internal spec fn NearSortedMap.has_put(self, was: NearSortedMap<K, V>, entry: Entry<K, V>) -> Bool {
  was.is_valid()
    and @is_valid()
    and @options == was.options
    and @has_counted(was, entry.key)
    and @has_followed(was, entry)
    and (@options.trends > 1 or @has_predicted(was, entry))
}

// A leaf has just those of a map's keys that it covers, and they all find the same focus.
internal proof fn NearSortedMap.shows_focus(self, key: K) {
  require @is_valid()

  spec leaf = @focus_for(key).leaf

  claim every entry in leaf.entries { @value_of(entry.key) is not none }
  claim leaf.span.covers(key) and every other: K {
    if leaf.span.covers(other) {
      identical(@focus_for(other), @focus_for(key)) and @trail_for(other) == @trail_for(key)
    }
  }

  @tree.is_only_leaf(@tree.place_for(key))
  @remembers_whole(@tree.place_for(key))
}

internal proof fn NearSortedMap.shows_hit(
  self,
  was: NearSortedMap<K, V>,
  entry: Entry<K, V>,
  other: K,
) {
  require @has_put(was, entry) and was.value_of(entry.key) is none and was.is_remembered(entry.key)

  spec before = was.focus_for(entry.key)
  spec kept = @focus_after(was, entry.key)

  claim before.takes(entry.key) and kept.is_left_of(before.after_hit(entry), @options.capacity)
  claim if kept.leaf.span.covers(other) {
    before.leaf.span.covers(other) and @has_just_hit(other) and identical(@focus_for(other), kept)
  }

  // The part that isn't kept is only remembered if it has topped up another leaf.
  claim if before.leaf.span.covers(other)
      and @is_remembered(other)
      and (entry.key < other or (entry.key == other and was.is_within_leaf(other))) {
    kept.leaf.span.covers(other)
  }

  place = was.tree.place_for(entry.key)
  was.tree.finds_leaf(entry.key)
  was.tree.is_only_leaf(place)
  was.tree.is_only_leaf(was.tree.current)
  @tree.is_only_leaf(@tree.current)
  prove before.leaf.is_sound() and before.takes(entry.key)
  before.leaf.inserts(before.leaf.rank(entry.key), entry)
  grown = before.after_hit(entry)
  prove @has_landed(grown)
  if before.leaf.entries.size < @options.capacity {
    @tree.finds_leaf(before.leaf.span.ceiling)
    @tree.is_only_leaf(@tree.place_for(before.leaf.span.ceiling))
    prove identical(kept, grown)
  } else {
    prove identical(kept, @focus())
    kept.is_cut_from(grown, @options.capacity)
  }
}

// A miss never makes a map forget the leaf that the key before it hit.
internal proof fn NearSortedMap.keeps_busy_leaf(
  self,
  was: NearSortedMap<K, V>,
  stray: Entry<K, V>,
  busy: K,
) {
  require @has_put(was, stray) and was.has_just_hit(busy) and not was.is_remembered(stray.key)

  claim @is_remembered(busy)

  was.shows_focus(stray.key)
}

// Nor does any key cut off the one after a trend's last, if no older key comes between them.
internal proof fn NearSortedMap.survives_stray(
  self,
  was: NearSortedMap<K, V>,
  last: K,
  stray: Entry<K, V>,
  next: K,
) {
  require @has_put(was, stray) and was.has_just_hit(next)
  require last < next and was.has_none_between(last, next)
  require was.focus_for(next).is_at(last) or was.focus_for(next).is_just_after(last)

  claim @is_remembered(next)

  was.shows_focus(stray.key)
  if not was.is_remembered(stray.key) {
    // The stray missed, and the trend's leaf has just been hit.
    @keeps_busy_leaf(was, stray, next)
  } else if was.value_of(stray.key) is none and was.span_for(stray.key).covers(next) {
    @shows_hit(was, stray, next)
    @focus_after(was, stray.key)
      .survives_stray(was.focus_for(next), last, stray, next, @options.capacity)
  }
}

// With several trends, two keys can both be expected and yet belong in different leaves.
internal spec fn NearSortedMap.is_one_trend(self, low: K, high: K) -> Bool {
  @options.trends == 1 or @span_for(low).covers(high)
}

// With several trends, a leaf's least key can still be expected after a split has passed it back.
internal spec fn NearSortedMap.is_within_leaf(self, key: K) -> Bool {
  @options.trends == 1 or @tree.leaf_for(key).rank(key) > 0
}
