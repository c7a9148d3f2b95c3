// The terms and lemmas for proved.stet's laws about strays and new trends.
part of nearsorted

// With several trends, two keys can both be expected and yet belong in different leaves.
internal spec fn NearSortedMap.is_one_trend(self, low: K, high: K) -> Bool {
  @options.trends == 1 or @span_for(low).covers(high)
}

// With several trends, a leaf's least key can still be expected after a split has passed it back.
internal spec fn NearSortedMap.is_within_leaf(self, key: K) -> Bool {
  @options.trends == 1 or @tree.leaf_for(key).rank(key) > 0
}

// Returns the leaf that covers a key, with its marks if it's remembered.
internal spec fn NearSortedMap.focus_for(self, key: K) -> Focus<K, V> {
  Focus { leaf: @tree.leaf_for(key), marks: @trail_for(key)?.marks else Marks.at(0) }
}

// Returns what stays remembered of the leaf that a new key hit in another map.
internal spec fn NearSortedMap.focus_after(self, was: NearSortedMap<K, V>, key: K) -> Focus<K, V> {
  opaque

  if was.tree.leaf_for(key).entries.size < @options.capacity { @focus_for(key) } else { @focus() }
}

// The last new key hit the leaf that covers this one.
internal spec fn NearSortedMap.has_just_hit(self, key: K) -> Bool {
  @is_remembered(key)
    and @last_hit_for(key) == @tally().arrivals
    and (@options.trends > 1 or @streak() == 0)
}

// It's what `put` claims to make of another map.
internal spec fn NearSortedMap.has_put(self, was: NearSortedMap<K, V>, entry: Entry<K, V>) -> Bool {
  was.is_valid()
    and @is_valid()
    and @options == was.options
    and @has_counted(was, entry.key)
    and @has_followed(was, entry)
    and (@options.trends > 1 or @has_predicted(was, entry))
}

// A leaf has just those of a map's keys that it covers, and they all find the same focus.
internal proof fn NearSortedMap.shows_focus(self, key: K) {
  require @is_valid()

  spec leaf = @focus_for(key).leaf

  claim every entry in leaf.entries { @value_of(entry.key) is not none }
  claim leaf.span.covers(key) and every other: K {
    if leaf.span.covers(other) {
      identical(@focus_for(other), @focus_for(key)) and @trail_for(other) == @trail_for(key)
    }
  }

  @tree.is_only_leaf(@tree.place_for(key))
  @remembers_whole(@tree.place_for(key))
}

internal proof fn NearSortedMap.shows_hit(
  self,
  was: NearSortedMap<K, V>,
  entry: Entry<K, V>,
  other: K,
) {
  require @has_put(was, entry) and was.value_of(entry.key) is none and was.is_remembered(entry.key)

  spec before = was.focus_for(entry.key)
  spec kept = @focus_after(was, entry.key)

  claim before.takes(entry.key) and kept.is_left_of(before.after_hit(entry), @options.capacity)
  claim if kept.leaf.span.covers(other) {
    before.leaf.span.covers(other) and @has_just_hit(other) and identical(@focus_for(other), kept)
  }

  // The part that isn't kept is only remembered if it has topped up another leaf.
  claim if before.leaf.span.covers(other)
      and @is_remembered(other)
      and (entry.key < other or (entry.key == other and was.is_within_leaf(other))) {
    kept.leaf.span.covers(other)
  }

  place = was.tree.place_for(entry.key)
  was.tree.finds_leaf(entry.key)
  was.tree.is_only_leaf(place)
  was.tree.is_only_leaf(was.tree.current)
  @tree.is_only_leaf(@tree.current)
  prove before.leaf.is_sound() and before.takes(entry.key)
  before.leaf.inserts(before.leaf.rank(entry.key), entry)
  grown = before.after_hit(entry)
  prove @has_landed(grown)
  if before.leaf.entries.size < @options.capacity {
    @tree.finds_leaf(before.leaf.span.ceiling)
    @tree.is_only_leaf(@tree.place_for(before.leaf.span.ceiling))
    prove identical(kept, grown)
  } else {
    prove identical(kept, @focus())
    kept.is_cut_from(grown, @options.capacity)
  }
}

// A miss never makes a map forget the leaf that the key before it hit.
internal proof fn NearSortedMap.keeps_busy_leaf(
  self,
  was: NearSortedMap<K, V>,
  stray: Entry<K, V>,
  busy: K,
) {
  require @has_put(was, stray) and was.has_just_hit(busy) and not was.is_remembered(stray.key)

  claim @is_remembered(busy)

  was.shows_focus(stray.key)
}

// Nor does any key cut off the one after a trend's last, if no older key comes between them.
internal proof fn NearSortedMap.survives_stray(
  self,
  was: NearSortedMap<K, V>,
  last: K,
  stray: Entry<K, V>,
  next: K,
) {
  require @has_put(was, stray) and was.has_just_hit(next)
  require last < next and was.has_none_between(last, next)
  require was.focus_for(next).is_at(last) or was.focus_for(next).is_just_after(last)

  claim @is_remembered(next)

  was.shows_focus(stray.key)
  if not was.is_remembered(stray.key) {
    // The stray missed, and the trend's leaf has just been hit.
    @keeps_busy_leaf(was, stray, next)
  } else if was.value_of(stray.key) is none and was.span_for(stray.key).covers(next) {
    @shows_hit(was, stray, next)
    @focus_after(was, stray.key)
      .survives_stray(was.focus_for(next), last, stray, next, @options.capacity)
  }
}

internal proof fn NearSortedMap.shows_move(self, was: NearSortedMap<K, V>, entry: Entry<K, V>) {
  require was.is_valid() and @is_valid() and @has_predicted(was, entry) and @moves != was.moves

  claim @current_span().covers(entry.key) or @current_span().floor == entry.key

  landed = was.tree.leaf_for(entry.key)
  slot = landed.rank(entry.key)
  landed.inserts(slot, entry)

  // Any split that follows the move is at or before that entry, or well after it.
  @focus().follows_move(landed.with_entry(slot, entry), slot, @options.capacity)
}

// A key is in the same leaf as the greatest one below it, or in the next, since no leaf is empty.
internal proof fn NearSortedMap.lands_near(self, lower: K, upper: K) {
  require @is_valid() and lower < upper and @has_none_between(lower, upper)

  claim @span_for(upper).is_near(@span_for(lower))

  @tree.leaves_are_apart(@tree.place_for(lower), @tree.place_for(upper))
  if @span_for(upper).floor is some(low) and @span_for(lower).ceiling is some(high) and high < low {
    between = @tree.leaf_for(low)
    @tree.is_only_leaf(@tree.place_for(low))
    prove between.is_sound() and between.entries.size > 0
    prove @value_of(between.entries[0].key) is not none
  }
}
