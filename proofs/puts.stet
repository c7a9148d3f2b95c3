// The lemmas about putting a key in a leaf, and about hits.
part of nearsorted

proof fn NearSortedMap.inserts(
  self,
  was: NearSortedMap<K, V>,
  place: Place,
  slot: Int,
  entry: Entry<K, V>,
) {
  spec leaf = was.tree.leaf_at(place)

  require leaf.span.covers(entry.key) and fits(leaf.entries, slot, entry.key)
  require @has_entries(was, place, leaf.with_entry(slot, entry).entries) and @size == was.size + 1
  require identical(@keys, was.keys)

  claim was.value_of(entry.key) is none and @has_stored(was, entry.key, entry.value)
  claim if leaf.entries.size < @options.capacity { @is_settled() } else { @is_overfull_at(place) }
  claim slot == leaf.rank(entry.key) and was.tree.place_for(entry.key) == place
  claim identical(@tree.leaf_at(place), leaf.with_entry(slot, entry))

  was.tree.is_only_leaf(place)
  leaf.inserts(slot, entry)
  @tree.stores(was.tree, place, entry.key, entry.value)
}

proof fn NearSortedMap.replaces(
  self,
  was: NearSortedMap<K, V>,
  place: Place,
  slot: Int,
  entry: Entry<K, V>,
) {
  spec leaf = was.tree.leaf_at(place)

  require 0 <= slot < leaf.entries.size and leaf.entries[slot].key == entry.key
  require @has_entries(was, place, leaf.entries.with_item_at(slot, Entry {
    ..leaf.entries[slot],
    value: entry.value,
  }))

  require @size == was.size and identical(@keys, was.keys) and identical(@others, was.others)
  require @has_counts_of(was) and @trail() == was.trail()

  claim identical(was.value_of(entry.key), some(leaf.entries[slot].value))
  claim @is_settled() and @has_stored(was, entry.key, entry.value)
  claim if was.is_following() { @is_following() and @has_trails_of(was) }

  was.tree.is_only_leaf(place)
  leaf.replaces(slot, entry.value)
  @tree.stores(was.tree, place, entry.key, entry.value)
}

// The key would go at the very end of a packed map.
spec fn NearSortedMap.is_packed_below(self, key: K) -> Bool {
  @is_packed()
    and @current_span().covers(key)
    and every entry in @current_leaf().entries { entry.key < key }
}

internal proof fn NearSortedMap.appends(self, key: K) {
  require @is_valid() and @is_packed() and @is_below(key)

  claim @is_packed_below(key)

  @tree.is_only_leaf(@tree.current)
  @ends_with_greatest(@tree.current)
}

// A new key has just hit a leaf of another map, and that leaf is yet to be split if it's overfull.
spec fn NearSortedMap.has_hit(self, was: NearSortedMap<K, V>, entry: Entry<K, V>) -> Bool {
  opaque

  grown = was.focus_for(entry.key).after_hit(entry)
  span = grown.leaf.span
  was.is_remembered(entry.key)
    and was.value_of(entry.key) is none
    and @is_following()
    and @misses == was.misses
    and @moves == was.moves
    and identical(@streaks, was.streaks)
    and @others.list.size == was.others.list.size
    and @has_trails_outside(was, span)
    and span.is_proper()
    and identical(@tree.leaf_for(span.ceiling), grown.leaf)
    and every point: K? {
      if span.reaches(point) {
        @trail_for(point) == Trail { marks: grown.marks, last_hit: @tally().arrivals }
      }
    }
}

proof fn NearSortedMap.hits(self, was: NearSortedMap<K, V>, place: Place, entry: Entry<K, V>) {
  spec grown = was.focus_for(entry.key).after_hit(entry)
  spec trail = Trail { marks: grown.marks, last_hit: @tally().arrivals }

  require was.tree.is_valid() and was.is_following() and was.tree.place_for(entry.key) == place
  require was.is_remembered(entry.key) and was.value_of(entry.key) is none
  require @tree.has_entries(was.tree, place, grown.leaf.entries)
  require @options == was.options and identical(@streaks, was.streaks)
  require @misses == was.misses and @moves == was.moves
  require @tally().arrivals == was.tally().arrivals + 1
  require if place == was.tree.current {
    @trail() == trail and identical(@others, was.others)
  } else {
    @trail() == was.trail()
      and @others.list.size == was.others.list.size
      and @others.trail_for(entry.key) == trail
      and @others.get(entry.key) is some(it)
      and it.place == place
      and it.span == grown.leaf.span
      and @others.is_changed(was.others, grown.leaf.span, it)
  }

  claim @has_hit(was, entry) and @is_following()
  claim if grown.leaf.entries.size <= @options.capacity { @has_followed(was, entry) }

  was.tree.is_only_leaf(place)
  was.tree.is_only_leaf(was.tree.current)
  prove @has_sound_bookmarks()
  prove @has_trails_outside(was, grown.leaf.span)
}

// That's still so once the leaf has become the current one.
proof fn NearSortedMap.turns_to_hit(
  self,
  was: NearSortedMap<K, V>,
  hit: NearSortedMap<K, V>,
  entry: Entry<K, V>,
) {
  spec place = hit.tree.place_for(entry.key)

  require hit.has_hit(was, entry) and hit.is_overfull_at(place)
  require @has_turned(hit, place) and @has_counts_of(hit) and @has_trails_of(hit)

  claim @has_hit(was, entry) and @is_overfull_at(place) and @current_span().covers(entry.key)

  @tree.restowing_keeps_values(hit.tree)
}

// The map has followed the key once that leaf has split.
proof fn NearSortedMap.splits_hit(
  self,
  was: NearSortedMap<K, V>,
  hit: NearSortedMap<K, V>,
  entry: Entry<K, V>,
) {
  spec span = hit.current_leaf().span

  require hit.has_hit(was, entry) and hit.is_overfull_at(hit.tree.current)
  require hit.current_span().covers(entry.key) and was.tree.is_valid()
  require @options == hit.options and @has_counts_of(hit) and @has_sound_bookmarks()
  require @trail().last_hit == hit.trail().last_hit and @others.list.size == hit.others.list.size
  require @focus().is_left_of(hit.focus(), @options.capacity)
  require @has_trails_outside(hit, span) and @has_shed(span)

  claim @is_following() and @has_followed(was, entry)

  // Opening this first shortens the search.
  unfold hit.has_hit(was, entry)
  hit.tree.is_only_leaf(hit.tree.current)
  grown = was.focus_for(entry.key).after_hit(entry)

  // The leaf that split is the one that the key went in.
  prove grown.leaf.span.covers(entry.key)
  prove identical(hit.focus(), grown) and @has_landed(grown)
}

// Starting a batch doesn't change that.
proof fn NearSortedMap.keeps_following(
  self,
  was: NearSortedMap<K, V>,
  followed: NearSortedMap<K, V>,
  entry: Entry<K, V>,
) {
  require was.is_remembered(entry.key) and was.value_of(entry.key) is none
  require followed.is_settled() and followed.is_following() and followed.has_followed(was, entry)
  require @options == followed.options and identical(@others, followed.others)
  require @has_counts_of(followed) and @trail() == followed.trail()
  require @tree.is_restowed(followed.tree) and identical(@focus(), followed.focus())

  claim @is_following() and @has_followed(was, entry)

  @tree.restowing_keeps_values(followed.tree)
  prove @has_trails_of(followed)
}
