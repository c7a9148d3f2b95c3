// The lemmas about a miss, with one trend and with several.
part of nearsorted

// A new key has just gone in a leaf that another map didn't remember, and is yet to count as a
// miss.
spec fn NearSortedMap.has_new_miss(self, was: NearSortedMap<K, V>, entry: Entry<K, V>) -> Bool {
  was.value_of(entry.key) is none
    and not was.is_remembered(entry.key)
    and @has_stored(was, entry.key, entry.value)
    and @tally() == was.tally().after(entry.key)
    and @misses == was.misses
    and @moves == was.moves
    and @trail() == was.trail()
    and identical(@streaks, was.streaks)
    and identical(@others, was.others)
}

proof fn NearSortedMap.misses_leaf(
  self,
  was: NearSortedMap<K, V>,
  place: Place,
  entry: Entry<K, V>,
) {
  require was.tree.is_valid() and was.is_following() and was.tree.place_for(entry.key) == place
  require @has_new_miss(was, entry)
  require @tree.has_entries(was.tree, place, @tree.leaf_at(place).entries)

  claim @is_following() and @has_trails_of(was) and @remembers_none_of(@tree.leaf_at(place).span)
  claim identical(@focus(), was.focus()) and @tree.around(place) == was.tree.around(place)

  was.tree.is_only_leaf(place)
  was.remembers_whole(place)
  @tree.keeps_neighbors(was.tree, place, @tree.leaf_at(place).entries)
}

// With one trend, the map has followed the key once it has counted that miss.
proof fn NearSortedMap.counts_miss(
  self,
  was: NearSortedMap<K, V>,
  missed: NearSortedMap<K, V>,
  entry: Entry<K, V>,
  is_near: Bool,
) {
  spec leaf = was.tree.leaf_for(entry.key)
  spec slot = leaf.rank(entry.key)
  spec landed = Focus { leaf: leaf.with_entry(slot, entry), marks: Marks.at(slot + 1) }

  require missed.has_new_miss(was, entry) and was.options.trends == 1
  require identical(missed.focus(), was.focus())
  require is_near
    == (was.streak() > 0
      and was.tally().latest is some(latest)
      and leaf.span.is_near(was.span_for(latest)))
  require @has_values_of(missed) and @tally() == missed.tally()
  require @has_missed(missed, if is_near { was.streak() + 1 } else { 1 }, landed)

  claim @has_stored(was, entry.key, entry.value) and @has_counted(was, entry.key)
  claim @has_predicted(was, entry) and @has_followed(was, entry)
}

// With several, it has once it has weighed that miss.
proof fn NearSortedMap.weighs_miss(
  self,
  was: NearSortedMap<K, V>,
  missed: NearSortedMap<K, V>,
  entry: Entry<K, V>,
) {
  spec place = was.tree.place_for(entry.key)
  spec slot = was.tree.leaf_at(place).rank(entry.key)
  spec grown = was.tree.leaf_at(place).with_entry(slot, entry)
  spec earlier = was.streaks.times_before(@tally().arrivals, was.tree.around(place))

  require missed.has_new_miss(was, entry) and missed.has_trails_of(was)
  require @has_values_of(missed) and @tally() == missed.tally()
  require @has_weighed_miss(missed, earlier, Focus { leaf: grown, marks: Marks.at(slot + 1) })

  claim @has_stored(was, entry.key, entry.value) and @has_counted(was, entry.key)
  claim @has_followed(was, entry)
}
