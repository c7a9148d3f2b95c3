// The terms that a user may put in a claim about a map. None of this is compiled.
part of nearsorted

// The map is in working order. A new one is, and every change keeps it so.
pub spec fn NearSortedMap.is_valid(self) -> Bool {
  @is_settled() and @counts_its_keys() and @is_following()
}

// Returns the value of a key. It's what `get` finds in a valid map.
pub spec fn NearSortedMap.value_of(self, key: K) -> V? { @tree.value_of(key) }

pub proof fn NearSortedMap.get_finds(self, key: K) {
  require @is_valid()

  claim identical(@get(key), @value_of(key))

  @tree.get_finds(key)
}

// It's valid, and differs from another map in the value of just this key, which may have none.
pub spec fn NearSortedMap.is_changed(self, was: NearSortedMap<K, V>, key: K, value: V?) -> Bool {
  @is_valid()
    and @options == was.options
    and @size == was.size + Int(value is not none) - Int(was.value_of(key) is not none)
    and every other: K {
      identical(@value_of(other), if other == key { value } else { was.value_of(other) })
    }
}

// It's the map's entry with the least key, or it's none and the map has no entries.
pub spec fn NearSortedMap.is_least(self, entry: Entry<K, V>?) -> Bool {
  (entry is none or (entry is some(it) and identical(@value_of(it.key), some(it.value))))
    and every key: K {
      @value_of(key) is none or (entry is some(it) and it.key <= key)
    }
}

pub spec fn NearSortedMap.is_greatest(self, entry: Entry<K, V>?) -> Bool {
  (entry is none or (entry is some(it) and identical(@value_of(it.key), some(it.value))))
    and every key: K {
      @value_of(key) is none or (entry is some(it) and key <= it.key)
    }
}

// All of its keys are less than this one.
pub spec fn NearSortedMap.is_below(self, key: K) -> Bool {
  every other: K { @value_of(other) is none or other < key }
}

pub spec fn NearSortedMap.has_none_between(self, low: K, high: K) -> Bool {
  every key: K {
    if low < key < high { @value_of(key) is none }
  }
}

// It's another map without its least entry, which is this one.
pub spec fn NearSortedMap.has_popped(self, was: NearSortedMap<K, V>, entry: Entry<K, V>?) -> Bool {
  was.is_least(entry)
    and if entry is some(it) { @is_changed(was, it.key, none) } else { identical(self, was) }
}

// It's valid, and is another map without the entries in a range.
pub spec fn NearSortedMap.has_lost_range(
  self,
  was: NearSortedMap<K, V>,
  low: K?,
  high: K?,
) -> Bool {
  @is_valid() and @options == was.options and every key: K {
    identical(@value_of(key), if is_in_range(key, low, high) { none } else { was.value_of(key) })
  }
}

// Returns the number of its keys that are in a range.
pub spec fn NearSortedMap.count_in_range(self, low: K?, high: K?) -> Int {
  @keys.filter(key => is_in_range(key, low, high)).size()
}

// Its disorder is another map's with this key counted, if the key was new to that one.
pub spec fn NearSortedMap.has_counted(self, was: NearSortedMap<K, V>, key: K) -> Bool {
  @tally() == if was.value_of(key) is none { was.tally().after(key) } else { was.tally() }
}

// It has counted the same arrivals, misses and moves as another map, and has the same streaks.
pub spec fn NearSortedMap.has_counts_of(self, was: NearSortedMap<K, V>) -> Bool {
  @tally() == was.tally()
    and identical(@streaks, was.streaks)
    and @misses == was.misses
    and @moves == was.moves
}

pub spec fn NearSortedMap.is_remembered(self, point: K?) -> Bool { @trail_for(point) is not none }

// It remembers the same leaves as another map, with the same trends and last hits.
pub spec fn NearSortedMap.has_trails_of(self, was: NearSortedMap<K, V>) -> Bool {
  @others.list.size == was.others.list.size
    and every point: K? { @trail_for(point) == was.trail_for(point) }
}

// It remembers the leaves that it should, now that this entry has been put in another map. For a
// miss with one trend, `has_predicted` says which.
pub spec fn NearSortedMap.has_followed(self, was: NearSortedMap<K, V>, entry: Entry<K, V>) -> Bool {
  if was.value_of(entry.key) is not none { return @has_counts_of(was) and @has_trails_of(was) }
  place = was.tree.place_for(entry.key)
  landed = was.tree.leaf_for(entry.key)
  slot = landed.rank(entry.key)
  grown = landed.with_entry(slot, entry)

  // A hit changes no other leaf's trail, and no streak.
  if was.trail_for(entry.key) is some(trail) {
    return @misses == was.misses
      and @moves == was.moves
      and identical(@streaks, was.streaks)
      and @others.list.size == was.others.list.size
      and @has_trails_outside(was, landed.span)
      and @has_landed(Focus { leaf: grown, marks: trail.marks.after(slot) })
  }

  earlier = was.streaks.times_before(@tally().arrivals, was.tree.around(place))
  @options.trends == 1
    or @has_weighed_miss(was, earlier, Focus { leaf: grown, marks: Marks.at(slot + 1) })
}

// With one trend, it remembers the leaf that it should, now that this entry has been put in another
// map.
pub spec fn NearSortedMap.has_predicted(
  self,
  was: NearSortedMap<K, V>,
  entry: Entry<K, V>,
) -> Bool {
  if was.value_of(entry.key) is not none {
    return @has_counts_of(was) and @current_span() == was.current_span()
  }

  landed = was.tree.leaf_for(entry.key)
  slot = landed.rank(entry.key)
  grown = landed.with_entry(slot, entry)

  // A hit ends any streak.
  if was.current_span().covers(entry.key) {
    return @streak() == 0
      and @misses == was.misses
      and @moves == was.moves
      and @focus()
        .is_left_of(Focus { leaf: grown, marks: was.marks().after(slot) }, @options.capacity)
  }

  is_together = was.tally().latest is some(latest) and landed.span.is_near(was.span_for(latest))
  together = if is_together { was.streak() + 1 } else { 1 }
  @has_missed(was, together, Focus { leaf: grown, marks: Marks.at(slot + 1) })
}

// After a removal, it remembers all that another map did. Only a leaf that has merged can have a
// different last hit, and that's no earlier.
pub spec fn NearSortedMap.has_kept_hits(self, was: NearSortedMap<K, V>) -> Bool {
  @others.list.size <= was.others.list.size and every point: K? {
    @last_hit_for(point) == was.last_hit_for(point)
      or (@span_for(point) != was.span_for(point)
        and @last_hit_for(point) > was.last_hit_for(point))
  }
}

// If another map remembered one leaf before this key was removed from it, this remembers the same.
// That may have merged with a neighbor, if one of the two had the key.
pub spec fn NearSortedMap.has_passed_on(self, was: NearSortedMap<K, V>, key: K) -> Bool {
  @has_passed_on_at(was, was.span_for(key))
}

// If a leaf that another map remembered has an entry left here, all of its keys are still expected.
pub spec fn NearSortedMap.remembers_survivors(self, was: NearSortedMap<K, V>) -> Bool {
  every kept: K {
    every key: K {
      if @value_of(kept) is not none
          and was.is_remembered(kept)
          and was.span_for(kept).covers(key) {
        @is_remembered(key)
      }
    }
  }
}

// The trend is at the end of the last leaf, and every other leaf is filled to the level.
pub spec fn NearSortedMap.is_packed(self) -> Bool {
  @current_span().ceiling is none
    and @marks().newest == @current_leaf().entries.size
    and every point: K? {
      @current_span().reaches(point) or @tree.leaf_for(point).entries.size == @options.level()
    }
}
