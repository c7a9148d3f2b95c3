// Decides whether a miss makes its leaf a remembered one, and which leaf gives way.
part of nearsorted

// Moves the remembered leaf if the miss calls for that, and splits the leaf that it landed in if
// that's overfull.
inline fn NearSortedMap.record_miss(
  edit self,
  place: Place,
  slot: Size,
  size: Size,
  is_near_last_miss: Bool,
) {
  spec was = old self
  spec grown = was.tree.leaf_at(place)
  spec together = if is_near_last_miss { was.streak() + 1 } else { 1 }
  spec is_ready = was.tree.has(place)
    and place != was.tree.current
    and size == grown.entries.size
    and was.untold_entries().size == 0
    and if size <= was.options.capacity { was.is_settled() } else { was.is_overfull_at(place) }

  claim if is_ready {
    @is_settled() and @has_values_of(was) and @tally() == was.tally()
  }

  claim if is_ready {
    @has_missed(was, together, Focus { leaf: grown, marks: Marks.at(slot + 1) })
  }

  claim if is_ready and was.others.list.size == 0 and was.has_sound_bookmarks() {
    @has_sound_bookmarks() and @others.list.size == 0 and identical(@streaks, was.streaks)
  }

  if @trend.miss(slot, is_near_last_miss) {
    @move_to(place)
    if size > @options.capacity { @split_current() }
  } else if size > @options.capacity {
    @split_in_half(place, size)
  }
}

// Does the same as `record_miss`, in a map that follows several trends.
fn NearSortedMap.record_miss_in_streak(edit self, place: Place, slot: Size, size: Size) {
  spec was = old self
  spec grown = was.tree.leaf_at(place)
  spec earlier = was.streaks.times_before(was.tally().arrivals, was.tree.around(place))
  spec is_ready = was.tree.has(place)
    and was.is_following()
    and was.remembers_none_of(grown.span)
    and size == grown.entries.size
    and was.untold_entries().size == 0
    and if size <= was.options.capacity { was.is_settled() } else { was.is_overfull_at(place) }

  claim if is_ready {
    @is_settled() and @has_values_of(was) and @tally() == was.tally()
  }

  claim if is_ready {
    @is_following()
      and @has_weighed_miss(was, earlier, Focus { leaf: grown, marks: Marks.at(slot + 1) })
  }

  proof if is_ready { @tree.is_only_leaf(place) }

  key = @gauge.latest else panic("the miss has arrived")
  start = @streaks.record(key, @gauge.now(), @tree.span_around(place), (from, to) => {
    from < @last_hit < to or @others.list.any(it => from < it.last_hit < to)
  })

  is_move = start is some(time) and @has_place_since(time)
  @trend.count_miss(is_move)
  if is_move {
    @streaks.end_latest()
    @follow(place, slot)
    if size > @options.capacity { @split_current() }
  } else if size > @options.capacity {
    @split_in_half(place, size)
  }
}

// Whether a place is free, or is held by a leaf that has had no hit since a time.
fn NearSortedMap.has_place_since(self, time: Size) -> Bool {
  claim result == (@remembered_count() < @options.trends or @others.oldest_hit(@last_hit) < time)

  @remembered_count() < @options.trends
    or @last_hit < time
    or @others.list.any(it => it.last_hit < time)
}

// Remembers the leaf of the last miss, in place of the stalest if there would be too many.
fn NearSortedMap.follow(edit self, place: Place, slot: Size) {
  spec was = old self
  spec span = was.tree.leaf_at(place).span
  spec is_ready = was.is_consistent()
    and was.has_sound_bookmarks()
    and was.tree.has(place)
    and was.remembers_none_of(span)
    and was.untold_entries().size == 0
    and was.others.list.size < was.options.trends

  claim if is_ready { @has_turned(was, place) }
  claim if is_ready { @has_counts_of(was) }
  claim if is_ready {
    @trail() == Trail { marks: Marks.at(slot + 1), last_hit: was.tally().arrivals }
      and @has_made_way(was, span)
  }

  proof if is_ready { @others.finds_oldest(@last_hit) }
  @turn_to(Bookmark {
    span: @tree.span_at(place),
    place,
    landings: Landings.new(slot + 1),
    last_hit: @gauge.now(),
  })

  proof if is_ready {
    prove @others.get(was.current_span().ceiling)?.last_hit == was.last_hit
  }

  if @remembered_count() > @options.trends and @others.stalest() is some(at) {
    spec full = self
    @others.remove(at)
    proof if is_ready {
      @drops_bookmark(full, full.others.list[at])
      prove full.others.list[at].last_hit == was.oldest_hit()
    }
  }
}
