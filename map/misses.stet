// Decides whether a miss makes its leaf a remembered one.
part of nearsorted

// Whether the last new key is in a streak of misses in a row, and landed in this leaf or the next
// on either side. This has to be asked before the gauge hears of another key.
inline fn NearSortedMap.is_near_last_miss(self, place: Place) -> Bool {
  @streaks.in_a_row_at(@gauge.now()) > 0
    and @gauge.latest is some(latest)
    and @tree.is_near(place, latest)
}

// Remembers the leaf that a miss landed in if its streak calls for that, and splits the leaf if
// it's overfull.
inline fn NearSortedMap.record_miss(
  edit self,
  place: Place,
  slot: Size,
  size: Size,
  is_near_last_miss: Bool,
) {
  spec was = old self
  spec now = was.tally().arrivals
  spec landed = Focus { leaf: was.tree.leaf_at(place), marks: Marks.at(slot + 1) }
  spec together = if is_near_last_miss { was.streaks.length_at(now - 1) + 1 } else { 1 }
  spec earlier = was.streaks.times_before(now, was.tree.around(place))
  spec is_ready = was.tree.has(place)
    and was.is_following()
    and was.remembers_none_of(landed.leaf.span)
    and size == landed.leaf.entries.size
    and was.untold_entries().size == 0
    and if size <= was.options.capacity { was.is_settled() } else { was.is_overfull_at(place) }

  claim if is_ready {
    @is_settled() and @has_values_of(was) and @tally() == was.tally()
  }

  claim if is_ready { @is_following() }
  claim if is_ready and @options.trends == 1 { @has_missed(was, together, landed) }
  claim if is_ready and @options.trends > 1 { @has_weighed_miss(was, earlier, landed) }

  proof if is_ready { @tree.is_only_leaf(place) }
  @misses += 1

  // This is the only choice between the two shapes that `Streaks` has.
  is_move = if @options.trends == 1 {
    @streaks.record_in_a_row(@gauge.now(), is_near_last_miss)
  } else {
    @weigh_miss(place)
  }

  if is_move {
    @moves += 1
    @follow(place, slot)
    if size > @options.capacity { @split_current() }
  } else if size > @options.capacity {
    @split_in_half(place, size)
  }
}

// With several trends, adds the latest key to its streak. Returns whether that has earned its leaf
// a place, which ends the streak.
fn NearSortedMap.weigh_miss(edit self, place: Place) -> Bool {
  spec was = old self
  spec earlier = was.streaks.times_before(was.gauge.now(), was.tree.around(place))
  spec first = earlier.size + 1 - was.options.patience
  spec is_full = was.others.list.size + 1 == was.options.trends
  spec is_ready = was.tree.is_valid()
    and was.tree.has(place)
    and was.is_following()
    and was.untold_entries().size == 0

  claim identical(self, NearSortedMap { ..was, streaks: @streaks })
  claim if is_ready { @is_following() }
  claim if is_ready {
    if result {
      0 <= first < earlier.size and (not is_full or was.oldest_hit() < earlier[first])
    } else {
      (first < 0 or is_full) and @streaks.latest_times() == earlier + [@gauge.now()]
    }
  }

  key = @gauge.latest else panic("the miss has arrived")
  start = @streaks.record(key, @gauge.now(), @tree.span_around(place), (from, to) => {
    any_last_hit(@trend, @others, time => from < time < to)
  })

  is_move = start is some(time) and @has_place_since(time)
  if is_move { @streaks.end_latest() }
  is_move
}
