// Keeps the remembered leaves, each of which has a span, a place and a trend.
//
// They have two shapes, for speed. One of them is the current leaf: the tree holds its entries and
// keeps its span and place, and the map has its trend. So a hit there needs no search, and can join
// a batch. Each of the others has a bookmark. In bench/main.stet, a key in order takes about 5 ns
// in the current leaf, and 30 in another. A put has a way for each shape, and misses, removals and
// merges leave the choice to this file.
part of nearsorted

// Returns a leaf's trend, to read or to edit, or none if the leaf isn't remembered. It may not have
// been told about the batch yet.
inline fn NearSortedMap.trend_of(self, place: Place) -> edit Trend? {
  if place == @tree.current { @trend } else { @others.trend_of(place) }
}

// This has to come before any other change to a leaf, in case it's the current one.
inline fn NearSortedMap.end_batch_in(edit self, place: Place) {
  spec was = old self

  claim identical(self, NearSortedMap { ..was, gauge: @gauge, trend: @trend, batch: @batch })
  claim @has_counts_of(was) and @trail() == was.trail()
  claim if place == @tree.current { @batch.limit == 0 } else { identical(self, was) }

  if place == @tree.current { @end_batch() }
}

// Whether any remembered leaf's last hit passes a test. It takes just the fields that it reads, so
// that it can be called while the streaks are changing.
inline fn any_last_hit<K: Key + Ordered + Copy + Owned>(
  current: Trend,
  others: Bookmarks<K>,
  passes: fn(Size) -> Bool,
) -> Bool {
  passes(current.last_hit) or others.list.any(it => passes(it.trend.last_hit))
}

// Whether a place is free, or is held by a leaf that has had no hit since a time.
fn NearSortedMap.has_place_since(self, time: Size) -> Bool {
  claim result
    == (@remembered_count() < @options.trends or @others.oldest_hit(@trend.last_hit) < time)

  @remembered_count() < @options.trends or any_last_hit(@trend, @others, hit => hit < time)
}

// Remembers the leaf of the last miss, in place of the stalest if there would be too many.
fn NearSortedMap.follow(edit self, place: Place, slot: Size) {
  spec was = old self
  spec span = was.tree.leaf_at(place).span
  spec is_ready = was.is_consistent()
    and was.has_sound_bookmarks()
    and was.tree.has(place)
    and was.remembers_none_of(span)
    and was.untold_entries().size == 0
    and was.others.list.size < was.options.trends

  claim if is_ready { @has_turned(was, place) }
  claim if is_ready { @has_counts_of(was) }
  claim if is_ready {
    @trail() == Trail { marks: Marks.at(slot + 1), last_hit: was.tally().arrivals }
      and @has_made_way(was, span)
  }

  proof if is_ready { @others.finds_oldest(@trend.last_hit) }
  trend = Trend.new(slot + 1, @gauge.now())
  if @remembered_count() == @options.trends {
    if @others.stalest() is some(at) and @others.list[at].trend.last_hit < @trend.last_hit {
      @others.remove(at)
      proof if is_ready { @drops_bookmark(was, was.others.list[at]) }
    } else {
      // The current leaf is the stalest.
      @move_to(place, trend)
      return
    }
  }

  @turn_to(Bookmark { span: @tree.span_at(place), place, trend })
}

// Stops remembering a leaf, unless it's the only one that's remembered. If it was the current
// one, then an heir that's remembered takes over, or else the lowest leaf that is.
fn NearSortedMap.forget(edit self, place: Place, heir: Place? = none) {
  spec was = old self
  spec span = was.tree.leaf_at(place).span
  spec is_dropped = was.is_remembered(span.ceiling) and was.others.list.size > 0
  spec is_ready = was.is_consistent() and was.has_sound_bookmarks() and was.tree.has(place)

  claim if is_ready {
    @is_consistent()
      and @has_sound_bookmarks()
      and @has_values_of(was)
      and @tree.has_places_of(was.tree)
  }

  claim if is_ready { @has_counts_of(was) }
  claim if is_ready {
    @others.list.size == was.others.list.size - Int(is_dropped) and every point: K? {
      @last_hit_for(point)
        == if is_dropped and span.reaches(point) { -1 } else { was.last_hit_for(point) }
    }
  }

  proof if is_ready {
    @tree.is_only_leaf(place)
    @tree.is_only_leaf(@tree.current)
  }

  // Only a bookmark can be dropped, so the current leaf has to give way first.
  if place == @tree.current and not @others.list.is_empty() {
    at = @others.list.find_where(it => it.place == heir) else 0
    proof if is_ready { @others.holds_at(at) }
    @turn_to_other(at)
  }

  proof if is_ready {
    @others.finds_place(@tree, place)
    @tree.is_only_leaf(@tree.current)
  }

  prove if is_ready { @has_hits_of(was) and @tree.leaf_at(place).span == span }
  if @others.position_of(place) is some(at) {
    spec turned = self
    @others.remove(at)
    proof if is_ready { @drops_bookmark(turned, turned.others.list[at]) }
  }
}

// Makes a bookmark's leaf the current one.
fn NearSortedMap.turn_to_other(edit self, at: Size) {
  spec was = old self
  spec is_ready = was.is_consistent() and was.has_sound_bookmarks()

  claim at < was.others.list.size
  claim if is_ready { @has_turned(was, was.others.list[at].place) }
  claim if is_ready { @has_counts_of(was) and @has_trails_of(was) }

  @turn_to(@others.remove(at))
}

// Makes a leaf the current one, and leaves a bookmark in the one that was. Taking a place and a
// trend instead had every hit copy its bookmark's trend, which made such puts 6% slower.
fn NearSortedMap.turn_to(edit self, bookmark: Bookmark<K>) {
  spec was = old self
  spec is_ready = was.is_consistent()
    and was.has_sound_bookmarks()
    and was.tree.has(bookmark.place)
    and was.tree.leaf_at(bookmark.place).span == bookmark.span
    and was.remembers_none_of(bookmark.span)

  claim if is_ready { @has_turned(was, bookmark.place) }
  claim if is_ready { @has_counts_of(was) }
  claim if is_ready {
    @trail() == bookmark.trend.trail()
      and @others.list.size == was.others.list.size + 1
      and @has_trails_outside(was, bookmark.span)
  }

  proof if is_ready { @tree.is_only_leaf(@tree.current) }
  @end_batch()
  @others.add(Bookmark { span: @tree.current_span, place: @tree.current, trend: @trend })
  prove if is_ready { @others.fits(@tree) }
  @move_to(bookmark.place, bookmark.trend)
  proof if is_ready {
    was.tree.is_only_leaf(bookmark.place)
    prove @current_span() == bookmark.span
  }
}

// Makes a leaf the current one, and leaves nothing in the one that was.
fn NearSortedMap.move_to(edit self, place: Place, trend: Trend) {
  spec was = old self
  spec is_ready = was.is_consistent() and was.tree.has(place)

  claim if is_ready {
    @is_consistent()
      and @has_values_of(was)
      and @tree.has_places_of(was.tree)
      and @tree.current == place
      and @batch.limit == 0
  }

  claim if is_ready { @has_counts_of(was) }
  claim @trend == trend

  @end_batch()
  @tree.make_current(place)
  @trend = trend
  proof if is_ready { @tree.restowing_keeps_values(was.tree) }
}
