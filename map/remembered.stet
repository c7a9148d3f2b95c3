// Keeps the remembered leaves: the current one, and those that have bookmarks.
part of nearsorted

// Returns when a leaf was last hit, or none if it isn't remembered. The batch has to have been
// told.
fn NearSortedMap.last_hit_of(self, place: Place) -> Size? {
  claim if @tree.is_valid()
      and @has_sound_bookmarks()
      and @tree.has(place)
      and @untold_entries().size == 0 {
    (result else -1) == @last_hit_for(@tree.leaf_at(place).span.ceiling)
  }

  proof if @tree.is_valid() and @has_sound_bookmarks() and @tree.has(place) {
    @tree.is_only_leaf(place)
    @tree.is_only_leaf(@tree.current)
    @others.finds_place(@tree, place)
  }

  if place == @tree.current { return @last_hit }
  @others.list[try @others.position_of(place)].last_hit
}

// Makes a bookmark's leaf the current one.
fn NearSortedMap.turn_to_other(edit self, at: Size) {
  spec was = old self
  spec is_ready = was.is_consistent() and was.has_sound_bookmarks()

  claim at < was.others.list.size
  claim if is_ready { @has_turned(was, was.others.list[at].place) }
  claim if is_ready { @has_counts_of(was) and @has_trails_of(was) }

  @turn_to(@others.remove(at))
}

// Makes a leaf the current one, and leaves a bookmark in the one that was.
fn NearSortedMap.turn_to(edit self, bookmark: Bookmark<K>) {
  spec was = old self
  spec is_ready = was.is_consistent()
    and was.has_sound_bookmarks()
    and was.tree.has(bookmark.place)
    and was.tree.leaf_at(bookmark.place).span == bookmark.span
    and was.remembers_none_of(bookmark.span)

  claim if is_ready { @has_turned(was, bookmark.place) }
  claim if is_ready { @has_counts_of(was) }
  claim if is_ready {
    @trail() == Trail { marks: bookmark.landings.marks(), last_hit: bookmark.last_hit }
      and @others.list.size == was.others.list.size + 1
      and @has_trails_outside(was, bookmark.span)
  }

  proof if is_ready { @tree.is_only_leaf(@tree.current) }
  @end_batch()
  @others.add(Bookmark {
    span: @tree.current_span,
    place: @tree.current,
    landings: @trend.landings,
    last_hit: @last_hit,
  })

  @move_to(bookmark.place)
  (@trend.landings, @last_hit) = (bookmark.landings, bookmark.last_hit)
}

fn NearSortedMap.move_to(edit self, place: Place) {
  spec was = old self
  spec is_ready = was.is_consistent() and was.tree.has(place)

  claim if is_ready {
    @is_consistent()
      and @has_values_of(was)
      and @tree.has_places_of(was.tree)
      and @tree.current == place
      and @batch.limit == 0
  }

  claim if is_ready { @has_counts_of(was) }
  claim if is_ready { @trail() == was.trail() }

  @end_batch()
  @tree.make_current(place)
  proof if is_ready { @tree.restowing_keeps_values(was.tree) }
}

// Stops remembering a leaf, unless it's the only one that's remembered.
fn NearSortedMap.forget(edit self, place: Place) {
  spec was = old self
  spec span = was.tree.leaf_at(place).span
  spec is_dropped = was.is_remembered(span.ceiling) and was.others.list.size > 0
  spec is_ready = was.is_consistent() and was.has_sound_bookmarks() and was.tree.has(place)

  claim if is_ready {
    @is_consistent()
      and @has_sound_bookmarks()
      and @has_values_of(was)
      and @tree.has_places_of(was.tree)
  }

  claim if is_ready { @has_counts_of(was) }
  claim if is_ready {
    @others.list.size == was.others.list.size - Int(is_dropped) and every point: K? {
      @last_hit_for(point)
        == if is_dropped and span.reaches(point) { -1 } else { was.last_hit_for(point) }
    }
  }

  proof if is_ready {
    @tree.is_only_leaf(place)
    @tree.is_only_leaf(@tree.current)
    if @others.list.size > 0 { @others.holds_at(0) }
  }

  // Only a bookmark can be dropped, so the current leaf has to give way first.
  if place == @tree.current and not @others.list.is_empty() { @turn_to_other(0) }
  proof if is_ready {
    @others.finds_place(@tree, place)
    @tree.is_only_leaf(@tree.current)
  }

  prove if is_ready { @has_hits_of(was) and @tree.leaf_at(place).span == span }
  if @others.position_of(place) is some(at) {
    spec turned = self
    @others.remove(at)
    proof if is_ready { @drops_bookmark(turned, turned.others.list[at]) }
  }
}
