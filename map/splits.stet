// Makes room in a leaf that has one entry too many.
part of nearsorted

// There's no trend here to say where to split, so both halves get the same room.
fn NearSortedMap.split_in_half(edit self, place: Place, size: Size) {
  spec was = old self
  spec is_ready =
    was.is_overfull_at(place) and place != was.tree.current and size == was.options.capacity + 1

  claim if is_ready { @is_settled() and @has_values_of(was) }
  claim if is_ready { @has_counts_of(was) }
  claim if is_ready { identical(@focus(), was.focus()) }
  claim if is_ready
      and was.has_sound_bookmarks()
      and was.remembers_none_of(was.tree.leaf_at(place).span) {
    @has_sound_bookmarks() and @has_trails_of(was)
  }

  proof if is_ready { @tree.is_only_leaf(place) }
  @tree.split(place, size / 2)
  @others.refresh(@tree)
  @front_reserve = unknown_reserve
  proof if is_ready {
    @tree.splitting_keeps_values(was.tree, place, size / 2)
    was.tree.is_only_leaf(was.tree.current)
    @keeps_current(
      was,
      was.tree.leaf_at(place).lower(size / 2),
      was.tree.leaf_at(place).upper(size / 2),
    )

    if was.has_sound_bookmarks() and was.remembers_none_of(was.tree.leaf_at(place).span) {
      @keeps_trails(was, place, size / 2)
    }
  }
}

fn NearSortedMap.split_current(edit self) {
  spec was = old self
  spec leaf = was.current_leaf()
  spec next_leaf = was.tree.leaf_at(was.tree.after(was.tree.current))
  spec is_ready = was.is_overfull_at(was.tree.current) and was.batch.limit == 0

  claim if is_ready {
    @is_settled()
      and @has_values_of(was)
      and @batch.limit == 0
      and (was.trend.landings.newest > leaf.entries.size
        or @trend.landings.newest <= @current_leaf().entries.size)
  }

  claim if is_ready { @has_counts_of(was) }
  claim if is_ready { @focus().is_left_of(was.focus(), @options.capacity) }
  claim if is_ready
      and was.is_packed()
      and min(was.marks().passed, was.marks().second) >= @options.capacity {
    @is_packed()
  }

  claim if is_ready and was.has_sound_bookmarks() {
    @has_sound_bookmarks()
      and @others.list.size == was.others.list.size
      and @has_trails_outside(was, leaf.span)
      and @has_shed(leaf.span)
  }

  // Sparse leaves don't pile up. If the next one is less than half full, then this one won't be.
  claim if is_ready and leaf.span.ceiling is not none {
    2 * max(@current_leaf().entries.size, next_leaf.entries.size) >= @options.capacity
  }

  @front_reserve = unknown_reserve
  place = @tree.current
  proof if is_ready { @tree.is_only_leaf(place) }
  previous_size = @tree.previous(place).map(previous => @tree.size_of(previous))
  next_size = @tree.next(place).map(next => @tree.size_of(next))
  match @trend.landings.plan(@tree.size_of(place), @options.level(), previous_size, next_size) {
    :top_up(count) => {
      @tree.pass_back(place, count)
      @trend.landings.shed(count)
      proof if is_ready {
        @passes_back(was, count)
        if was.has_sound_bookmarks() { @tops_up(was, count) }
      }
    }
    :pack(count) => {
      @tree.split(place, count)
      @trend.landings.shed(count)
      proof if is_ready {
        @cuts(was, count, leaf.upper(count))
        if was.has_sound_bookmarks() { @parts(was, count) }
      }
    }
    :keep_lower(count) => {
      @tree.split(place, count)
      spec parted = @tree
      @tree.make_current(@tree.previous(@tree.current) else panic("a split makes a lower part"))
      @trend.landings.keep(count)
      proof if is_ready {
        @tree.steps_back(parted, was.tree, count)
        @cuts(was, count, leaf.lower(count))
        if was.has_sound_bookmarks() { @parts(was, count) }
      }
    }
  }

  spec stale = self
  prove if is_ready { @is_settled() and @has_values_of(was) }
  @others.refresh(@tree)
  proof if is_ready and was.has_sound_bookmarks() { @sheds(was, stale) }
}
