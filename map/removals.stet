// Takes entries out of their leaves, one at a time or by a range.
part of nearsorted

// A leaf's entries from one slot up to another.
data Stretch { place: Place, start: Size, end: Size }

// No leaf has more entries than this, so it sends the next pop the slow way.
const unknown_reserve = 1 << 56

// The quick way to pop, when the first leaf has been turned around and won't need to merge.
inline fn NearSortedMap.pop_front(edit self) -> Entry<K, V>? {
  spec was = old self
  spec is_ready = was.is_valid() and was.tree.front_size() > 1

  claim if is_ready { @has_popped(was, result) }
  claim if is_ready { @has_counts_of(was) }
  claim if is_ready { @current_span() == was.current_span() and @has_hits_of(was) }

  @size -= 1
  popped = @tree.pop_front()
  @keys = proof_only(if popped is some(entry) { @keys.without(entry.key) } else { @keys })
  proof if is_ready {
    was.starts_with_least(was.tree.first())
    @removes(was, was.tree.first(), 0)
  }

  popped
}

fn NearSortedMap.pop_first_and_merge(edit self) -> Entry<K, V>? {
  spec was = old self

  claim if was.is_valid() { @has_popped(was, result) }
  claim if was.is_valid() { @has_counts_of(was) and @has_kept_hits(was) }
  claim if was.is_valid() and result is some(entry) { @has_passed_on(was, entry.key) }

  if @is_empty() { return none }
  first = @tree.first()
  proof if was.is_valid() { was.starts_with_least(first) }
  if first != @tree.current and @tree.next(first) is some(second) {
    @front_reserve = max(@options.capacity / 2 - @tree.size_of(second), 0) + 1
    if @tree.size_of(first) > @front_reserve {
      @tree.open_front()
      proof if was.is_valid() { @tree.restowing_keeps_values(was.tree) }

      // A remembered leaf's trend has to hear of each pop, so the next one comes back here.
      if edit @trend_of(first) is some(trend) {
        trend.landings.lose(0, 1)
        @front_reserve = unknown_reserve
      }

      proof if was.is_valid() { @others.keeps_leaves(was.others) }
      prove if was.is_valid() { @is_valid() and @has_hits_of(was) }
      return @pop_front()
    }
  }

  @remove_at(first, 0)
}

fn NearSortedMap.remove_at(edit self, place: Place, slot: Size) -> Entry<K, V> {
  spec was = old self
  spec is_ready = was.is_valid() and was.tree.has(place)

  claim if is_ready {
    identical(some(result), was.tree.leaf_at(place).entries.get(slot))
      and identical(some(result.value), was.value_of(result.key))
      and @is_changed(was, result.key, none)
  }

  claim if is_ready { @has_counts_of(was) }
  claim if is_ready { @has_passed_on(was, result.key) }
  claim if is_ready { @has_kept_hits(was) }

  entry = @take_out(place, slot)
  spec shrunk = self
  prove if is_ready { @is_following() and @has_hits_of(was) }
  prove if is_ready {
    every point: K? { @span_for(point) == was.span_for(point) }
  }

  @merge_if_sparse(place)
  proof if is_ready {
    was.tree.is_only_leaf(place)
    prove shrunk.tree.leaf_at(place).span == was.span_for(entry.key)
    prove @is_settled() and @has_values_of(shrunk) and @has_counts_of(shrunk)
    prove @counts_its_keys()
    prove @is_following()
  }

  entry
}

// Takes out one entry, and returns it. This may leave the leaf empty.
inline fn NearSortedMap.take_out(edit self, place: Place, slot: Size) -> Entry<K, V> {
  spec was = old self
  spec leaf = was.tree.leaf_at(place)
  spec is_ready = was.is_settled() and was.counts_its_keys() and was.tree.has(place)

  claim if is_ready {
    identical(some(result), leaf.entries.get(slot))
      and identical(some(result.value), was.value_of(result.key))
      and leaf.span.covers(result.key)
      and @size == was.size - 1
      and every key: K {
        identical(@value_of(key), if key == result.key { none } else { was.value_of(key) })
      }
  }

  claim if is_ready {
    @counts_its_keys()
      and @is_settled_outside(leaf.span)
      and @tree.has_entries(was.tree, place, @tree.leaf_at(place).entries)
      and @tree.leaf_at(place).entries.size < @options.capacity
  }

  claim if is_ready {
    @has_counts_of(was) and @trail().last_hit == was.trail().last_hit
  }

  claim if was.others.is_valid() { @others.has_leaves_of(was.others) }

  @write_off(Stretch { place, start: slot, end: slot + 1 })
  spec told = self
  edit found = @tree.open(place)
  spec opened = @tree
  prove if is_ready {
    opened.is_restowed(was.tree) and identical(found.entries, leaf.entries)
  }

  entry = found.remove(slot)
  prove if is_ready {
    slot < leaf.entries.size and identical(entry, leaf.entries[slot])
  }

  proof if is_ready {
    @tree.edits_leaf(was.tree, opened, place)
    prove identical(@untold_entries(), told.untold_entries())
    prove @tally() == told.tally()
    @removes(was, place, slot)
    was.tree.is_only_leaf(place)
    prove leaf.is_sound()
  }

  entry
}

// Returns a range's entries in the first leaf that has any, or none if the range is empty.
fn NearSortedMap.first_stretch(self, low: K?, high: K?) -> Stretch? {
  claim if @is_valid() {
    if result is some(stretch) {
      @has_stretch(stretch) and every key: K {
        if @is_in_stretch(key, stretch) { is_in_range(key, low, high) }
      }
    } else {
      every key: K {
        if is_in_range(key, low, high) { @value_of(key) is none }
      }
    }
  }

  var place = if low is some(key) { @tree.find(key) } else { @tree.first() }
  var start: Size = if low is some(key) { @tree.slot_for(place, key) } else { 0 }
  prove if @is_valid() { @has_cut_at(place, start, low) }
  if start == @tree.size_of(place) {
    proof if @is_valid() { @steps_over(place, low) }
    (place, start) = (try @tree.next(place), 0)
  }

  proof if @is_valid() {
    @tree.is_only_leaf(place)
    prove @tree.leaf_at(place).is_sound()
  }

  end = if high is some(key) { @tree.slot_for(place, key) } else { @tree.size_of(place) }
  proof if @is_valid() { @finds_stretch(Stretch { place, start, end }, low, high) }
  if start < end { Stretch { place, start, end } } else { none }
}

// Drops a stretch's entries all at once. This may leave the leaf empty.
fn NearSortedMap.cut_out(edit self, stretch: Stretch) {
  spec was = old self
  spec leaf = was.tree.leaf_at(stretch.place)
  spec is_ready = was.is_valid() and was.has_stretch(stretch)

  claim if is_ready { @has_lost_stretch(was, stretch) }
  claim if is_ready {
    @is_settled_outside(leaf.span)
      and @tree.has_entries(
        was.tree,
        stretch.place,
        leaf.without(stretch.start, stretch.end).entries,
      )
      and (stretch.end - stretch.start == leaf.entries.size or @is_settled())
  }

  claim if is_ready { @has_counts_of(was) }
  claim if is_ready { @is_following() and @has_hits_of(was) }

  Stretch { place, start, end } = stretch
  @write_off(stretch)
  spec told = self
  edit found = @tree.open(place)
  spec opened = @tree
  prove if is_ready {
    opened.is_restowed(was.tree) and identical(found.entries, leaf.entries)
  }

  found.remove_range(start, end)
  proof if is_ready {
    @tree.edits_leaf(was.tree, opened, place)
    prove identical(@untold_entries(), told.untold_entries())
    prove @tally() == told.tally()
    @removes_stretch(was, stretch)
  }
}

// Removes a stretch that's a whole leaf, and leaves its keys to a neighbor.
fn NearSortedMap.throw_away(edit self, whole: Stretch) {
  spec was = old self
  spec leaf = was.tree.leaf_at(whole.place)
  spec is_ready =
    was.is_valid() and was.has_stretch(whole) and whole.end - whole.start == leaf.entries.size

  claim if is_ready { @is_valid() and @has_lost_stretch(was, whole) }
  claim if is_ready { @has_counts_of(was) }
  claim if is_ready { @has_kept_leaves(was) }

  proof if is_ready { @tree.is_only_leaf(whole.place) }
  @cut_out(whole)
  prove if is_ready {
    every key: K {
      if leaf.span.covers(key) { @value_of(key) is none }
    }
  }

  @forget(whole.place)
  prove if is_ready { @has_kept_leaves(was) }
  @merge_if_sparse(whole.place)
}

// Keeps the books for entries that are about to be taken out of their leaf.
inline fn NearSortedMap.write_off(edit self, stretch: Stretch) {
  spec was = old self
  spec leaf = was.tree.leaf_at(stretch.place)

  claim identical(@tree, was.tree) and @options == was.options and @front_reserve >= 1
  claim @size == was.size - (stretch.end - stretch.start)
  claim identical(@keys, leaf.keys_without(was.keys, stretch.start, stretch.end))
  claim @has_counts_of(was) and @trail().last_hit == was.trail().last_hit
  claim if stretch.place == @tree.current { @batch.limit == 0 } else { @batch == was.batch }
  claim if was.others.is_valid() { @others.has_leaves_of(was.others) }

  Stretch { place, start, end } = stretch
  @end_batch_in(place)
  if edit @trend_of(place) is some(trend) { trend.landings.lose(start, end - start) }
  proof if was.others.is_valid() { @others.keeps_leaves(was.others) }
  @front_reserve = unknown_reserve
  @size -= end - start
  @keys = proof_only(leaf.keys_without(@keys, start, end))
}
