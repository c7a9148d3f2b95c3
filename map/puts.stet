// Puts a key in the current leaf, in another that's remembered, or in one that isn't.
part of nearsorted

inline fn NearSortedMap.put_in_current(edit self, take key: K, take value: V) -> V? {
  spec was = old self
  spec entry = Entry { key: old key, value: old value }
  spec landed = was.current_leaf()
  spec is_ready = was.is_settled() and was.is_following() and was.current_span().covers(old key)

  claim if is_ready {
    identical(result, was.value_of(key)) and @is_settled() and @has_stored(was, key, value)
  }

  claim if is_ready { @has_counted(was, key) }
  claim if is_ready { @has_predicted(was, entry) }
  claim if is_ready and was.is_packed_below(key) { @is_packed() }
  claim if is_ready { @is_following() and @has_followed(was, entry) }

  proof if is_ready { @tree.is_only_leaf(@tree.current) }
  if @batch.limit > 0 { @end_batch() }
  prove if is_ready { @has_counts_of(was) and @trail() == was.trail() }
  edit found = @tree.open_current()
  spec opened = @tree
  prove if is_ready {
    identical(found.entries, landed.entries) and landed.is_sound()
  }

  slot = found.slot_after(key, @trend.landings.newest)
  if slot > 0 and found.holds_at(slot - 1, key) {
    replaced = found.replace_value(slot - 1, value)
    proof if is_ready {
      @tree.edits_leaf(was.tree, opened, @tree.current)
      @replaces(was, @tree.current, slot - 1, entry)
    }

    return replaced
  }

  is_in_order = @trend.landings.continues_at(slot)
  @gauge.record(key)
  @size += 1
  @trend.hit(slot, @gauge.now())
  found.insert(slot, Entry { key, value })
  size = found.size()
  proof if is_ready {
    @tree.edits_leaf(was.tree, opened, @tree.current)
    @inserts(was, @tree.current, slot, entry)
    prove identical(@focus(), was.focus().after_hit(entry))
    prove @has_counted(was, entry.key) and @trail().last_hit == @tally().arrivals
    @hits(was, @tree.current, entry)
  }

  if size > @options.capacity {
    spec hit = self
    @split_current()
    proof if is_ready { @splits_hit(was, hit, entry) }
  }

  prove if is_ready { @is_settled() and @has_stored(was, entry.key, entry.value) }
  prove if is_ready { @has_counted(was, entry.key) and @has_predicted(was, entry) }
  if is_in_order and @trend.landings.newest > 0 {
    spec followed = self
    @start_batch(@trend.landings.newest)
    proof if is_ready { @keeps_following(was, followed, entry) }
  }

  none
}

// Sources take turns, so a leaf only becomes the current one when it has to split.
fn NearSortedMap.put_in_other(edit self, at: Size, take key: K, take value: V) -> V? {
  spec was = old self
  spec entry = Entry { key: old key, value: old value }
  spec is_ready = was.is_settled()
    and was.is_following()
    and at < was.others.list.size
    and was.others.get(old key) == was.others.list[at]

  claim if is_ready {
    identical(result, was.value_of(key)) and @is_settled() and @has_stored(was, key, value)
  }

  claim if is_ready { @has_counted(was, key) }
  claim if is_ready { @is_following() and @has_followed(was, entry) }

  @tell_batch()
  place = @others.list[at].place
  proof if is_ready {
    @others.holds_at(at)
    @tree.is_only_leaf(place)
    @tree.is_only_leaf(@tree.current)
    prove place != @tree.current and @tree.leaf_at(place).is_sound()
    prove @untold_entries().size == 0 and @gauge.tally() == was.tally()
  }

  edit found = @tree.open(place)
  spec opened = @tree
  proof if is_ready { opened.opens(was.tree, place) }
  slot = found.slot_after(key, @others.list[at].trend.landings.newest)
  if slot > 0 and found.holds_at(slot - 1, key) {
    replaced = found.replace_value(slot - 1, value)
    proof if is_ready {
      @tree.edits_leaf(was.tree, opened, place)
      @replaces(was, place, slot - 1, entry)
    }

    return replaced
  }

  @gauge.record(key)
  @size += 1
  @others.hit(at, slot, @gauge.now())
  found.insert(slot, Entry { key, value })
  size = found.size()
  proof if is_ready {
    @tree.edits_leaf(was.tree, opened, place)
    @inserts(was, place, slot, entry)
    prove @has_counted(was, entry.key)
    @hits(was, place, entry)
  }

  if size > @options.capacity {
    spec hit = self
    @turn_to_other(at)
    proof if is_ready { @turns_to_hit(was, hit, entry) }
    spec turned = self
    @split_current()
    proof if is_ready { @splits_hit(was, turned, entry) }
  }

  none
}

fn NearSortedMap.put_missed(edit self, take key: K, take value: V) -> V? {
  spec was = old self
  spec entry = Entry { key: old key, value: old value }
  spec is_ready = was.is_settled() and was.is_following() and not was.is_remembered(old key)

  claim if is_ready {
    identical(result, was.value_of(key)) and @is_settled() and @has_stored(was, key, value)
  }

  claim if is_ready { @has_counted(was, key) }
  claim if is_ready and @options.trends == 1 { @has_predicted(was, entry) }
  claim if is_ready { @is_following() and @has_followed(was, entry) }

  @tell_batch()
  place = @tree.find(key)
  is_near_last_miss = @is_near_last_miss(place)
  proof if is_ready {
    @tree.is_only_leaf(place)
    @tree.is_only_leaf(@tree.current)
    prove place != @tree.current and @tree.leaf_at(place).is_sound()
    prove @untold_entries().size == 0 and @gauge.tally() == was.tally()
  }

  edit found = @tree.open(place)
  spec opened = @tree
  proof if is_ready { opened.opens(was.tree, place) }
  leaf.prefetch_all(found.entries)
  slot = found.slot_for(key)
  if found.holds_at(slot, key) {
    replaced = found.replace_value(slot, value)
    proof if is_ready {
      @tree.edits_leaf(was.tree, opened, place)
      @replaces(was, place, slot, entry)
    }

    return replaced
  }

  @gauge.record(key)
  found.make_room(max(@options.capacity, found.size() + 1))
  found.insert(slot, Entry { key, value })
  size = found.size()
  @size += 1
  proof if is_ready {
    @tree.edits_leaf(was.tree, opened, place)
    @inserts(was, place, slot, entry)
    prove @untold_entries().size == 0
    @misses_leaf(was, place, entry)
  }

  spec missed = self
  @record_miss(place, slot, size, is_near_last_miss)
  proof if is_ready {
    if @options.trends == 1 {
      @counts_miss(was, missed, entry, is_near_last_miss)
    } else {
      @weighs_miss(was, missed, entry)
    }
  }

  none
}
