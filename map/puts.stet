// Puts a key in the current leaf, in another that's remembered, or in one that isn't. Each stores
// it in the same way, and they differ in who hears of it.
part of nearsorted

// What became of a key: it gave up an old value, or it's new and has left its leaf this size.
type Stored<V> = replaced(V) | inserted(slot: Size, size: Size)

inline fn NearSortedMap.put_in_current(edit self, take key: K, take value: V) -> V? {
  spec was = old self
  spec entry = Entry { key: old key, value: old value }
  spec is_ready = was.is_settled() and was.is_following() and was.current_span().covers(old key)

  claim if is_ready {
    identical(result, was.value_of(key)) and @is_settled() and @has_stored(was, key, value)
  }

  claim if is_ready { @has_counted(was, key) }
  claim if is_ready { @has_predicted(was, entry) }
  claim if is_ready and was.is_packed_below(key) { @is_packed() }
  claim if is_ready { @is_following() and @has_followed(was, entry) }

  proof if is_ready { @tree.is_only_leaf(@tree.current) }
  if @batch.limit > 0 { @end_batch() }
  prove if is_ready { @has_counts_of(was) and @trail() == was.trail() }
  (slot, size) = match @store(@tree.current, @trend.landings.newest, key, value) {
    :replaced(old_value) => return old_value
    :inserted(slot, size) => (slot, size)
  }

  is_in_order = @trend.landings.continues_at(slot)
  @trend.hit(slot, @gauge.now())
  proof if is_ready {
    prove identical(@focus(), was.focus().after_hit(entry))
    prove @has_stored(was, entry.key, entry.value)
    prove if size <= @options.capacity { @is_settled() } else { @is_overfull_at(@tree.current) }
    prove if was.is_packed_below(entry.key) {
      @is_packed() and min(@marks().passed, @marks().second) >= size - 1
    }

    prove @has_counted(was, entry.key) and @trail().last_hit == @tally().arrivals
    @hits(was, @tree.current, entry)
  }

  if size > @options.capacity {
    spec hit = self
    @split_current()
    proof if is_ready { @splits_hit(was, hit, entry) }
  }

  prove if is_ready { @is_settled() and @has_stored(was, entry.key, entry.value) }
  prove if is_ready { @has_counted(was, entry.key) and @has_predicted(was, entry) }
  prove if is_ready and was.is_packed_below(entry.key) { @is_packed() }
  if is_in_order and @trend.landings.newest > 0 {
    spec followed = self
    @start_batch(@trend.landings.newest)
    proof if is_ready { @keeps_following(was, followed, entry) }
  }

  none
}

// Sources take turns, so a leaf only becomes the current one when it has to split.
fn NearSortedMap.put_in_other(edit self, at: Size, take key: K, take value: V) -> V? {
  spec was = old self
  spec entry = Entry { key: old key, value: old value }
  spec is_ready = was.is_settled()
    and was.is_following()
    and at < was.others.list.size
    and was.others.get(old key) == was.others.list[at]

  claim if is_ready {
    identical(result, was.value_of(key)) and @is_settled() and @has_stored(was, key, value)
  }

  claim if is_ready { @has_counted(was, key) }
  claim if is_ready { @is_following() and @has_followed(was, entry) }

  @tell_batch()
  place = @others.list[at].place
  proof if is_ready {
    @others.holds_at(at)
    @tree.is_only_leaf(place)
    @tree.is_only_leaf(@tree.current)
    prove place != @tree.current
  }

  (slot, size) = match @store(place, @others.list[at].trend.landings.newest, key, value) {
    :replaced(old_value) => return old_value
    :inserted(slot, size) => (slot, size)
  }

  @others.hit(at, slot, @gauge.now())
  proof if is_ready {
    prove @has_counted(was, entry.key)
    @hits(was, place, entry)
  }

  if size > @options.capacity {
    spec hit = self
    @turn_to_other(at)
    proof if is_ready { @turns_to_hit(was, hit, entry) }
    spec turned = self
    @split_current()
    proof if is_ready { @splits_hit(was, turned, entry) }
  }

  none
}

fn NearSortedMap.put_missed(edit self, take key: K, take value: V) -> V? {
  spec was = old self
  spec entry = Entry { key: old key, value: old value }
  spec is_ready = was.is_settled() and was.is_following() and not was.is_remembered(old key)

  claim if is_ready {
    identical(result, was.value_of(key)) and @is_settled() and @has_stored(was, key, value)
  }

  claim if is_ready { @has_counted(was, key) }
  claim if is_ready and @options.trends == 1 { @has_predicted(was, entry) }
  claim if is_ready { @is_following() and @has_followed(was, entry) }

  @tell_batch()
  place = @tree.find(key)
  is_near_last_miss = @is_near_last_miss(place)
  proof if is_ready {
    @tree.is_only_leaf(place)
    @tree.is_only_leaf(@tree.current)
    prove place != @tree.current
    prove @is_settled() and @is_following() and @untold_entries().size == 0
    prove is_near_last_miss
      == (was.streak() > 0
        and was.tally().latest is some(latest)
        and was.span_for(key).is_near(was.span_for(latest)))
  }

  (slot, size) = match @store(place, none, key, value) {
    :replaced(old_value) => return old_value
    :inserted(slot, size) => (slot, size)
  }

  proof if is_ready {
    prove @has_stored(was, entry.key, entry.value) and @has_counted(was, entry.key)
    prove @tree.has_entries(was.tree, place, @tree.leaf_at(place).entries)
    @misses_leaf(was, place, entry)
  }

  spec missed = self
  @record_miss(place, slot, size, is_near_last_miss)
  proof if is_ready {
    if @options.trends == 1 {
      @counts_miss(was, missed, entry, is_near_last_miss)
    } else {
      @weighs_miss(was, missed, entry)
    }
  }

  none
}

// Sets a key's value in the leaf that covers it, and counts the key if it's new. That may leave the
// leaf overfull. Only a remembered leaf has a slot where it expects the key.
inline fn NearSortedMap.store(
  edit self,
  place: Place,
  expected_slot: Int?,
  take key: K,
  take value: V,
) -> Stored<V> {
  spec was = old self
  spec entry = Entry { key: old key, value: old value }
  spec landed = was.tree.leaf_at(place)
  spec grown = landed.with_entry(landed.rank(old key), entry)
  spec is_ready = was.is_settled()
    and was.is_following()
    and was.tree.has(place)
    and landed.span.covers(old key)
    and if place == was.tree.current {
      was.batch.limit == 0
    } else {
      was.untold_entries().size == 0
    }

  claim identical(self, NearSortedMap { ..was, tree: @tree, size: @size, gauge: @gauge })
  claim if is_ready { @has_stored(was, key, value) and @has_counted(was, key) }
  claim if is_ready { @untold_entries().size == 0 and @trail() == was.trail() }
  claim if is_ready and result is :replaced(old_value) {
    identical(was.value_of(key), some(old_value))
      and @is_settled()
      and @is_following()
      and @has_trails_of(was)
      and @current_span() == was.current_span()
  }

  claim if is_ready and result is :inserted(slot, size) {
    was.value_of(key) is none
      and was.tree.place_for(key) == place
      and slot == landed.rank(key)
      and size == grown.entries.size
      and @tree.has_entries(was.tree, place, grown.entries)
      and identical(@tree.leaf_at(place), grown)
      and if size <= @options.capacity { @is_settled() } else { @is_overfull_at(place) }
  }

  proof if is_ready { @tree.is_only_leaf(place) }
  edit found = @tree.open(place)
  spec opened = @tree
  proof if is_ready {
    opened.opens(was.tree, place)
    prove identical(found.entries, landed.entries) and landed.is_sound()
  }

  // A leaf that isn't remembered is unlikely to be in the cache, or to have any spare room.
  slot = if expected_slot is some(guess) {
    found.slot_near(key, guess)
  } else {
    leaf.prefetch_all(found.entries)
    found.slot_for(key)
  }

  if found.holds_at(slot, key) {
    old_value = found.replace_value(slot, value)
    proof if is_ready {
      @tree.edits_leaf(was.tree, opened, place)
      prove @untold_entries().size == 0
      @replaces(was, place, slot, entry)
    }

    return :replaced(old_value)
  }

  size = found.size() + 1
  @gauge.record(key)
  @size += 1
  if expected_slot is none { found.make_room(max(@options.capacity, size)) }
  found.insert(slot, Entry { key, value })
  proof if is_ready {
    @tree.edits_leaf(was.tree, opened, place)
    @inserts(was, place, slot, entry)
    prove @untold_entries().size == 0
  }

  :inserted(slot, size)
}
