// The quickest way to put, for keys that are arriving in order.
part of nearsorted

// While keys are arriving in order, a put only adds its entry at the current leaf's gap. The
// trend and the gauge are told about all of those at once, before anything else changes.
data Batch {
  start: Size = 0,  // The slot of the first entry that they haven't been told about.
  limit: Size = 0,  // The slot where the leaf would overflow, or 0 if there's no batch.
}

inline fn NearSortedMap.put_in_batch(edit self, take key: K, take value: V) {
  spec was = old self
  spec slot = was.tree.before_gap().size
  spec entry = Entry { key: old key, value: old value }
  spec is_ready = was.is_settled()
    and was.is_following()
    and slot < was.batch.limit
    and was.current_span().covers(old key)
    and fits(was.current_leaf().entries, slot, old key)

  claim if is_ready {
    was.value_of(key) is none and @is_settled() and @has_stored(was, key, value)
  }

  claim if is_ready { @has_counted(was, key) }
  claim if is_ready { @has_predicted(was, entry) }
  claim if is_ready and was.is_packed_below(key) { @is_packed() }
  claim if is_ready { @is_following() and @has_followed(was, entry) }

  @tree.push_at_gap(Entry { key, value })
  @size += 1
  proof if is_ready {
    @inserts(was, @tree.current, slot, entry)
    was.tree.is_only_leaf(@tree.current)
  }
}

// Returns the entries of the batch that the trend and the gauge haven't been told about.
inline fn NearSortedMap.untold(self) -> [Entry<K, V>] {
  if @batch.limit == 0 { [] } else { @tree.before_gap()[@batch.start..] }
}

inline fn NearSortedMap.tell_batch(edit self) {
  spec was = old self

  claim identical(self, NearSortedMap {
    ..was,
    gauge: @gauge,
    trend: @trend,
    batch: Batch { ..was.batch, start: @batch.start },
  })

  claim @has_counts_of(was) and (@batch.limit == 0 or @batch.start == @tree.before_gap().size)
  claim @trail() == was.trail()

  if @batch.limit == 0 { return }
  untold = @tree.before_gap()[@batch.start..]
  if untold.is_empty() { return }
  @gauge.record_rising(untold[0].key, untold[untold.size - 1].key, untold.size)
  @trend.hit_batch(@batch.start, untold.size, @gauge.now())
  @batch.start += untold.size
}

fn NearSortedMap.start_batch(edit self, slot: Size) {
  spec was = old self
  spec is_ready =
    was.is_settled() and was.batch.limit == 0 and slot <= was.current_leaf().entries.size

  claim if is_ready { @is_settled() and @has_values_of(was) }
  claim if is_ready { @has_counts_of(was) }
  claim if is_ready { identical(@focus(), was.focus()) }
  claim if is_ready and was.is_packed() { @is_packed() }
  claim if is_ready { @trail() == was.trail() and @tree.is_restowed(was.tree) }

  @tree.open_gap(slot)
  @batch = Batch { start: slot, limit: slot + @options.capacity - @tree.size_of(@tree.current) }
}

fn NearSortedMap.end_batch(edit self) {
  @tell_batch()
  @batch.limit = 0
}
