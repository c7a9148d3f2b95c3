// Merges a leaf that has lost entries with a neighbor.
part of nearsorted

fn NearSortedMap.merge_if_sparse(edit self, place: Place) {
  spec was = old self
  spec leaf = was.tree.leaf_at(place)
  spec is_ready = was.tree.has(place)
    and was.is_settled_outside(leaf.span)
    and was.has_sound_bookmarks()
    and leaf.entries.size <= was.options.capacity

  claim if is_ready { @is_settled() and @has_values_of(was) }
  claim if is_ready { @has_counts_of(was) }
  claim if is_ready { @has_passed_on_at(was, leaf.span) }
  claim if is_ready { @has_wider_leaves(was) }
  claim if is_ready { @has_sound_bookmarks() and @has_kept_hits(was) }

  proof if is_ready {
    @tree.is_only_leaf(place)
    if @tree.has(@tree.after(place)) { @tree.is_only_leaf(@tree.after(place)) }
    if @tree.has(@tree.before(place)) { @tree.is_only_leaf(@tree.before(place)) }
  }

  if @tree.next(place) is some(next) and @should_merge(place, next) {
    @merge(place, next)
  } else if @tree.previous(place) is some(previous) and @should_merge(previous, place) {
    @merge(previous, place)
  }
}

// Scans rely on there being no empty leaves. Other leaves merge only if the result has plenty of
// room, so that a few more puts don't split it again.
fn NearSortedMap.should_merge(self, lower: Place, upper: Place) -> Bool {
  (a, b) = (@tree.size_of(lower), @tree.size_of(upper))
  a == 0 or b == 0 or a + b <= @options.capacity / 2
}

fn NearSortedMap.merge(edit self, lower: Place, upper: Place) {
  spec was = old self
  spec joined = was.tree.leaf_at(lower).joined(was.tree.leaf_at(upper))
  spec is_ready = was.tree.are_neighbors(lower, upper)
    and upper == was.tree.after(lower)
    and was.is_settled_outside(joined.span)
    and joined.is_tidy(was.options.capacity)
    and was.has_sound_bookmarks()
  spec low = was.tree.leaf_at(lower).span
  spec lower_hit = was.last_hit_for(low.ceiling)
  spec upper_hit = was.last_hit_for(joined.span.ceiling)

  claim if is_ready { @is_settled() and @has_values_of(was) }
  claim if is_ready { @has_counts_of(was) }
  claim if is_ready { @has_sound_bookmarks() and @has_kept_hits(was) }
  claim if is_ready { @has_wider_leaves(was) }

  // If both were remembered, the result counts once, with the later of their last hits.
  claim if is_ready {
    @remembered_count() == was.remembered_count() - Int(min(lower_hit, upper_hit) >= 0)
      and every point: K? {
        @last_hit_for(point)
          == if joined.span.reaches(point) {
            max(lower_hit, upper_hit)
          } else {
            was.last_hit_for(point)
          }
      }
  }

  claim if is_ready and was.others.list.size == 0 {
    @current_span()
      == if lower == was.tree.current or upper == was.tree.current {
        joined.span
      } else {
        was.current_span()
      }
  }

  @keep_later_of(lower, upper)
  spec kept = self
  proof if is_ready {
    was.tree.is_only_leaf(lower)
    was.tree.is_only_leaf(upper)
    prove min(@last_hit_for(low.ceiling), @last_hit_for(joined.span.ceiling)) < 0
    prove max(@last_hit_for(low.ceiling), @last_hit_for(joined.span.ceiling))
      == max(lower_hit, upper_hit)
    prove every point: K? {
      joined.span.reaches(point) or @last_hit_for(point) == was.last_hit_for(point)
    }
  }

  @end_batch_in(lower)
  @end_batch_in(upper)
  gained = @tree.size_of(lower)
  if edit @trend_of(upper) is some(trend) { trend.landings.gain(gained) }
  spec stale = self
  proof if is_ready {
    @others.keeps_leaves(kept.others)
    prove @has_counts_of(kept) and @trail().last_hit == kept.trail().last_hit
    prove @has_sound_bookmarks() and @has_hits_of(kept)
    prove not (@is_remembered(low.ceiling) and @is_remembered(joined.span.ceiling))
  }

  @tree.merge_into_next(lower)
  @others.refresh(@tree)
  proof if is_ready {
    @merges_entries(stale, lower, upper)
    @merges_trails(stale, lower, upper)
    prove every point: K? {
      @last_hit_for(point)
        == if joined.span.reaches(point) {
          max(lower_hit, upper_hit)
        } else {
          was.last_hit_for(point)
        }
    }

    @widens(was, lower, upper)
  }
}

// If both of two leaves are remembered, forgets the one whose last hit was earlier.
fn NearSortedMap.keep_later_of(edit self, lower: Place, upper: Place) {
  spec was = old self
  spec low = was.tree.leaf_at(lower).span
  spec high = was.tree.leaf_at(upper).span
  spec are_both = was.is_remembered(low.ceiling) and was.is_remembered(high.ceiling)
  spec dropped = if was.last_hit_for(low.ceiling) < was.last_hit_for(high.ceiling) {
    low
  } else {
    high
  }

  spec is_ready =
    was.is_consistent() and was.has_sound_bookmarks() and was.tree.are_neighbors(lower, upper)

  claim if is_ready {
    @is_consistent()
      and @has_sound_bookmarks()
      and @has_values_of(was)
      and @tree.has_places_of(was.tree)
  }

  claim if is_ready { @has_counts_of(was) }
  claim if is_ready {
    @others.list.size == was.others.list.size - Int(are_both) and every point: K? {
      @last_hit_for(point)
        == if are_both and dropped.reaches(point) { -1 } else { was.last_hit_for(point) }
    }
  }

  claim if was.others.list.size == 0 { identical(self, was) }

  proof if is_ready {
    @tree.is_only_leaf(lower)
    @tree.is_only_leaf(upper)
    @tree.is_only_leaf(@tree.current)
    @others.finds_place(@tree, lower)
    @others.finds_place(@tree, upper)
  }

  if @remembered_count() == 1 { return }
  @tell_batch()
  lower_hit = @trend_of(lower)?.last_hit else return
  upper_hit = @trend_of(upper)?.last_hit else return
  (earlier, later) = if lower_hit < upper_hit { (lower, upper) } else { (upper, lower) }
  @forget(earlier, heir: later)
}
