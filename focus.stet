// The words that the claims use for a remembered leaf. None of this is compiled.
import ./leaf { Entry }
import ./model { View, fits }

// What the claims see of a `Landings`. Its slots have no limit.
pub spec data Marks { newest: Int, second: Int, passed: Int }

pub spec fn Marks.at(slot: Int) -> Marks { Marks { newest: slot, second: slot, passed: slot } }

// Returns the marks once a key has been inserted at a slot.
pub spec fn Marks.after(self, slot: Int) -> Marks {
  (passed, second, newest) =
    (@passed + Int(@passed > slot), @newest + Int(@newest > slot), slot + 1)
  Marks { newest, second, passed: max(min(second, newest), min(passed, max(second, newest))) }
}

// Returns the marks once several keys have been inserted in order, starting at a slot.
pub spec fn Marks.after_batch(self, start: Int, count: Int) -> Marks {
  if count <= 0 { return self }
  if count == 1 { return @after(start) }
  if count == 2 { return @after(start).after(start + 1) }
  Marks { ..Marks.at(start + count - 1), newest: start + count }
}

// What the claims see of a `Trend`.
pub spec data Trail { marks: Marks, last_hit: Int }

// A remembered leaf, and where keys have been landing in it.
pub spec data Focus<K: Ordered, V> { leaf: View<K, V>, marks: Marks }

// It's what stays remembered of a leaf that has just been given a key. If that was one too many,
// it has lost either some entries that the trend had passed, or some that were well ahead of it.
pub spec fn Focus.is_left_of(self, grown: Focus<K, V>, capacity: Int) -> Bool {
  if grown.leaf.entries.size <= capacity {
    identical(self, grown)
  } else {
    @is_upper_part_of(grown) or @is_lower_part_of(grown)
  }
}

// It has the places just after the last two keys, unless the earlier key had already left the leaf.
// It has the last key itself, unless that was the first entry.
spec fn Focus.is_upper_part_of(self, whole: Focus<K, V>) -> Bool {
  Marks { newest, second, passed } = whole.marks
  count = whole.leaf.entries.size - @leaf.entries.size
  1 <= count <= passed
    and count < whole.leaf.entries.size
    and (second <= 0 or count <= second)
    and (count == 1 or count < newest)
    and identical(@leaf, whole.leaf.upper(count))
    and @marks == Marks {
      newest: max(newest - count, 0),
      second: max(second - count, 0),
      passed: passed - count,
    }
}

spec fn Focus.is_lower_part_of(self, whole: Focus<K, V>) -> Bool {
  Marks { newest, second, passed } = whole.marks
  count = @leaf.entries.size
  3 <= count < whole.leaf.entries.size
    and (passed == 0 or max(newest + 1, second) < count)
    and identical(@leaf, whole.leaf.lower(count))
    and @marks == Marks {
      newest: min(newest, count),
      second: min(second, count),
      passed: min(passed, count),
    }
}

// The trend's last key is this one, and it hasn't been taken to have passed any greater.
pub spec fn Focus.is_at(self, key: K) -> Bool {
  @marks.passed <= @marks.newest
    and @is_behind(key)
    and not (@leaf.span.floor is some(low) and key < low)
    and every i in @marks.newest..@leaf.entries.size { key < @leaf.entries[i].key }
}

// The last key to land was no greater than this one.
pub spec fn Focus.is_behind(self, key: K) -> Bool {
  0 <= @marks.newest <= @leaf.entries.size
    and every i in 0..@marks.newest { @leaf.entries[i].key <= key }
}

// The last key to land was this one, and it's still in the leaf.
pub spec fn Focus.is_just_after(self, key: K) -> Bool {
  @leaf.is_sound()
    and 1 <= @marks.newest <= @leaf.entries.size
    and @leaf.entries[@marks.newest - 1].key == key
}

// Returns the leaf with a new entry, before any split.
pub spec fn Focus.after_hit(self, entry: Entry<K, V>) -> Focus<K, V> {
  slot = @leaf.rank(entry.key)
  Focus { leaf: @leaf.with_entry(slot, entry), marks: @marks.after(slot) }
}

pub spec fn Focus.takes(self, key: K) -> Bool {
  @leaf.is_sound() and @leaf.span.covers(key) and fits(@leaf.entries, @leaf.rank(key), key)
}

// What's left of an overfull leaf has lost either its end, or keys that are no greater than the
// newest.
pub proof fn Focus.is_cut_from(self, grown: Focus<K, V>, capacity: Int) {
  require grown.leaf.is_sound() and @is_left_of(grown, capacity)
  require grown.leaf.entries.size > capacity and 1 <= grown.marks.newest <= grown.leaf.entries.size

  spec newest = grown.leaf.entries[grown.marks.newest - 1].key

  claim every key: K {
    if @leaf.span.covers(key) { grown.leaf.span.covers(key) }
  }

  claim if @leaf.span.ceiling == grown.leaf.span.ceiling {
    @leaf.span.floor is some(low) and (low < newest or (low == newest and grown.marks.newest == 1))
  }
}

pub proof fn Focus.follows_hit(self, was: Focus<K, V>, entry: Entry<K, V>, capacity: Int) {
  require was.takes(entry.key) and @is_left_of(was.after_hit(entry), capacity)

  claim @is_behind(entry.key)
  claim if @leaf.span.covers(entry.key) { @is_just_after(entry.key) }
}

// After two hits in order, the trend is at the second, unless that has left the leaf.
pub proof fn Focus.follows_trend(
  self,
  was: Focus<K, V>,
  previous: K,
  entry: Entry<K, V>,
  capacity: Int,
) {
  require was.is_behind(previous) and previous < entry.key
  require was.takes(entry.key) and @is_left_of(was.after_hit(entry), capacity)

  claim @is_at(entry.key) or (@leaf.span.ceiling is some(high) and high <= entry.key)
}

// A stray in the remembered leaf doesn't cut off any key between the trend and the entry after it.
pub proof fn Focus.survives_stray(
  self,
  was: Focus<K, V>,
  last: K,
  stray: Entry<K, V>,
  next: K,
  capacity: Int,
) {
  require was.is_at(last) or was.is_just_after(last)
  require last < next and was.leaf.span.covers(next)
  require every entry in was.leaf.entries { entry.key <= last or next <= entry.key }
  require was.takes(stray.key) and @is_left_of(was.after_hit(stray), capacity)

  claim @leaf.span.covers(next)
}

// A leaf that has just been moved to still has the key that moved it, or the keys just after that.
pub proof fn Focus.follows_move(self, grown: View<K, V>, slot: Int, capacity: Int) {
  require grown.is_sound() and 0 <= slot < grown.entries.size
  require @is_left_of(Focus { leaf: grown, marks: Marks.at(slot + 1) }, capacity)

  claim @leaf.span.covers(grown.entries[slot].key) or @leaf.span.floor == grown.entries[slot].key
}
