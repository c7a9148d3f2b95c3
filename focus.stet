// The words that the claims use for the remembered leaf. None of this is compiled.
import ./model { View }

// What the claims see of a `Landings`. Its slots have no limit.
pub spec data Marks { newest: Int, second: Int, passed: Int }

pub spec fn Marks.at(slot: Int) -> Marks { Marks { newest: slot, second: slot, passed: slot } }

// Returns the marks once a key has been inserted at a slot.
pub spec fn Marks.after(self, slot: Int) -> Marks {
  (passed, second, newest) =
    (@passed + Int(@passed > slot), @newest + Int(@newest > slot), slot + 1)
  Marks { newest, second, passed: max(min(second, newest), min(passed, max(second, newest))) }
}

// Returns the marks once several keys have been inserted in order, starting at a slot.
pub spec fn Marks.after_run(self, start: Int, count: Int) -> Marks {
  if count <= 0 { return self }
  if count == 1 { return @after(start) }
  if count == 2 { return @after(start).after(start + 1) }
  Marks { ..Marks.at(start + count - 1), newest: start + count }
}

// The remembered leaf, and where keys have been landing in it.
pub spec data Focus<K: Ordered, V> { leaf: View<K, V>, marks: Marks }

// It's what stays remembered of a leaf that has just been given a key. If that was one too many,
// it has lost either some entries that the trend had passed, or some that were well ahead of it.
pub spec fn Focus.is_left_of(self, grown: Focus<K, V>, capacity: Int) -> Bool {
  if grown.leaf.entries.size <= capacity {
    identical(self, grown)
  } else {
    @is_upper_part_of(grown) or @is_lower_part_of(grown)
  }
}

spec fn Focus.is_upper_part_of(self, whole: Focus<K, V>) -> Bool {
  Marks { newest, second, passed } = whole.marks
  count = whole.leaf.entries.size - @leaf.entries.size
  1 <= count <= passed
    and count < whole.leaf.entries.size
    and identical(@leaf, whole.leaf.upper(count))
    and @marks == Marks {
      newest: max(newest - count, 0),
      second: max(second - count, 0),
      passed: passed - count,
    }
}

spec fn Focus.is_lower_part_of(self, whole: Focus<K, V>) -> Bool {
  Marks { newest, second, passed } = whole.marks
  count = @leaf.entries.size
  3 <= count < whole.leaf.entries.size
    and (passed == 0 or max(newest + 1, second) < count)
    and identical(@leaf, whole.leaf.lower(count))
    and @marks == Marks {
      newest: min(newest, count),
      second: min(second, count),
      passed: min(passed, count),
    }
}
