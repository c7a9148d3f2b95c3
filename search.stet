// Finds a place in a sorted list.

// Returns how many items at the start of a list pass a test, given that no later ones do. It makes
// three tests at a time, which the processor overlaps, so it takes half the steps of a binary
// search.
pub inline fn count_leading<T>(items: [T], passes: fn(T) -> Bool) -> Size {
  claim result <= items.size
  claim if is_in_order(items, passes) {
    every i, item in items { (i < result) == passes(item) }
  }

  if items.size < window { return items.partition_point(passes) }

  // The answer is from low to low + size.
  var low: Size = 0, size = items.size
  while size > window {
    invariant low + size <= items.size  // This keeps every test within the list.
    invariant if is_in_order(items, passes) {
      (low == 0 or passes(items[low - 1]))
        and (low + size == items.size or not passes(items[low + size]))
    }

    quarter = size >> 2
    low = skip_quarters(items, low, quarter, passes)
    size -= 3 * quarter
  }

  // Ending with a fixed number of steps makes the branches the same for nearly every leaf.
  low = min(low, items.size - window)
  skip_quarters(items, skip_quarters(items, low, 4, passes), 1, passes)
}

const window = 15

spec fn is_in_order<T>(items: [T], passes: fn(T) -> Bool) -> Bool {
  every i in 0..items.size {
    every j in 0..i { passes(items[j]) or not passes(items[i]) }
  }
}

// Skips up to three groups of items, as long as the last item of each passes.
inline fn skip_quarters<T>(items: [T], low: Size, quarter: Size, passes: fn(T) -> Bool) -> Size {
  require quarter >= 1 and low + 3 * quarter <= items.size

  (a, b, c) = (low + quarter, low + 2 * quarter, low + 3 * quarter)
  (x, y, z) = (passes(items[a - 1]), passes(items[b - 1]), passes(items[c - 1]))
  var next = if x { a } else { low }
  next = if y { b } else { next }
  if z { c } else { next }
}
