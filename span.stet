// The keys that a leaf or a twig covers.

// A span has the keys that are greater than its floor and at most its ceiling, where none means
// that there's no limit. Each span's ceiling is the next one's floor.
pub data Span<K: Ordered> { floor: K? = none, ceiling: K? = none }

pub inline fn Span.covers(self, key: K) -> Bool {
  not (@floor is some(low) and key <= low) and not (@ceiling is some(high) and high < key)
}
