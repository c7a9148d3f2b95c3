// The keys that a leaf or a twig covers.

// A span has the keys that are greater than its floor and at most its ceiling, where none means
// that there's no limit. Each span's ceiling is the next one's floor.
pub data Span<K: Ordered> { floor: K? = none, ceiling: K? = none }

pub inline fn Span.covers(self, key: K) -> Bool {
  not (@floor is some(low) and key <= low) and not (@ceiling is some(high) and high < key)
}

// A point is a key, or none for one that's beyond every key. Each span reaches its own ceiling.
pub spec fn Span.reaches(self, point: K?) -> Bool {
  if point is some(key) { @covers(key) } else { @ceiling is none }
}

// Whether a key can part this span in two, as the ceiling of the lower part.
pub spec fn Span.parts_at(self, key: K) -> Bool { @covers(key) and @ceiling != key }

pub spec fn Span.is_proper(self) -> Bool { @reaches(@ceiling) }

pub fn Span.is_before(self, later: Span<K>) -> Bool {
  @ceiling is some(high) and later.floor is some(low) and high <= low
}

// It has every key that another span has.
pub spec fn Span.contains(self, inner: Span<K>) -> Bool {
  (@floor is none or (@floor is some(low) and inner.floor is some(other) and low <= other))
    and (@ceiling is none
      or (@ceiling is some(high) and inner.ceiling is some(other) and other <= high))
}

pub spec fn Span.meets(self, next: Span<K>) -> Bool {
  @ceiling is not none and @ceiling == next.floor
}

// The two are the same span, or are next to each other.
pub spec fn Span.is_near(self, other: Span<K>) -> Bool {
  self == other or @meets(other) or other.meets(self)
}

pub spec fn Span.joins(self, lower: Span<K>, upper: Span<K>) -> Bool {
  lower.meets(upper) and @floor == lower.floor and @ceiling == upper.ceiling
}
