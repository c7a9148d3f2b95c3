// Measures how disordered a sequence of keys is, in constant memory.

// How far from sorted the order was in which a map's keys arrived. A stray among increasing keys
// makes one descent, however far out of place it is.
pub data Disorder {
  arrivals: Size = 0,  // The keys that were new when they were put, even if they've been removed.
  descents: Size = 0,  // Those that were less than the one that arrived just before.
}

// Returns the share of neighboring arrivals that were out of order. It's 0 for sorted keys, about
// 0.5 for shuffled ones and 1 for reversed ones. With fewer than two keys, it's 0.
pub fn Disorder.ratio(self) -> F64 {
  if @arrivals < 2 { 0.0 } else { F64(@descents) / F64(@arrivals - 1) }
}

pub type Gauge<K: Ordered + Copy + Owned> {
  pub readonly latest: K? = none,
  arrivals: Size = 0,
  descents: Int = 0,
}

pub fn Gauge.new() -> Gauge<K> { Gauge {} }

// Returns the number of keys so far, which is how a map tells the time.
pub inline fn Gauge.now(self) -> Size { @arrivals }

pub inline fn Gauge.record(edit self, key: K) { @record_rising(key, key, 1) }

// Records several keys that arrived in increasing order, given the first and the last.
pub inline fn Gauge.record_rising(edit self, first: K, last: K, count: Size) {
  @arrivals += count
  @descents += Int(@is_descent(first))
  @latest = last
}

// Returns what the disorder would be after `record_rising`.
pub inline fn Gauge.disorder_after_rising(self, first: K, count: Size) -> Disorder {
  Disorder { arrivals: @arrivals + count, descents: @descents + Int(@is_descent(first)) }
}

pub fn Gauge.disorder(self) -> Disorder { Disorder { arrivals: @arrivals, descents: @descents } }

inline fn Gauge.is_descent(self, key: K) -> Bool { @latest is some(latest) and key < latest }

// What the claims see of a gauge. Its counts have no limit.
pub spec data Tally<K: Ordered> { latest: K? = none, arrivals: Int = 0, descents: Int = 0 }

pub spec fn Gauge.tally(self) -> Tally<K> {
  Tally { latest: @latest, arrivals: @arrivals, descents: @descents }
}

// Returns the tally after one more new key.
pub spec fn Tally.after(self, key: K) -> Tally<K> {
  is_descent = @latest is some(latest) and key < latest
  Tally { latest: key, arrivals: @arrivals + 1, descents: @descents + Int(is_descent) }
}
