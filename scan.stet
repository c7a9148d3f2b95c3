// Reads a range of a tree's entries in order, by following its chain of leaves.
import ./leaf { Entry }
import ./tree { Place, Tree }

// An iterator over a range of a map's entries. It borrows the map, so the map can't change while
// it's in use. Each call that narrows it keeps the limits that it already has.
pub type Scan<K: Key + Ordered + Copy + Owned, V: Owned> {
  tree: read Tree<K, V>,
  start: Position,
  end: Position,  // Just past the last entry that's left.
  is_descending: Bool = false,

  // A leaf's worth of entries is taken off the range at a time. Those that haven't been read yet
  // are at the indexes from `at` up to `stop`, by steps of 1 or -1.
  run: [Entry<K, V>] = [],
  at: Int = 0,
  stop: Int = 0,
  step: Int = 0,  // This is 0 until the first run is taken.
}

// Reading a leaf takes less time than fetching one, so a scan asks for this many in advance.
const lookahead = 4

// The place of an entry, or the end of the last leaf. The end of any other leaf is written as the
// start of the next, so that positions can be compared with `==`.
data Position { leaf: Place, slot: Size }

pub fn whole<K: Key + Ordered + Copy + Owned, V: Owned>(tree: Tree<K, V>) -> Scan<K, V> {
  Scan {
    tree,
    start: Position { leaf: tree.first(), slot: 0 },
    end: Position { leaf: tree.last(), slot: tree.size_of(tree.last()) },
  }
}

pub Scan<K, V> is Iterator {
  inline fn next(edit self) -> read Entry<K, V>? {
    if @at == @stop {
      self = @with_next_run()
      if @at == @stop { return none }
    }

    current = @at
    @at += @step
    @run[current]
  }
}

// Narrows the scan to the keys that are at least this one.
pub fn Scan.at_least(self, key: K) -> Scan<K, V> {
  from self

  @unread().starting_at(@just_before(key))
}

// Narrows the scan to the keys that are greater than this one.
pub fn Scan.greater_than(self, key: K) -> Scan<K, V> {
  from self

  @unread().starting_at(@just_after(key))
}

// Narrows the scan to the keys that are less than this one.
pub fn Scan.less_than(self, key: K) -> Scan<K, V> {
  from self

  @unread().ending_at(@just_before(key))
}

// Narrows the scan to the keys that are at most this one.
pub fn Scan.at_most(self, key: K) -> Scan<K, V> {
  from self

  @unread().ending_at(@just_after(key))
}

// Returns a scan of the same entries, from the greatest key to the least.
pub fn Scan.descending(self) -> Scan<K, V> { Scan { ..@unread(), is_descending: true } }

fn Scan.starting_at(self, at: Position) -> Scan<K, V> { Scan { ..self, start: @clamped(at) } }

fn Scan.ending_at(self, at: Position) -> Scan<K, V> { Scan { ..self, end: @clamped(at) } }

// Returns the same scan, with the rest of its run given back to its range.
fn Scan.unread(self) -> Scan<K, V> {
  left = (@stop - @at).abs()
  Scan {
    tree: @tree,
    start: @position(@start.leaf, if @is_descending { @start.slot } else { @start.slot - left }),
    end: @position(@end.leaf, if @is_descending { @end.slot + left } else { @end.slot }),
    is_descending: @is_descending,
  }
}

// Returns the same scan with a new run, which is empty if nothing is left.
fn Scan.with_next_run(self) -> Scan<K, V> {
  var next = @unread()
  (start, end) = (next.start, next.end)
  if start == end { return next }

  next_entry = if @is_descending { @before(end) } else { start }
  leaf = next_entry.leaf
  part = @tree.part_at(leaf, next_entry.slot)
  run = part.entries
  low = if leaf == start.leaf { max(start.slot - part.start, 0) } else { 0 }
  high = if leaf == end.leaf { min(end.slot - part.start, run.size) } else { run.size }
  next.prefetch_beyond(leaf, is_first: @step == 0)

  // Until `unread` mends it, the start may be left at the end of a leaf.
  if @is_descending {
    next.end = Position { leaf, slot: part.start + low }
  } else {
    next.start = Position { leaf, slot: part.start + high }
  }

  (from, to) = if part.is_reversed { (run.size - high, run.size - low) } else { (low, high) }
  if part.is_reversed == @is_descending {
    Scan { ..next, run, at: from, stop: to, step: 1 }
  } else {
    Scan { ..next, run, at: to - 1, stop: from - 1, step: -1 }
  }
}

// After the first run, the nearer leaves have been asked for already.
fn Scan.prefetch_beyond(self, leaf: Place, is_first: Bool) {
  var ahead = leaf
  for distance in 1..=lookahead {
    if ahead == (if @is_descending { @start.leaf } else { @end.leaf }) { return }
    ahead = (if @is_descending { @tree.previous(ahead) } else { @tree.next(ahead) }) else return
    if is_first or distance == lookahead { @tree.prefetch(ahead) }
  }
}

fn Scan.entry_at(self, at: Position) -> read Entry<K, V>? { @tree.entry(at.leaf, at.slot) }

fn Scan.position(self, leaf: Place, slot: Size) -> Position {
  if slot == @tree.size_of(leaf) and @tree.next(leaf) is some(next) {
    Position { leaf: next, slot: 0 }
  } else {
    Position { leaf, slot }
  }
}

fn Scan.before(self, at: Position) -> Position {
  if at.slot > 0 { return Position { ..at, slot: at.slot - 1 } }
  leaf = @tree.previous(at.leaf) else panic("a scan stops at its start")
  Position { leaf, slot: @tree.size_of(leaf) - 1 }
}

fn Scan.just_before(self, key: K) -> Position {
  place = @tree.find(key)
  @position(place, @tree.slot_for(place, key))
}

fn Scan.just_after(self, key: K) -> Position {
  place = @tree.find(key)
  slot = @tree.slot_for(place, key)
  @position(
    place,
    if @tree.entry(place, slot) is some(entry) and entry.key == key { slot + 1 } else { slot },
  )
}

fn Scan.clamped(self, at: Position) -> Position {
  if @is_before(at, @start) { @start } else if @is_before(@end, at) { @end } else { at }
}

fn Scan.is_before(self, a: Position, b: Position) -> Bool {
  earlier = @entry_at(a) else return false
  later = @entry_at(b) else return true
  earlier.key < later.key
}
