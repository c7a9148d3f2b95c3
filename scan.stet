// Reads a range of a tree's entries in order, by following its chain of leaves.
part proofs/scan

import ./leaf { Entry }
import ./model { value_in }
import ./span { Span }
import ./tree { Place, Tree }

// An iterator over a range of a map's entries. It borrows the map, so the map can't change while
// it's in use. Each call that narrows it keeps the limits that it already has.
pub type Scan<K: Key + Ordered + Copy + Owned, V: Owned> {
  tree: read Tree<K, V>,
  start: Position,
  end: Position,  // Just past the last entry that's left.
  is_descending: Bool = false,

  // A leaf's worth of entries is taken off the range at a time. Those that haven't been read yet
  // are at the indexes from `at` up to `stop`, by steps of 1 or -1.
  slice: [Entry<K, V>] = [],
  at: Int = 0,
  stop: Int = 0,
  step: Int = 0,  // This is 0 until the first slice is taken.
}

// Reading a leaf takes less time than fetching one, so a scan asks for this many in advance.
const lookahead = 4

// The place of an entry, or the end of the last leaf. The end of any other leaf is written as the
// start of the next, so that positions can be compared with `==`.
data Position { leaf: Place, slot: Size }

pub fn whole<K: Key + Ordered + Copy + Owned, V: Owned>(tree: Tree<K, V>) -> Scan<K, V> {
  claim if tree.is_dense() {
    result.is_valid()
      and not result.descends()
      and every key: K { identical(result.value_of(key), tree.value_of(key)) }
  }

  proof if tree.is_dense() { reads_leaf(tree, tree.first()) }

  Scan {
    tree,
    start: Position { leaf: tree.first(), slot: 0 },
    end: Position { leaf: tree.last(), slot: tree.size_of(tree.last()) },
  }
}

pub Scan<K, V> is Iterator {
  inline fn next(edit self) -> read Entry<K, V>? {
    spec was = old self

    claim if was.is_valid() { was.starts_with(result) and @is_rest_of(was, result) }

    if @at == @stop {
      self = @with_next_slice()
      if @at == @stop { return none }
    }

    proof if was.is_valid() {
      passes_entry(
        @tree,
        if @is_descending { Cut { ..@high(), slot: @high().slot - 1 } } else { @low() },
      )
      reads_leaf(@tree, if @is_descending { @end.leaf } else { @start.leaf })
    }

    current = @at
    @at += @step
    @slice[current]
  }
}

// Narrows the scan to the keys that are at least this one.
pub fn Scan.at_least(self, key: K) -> Scan<K, V> {
  from self

  claim if @is_valid() {
    result.is_like(self) and every other: K {
      identical(result.value_of(other), if key <= other { @value_of(other) } else { none })
    }
  }

  @unread().starting_at(@just_before(key))
}

// Narrows the scan to the keys that are greater than this one.
pub fn Scan.greater_than(self, key: K) -> Scan<K, V> {
  from self

  claim if @is_valid() {
    result.is_like(self) and every other: K {
      identical(result.value_of(other), if key < other { @value_of(other) } else { none })
    }
  }

  @unread().starting_at(@just_after(key))
}

// Narrows the scan to the keys that are less than this one.
pub fn Scan.less_than(self, key: K) -> Scan<K, V> {
  from self

  claim if @is_valid() {
    result.is_like(self) and every other: K {
      identical(result.value_of(other), if other < key { @value_of(other) } else { none })
    }
  }

  @unread().ending_at(@just_before(key))
}

// Narrows the scan to the keys that are at most this one.
pub fn Scan.at_most(self, key: K) -> Scan<K, V> {
  from self

  claim if @is_valid() {
    result.is_like(self) and every other: K {
      identical(result.value_of(other), if other <= key { @value_of(other) } else { none })
    }
  }

  @unread().ending_at(@just_after(key))
}

// Returns a scan of the same entries, from the greatest key to the least.
pub fn Scan.descending(self) -> Scan<K, V> {
  claim if @is_valid() {
    result.is_valid() and result.descends() and result.has_entries_of(self)
  }

  Scan { ..@unread(), is_descending: true }
}

fn Scan.starting_at(self, at: Position) -> Scan<K, V> {
  claim if @is_plain() and is_usual(@tree, at.cut()) {
    result.is_like(self) and every key: K {
      identical(
        result.value_of(key),
        if is_from(@tree, at.cut(), key) { @value_of(key) } else { none },
      )
    }
  }

  Scan { ..self, start: @clamped(at) }
}

fn Scan.ending_at(self, at: Position) -> Scan<K, V> {
  claim if @is_plain() and is_usual(@tree, at.cut()) {
    result.is_like(self) and every key: K {
      identical(
        result.value_of(key),
        if is_from(@tree, at.cut(), key) { none } else { @value_of(key) },
      )
    }
  }

  Scan { ..self, end: @clamped(at) }
}

// Returns the same scan, with the rest of its slice given back to its range.
fn Scan.unread(self) -> Scan<K, V> {
  claim identical(result.tree, @tree)
  claim if @is_valid() {
    result.is_plain() and result.is_like(self) and result.has_entries_of(self)
  }

  proof if @is_valid() {
    orders_cuts(@tree, @low(), @start.cut())
    orders_cuts(@tree, @end.cut(), @high())
  }

  left = (@stop - @at).abs()
  Scan {
    tree: @tree,
    start: @position(@start.leaf, if @is_descending { @start.slot } else { @start.slot - left }),
    end: @position(@end.leaf, if @is_descending { @end.slot + left } else { @end.slot }),
    is_descending: @is_descending,
  }
}

// Returns the same scan with a new slice, which is empty if nothing is left.
fn Scan.with_next_slice(self) -> Scan<K, V> {
  claim if @is_valid() {
    result.is_like(self)
      and result.has_entries_of(self)
      and (result.at != result.stop or every key: K { @value_of(key) is none })
  }

  next = @unread()
  if next.start == next.end { next } else { next.with_slice(is_first: @step == 0) }
}

// Takes a slice off the range of a scan that has none, and has something left.
inline fn Scan.with_slice(self, is_first: Bool) -> Scan<K, V> {
  spec is_ready = @is_plain() and @start != @end

  claim if is_ready {
    result.is_like(self) and result.has_entries_of(self) and result.at != result.stop
  }

  next_entry = if @is_descending { @before(@end) } else { @start }
  leaf = next_entry.leaf
  proof if is_ready {
    orders_cuts(@tree, @start.cut(), @end.cut())
    reads_leaf(@tree, @start.leaf)
    reads_leaf(@tree, @end.leaf)
    @tree.leaves_are_apart(@start.leaf, leaf)
    prove next_entry.slot < @tree.leaf_at(leaf).entries.size
    prove leaf == @start.leaf and @start.slot <= next_entry.slot
      or @tree.leaf_at(@start.leaf).span.is_before(@tree.leaf_at(leaf).span)
  }

  part = @tree.part_at(leaf, next_entry.slot)
  slice = part.entries
  low = if leaf == @start.leaf { max(@start.slot - part.start, 0) } else { 0 }
  high = if leaf == @end.leaf { min(@end.slot - part.start, slice.size) } else { slice.size }
  @prefetch_beyond(leaf, is_first)
  prove if is_ready {
    0 <= low < high <= slice.size
      and next_entry.slot == part.start + if @is_descending { high - 1 } else { low }
  }

  // Until `unread` mends it, the start may be left at the end of a leaf.
  var next = self
  if @is_descending {
    next.end = Position { leaf, slot: part.start + low }
  } else {
    next.start = Position { leaf, slot: part.start + high }
  }

  proof if is_ready { orders_cuts(@tree, next.start.cut(), next.end.cut()) }
  (from, to) = if part.is_reversed { (slice.size - high, slice.size - low) } else { (low, high) }
  if part.is_reversed == @is_descending {
    Scan { ..next, slice, at: from, stop: to, step: 1 }
  } else {
    Scan { ..next, slice, at: to - 1, stop: from - 1, step: -1 }
  }
}

// After the first slice, the nearer leaves have been asked for already.
fn Scan.prefetch_beyond(self, leaf: Place, is_first: Bool) {
  var ahead = leaf
  for distance in 1..=lookahead {
    if ahead == (if @is_descending { @start.leaf } else { @end.leaf }) { return }
    ahead = (if @is_descending { @tree.previous(ahead) } else { @tree.next(ahead) }) else return
    if is_first or distance == lookahead { @tree.prefetch(ahead) }
  }
}

fn Scan.entry_at(self, at: Position) -> read Entry<K, V>? { @tree.entry(at.leaf, at.slot) }

fn Scan.position(self, leaf: Place, slot: Size) -> Position {
  spec cut = Cut { leaf, slot }

  claim if @tree.is_dense() and is_inside(@tree, cut) {
    is_usual(@tree, result.cut()) and is_same_cut(@tree, result.cut(), cut)
  }

  if slot == @tree.size_of(leaf) and @tree.next(leaf) is some(next) {
    proof if @tree.is_dense() and is_inside(@tree, cut) { crosses_leaves(@tree, leaf, next) }
    Position { leaf: next, slot: 0 }
  } else {
    Position { leaf, slot }
  }
}

fn Scan.before(self, at: Position) -> Position {
  spec is_ready = @tree.is_dense() and is_inside(@tree, at.cut())

  claim if is_ready and at.slot > 0 { result.leaf == at.leaf and result.slot == at.slot - 1 }
  claim if is_ready and at.slot == 0 {
    @tree.are_neighbors(result.leaf, at.leaf)
      and result.slot == @tree.leaf_at(result.leaf).entries.size - 1
      and is_same_cut(@tree, Cut { leaf: result.leaf, slot: result.slot + 1 }, at.cut())
  }

  if at.slot > 0 { return Position { ..at, slot: at.slot - 1 } }
  leaf = @tree.previous(at.leaf) else panic("a scan stops at its start")
  proof if is_ready { crosses_leaves(@tree, leaf, at.leaf) }
  Position { leaf, slot: @tree.size_of(leaf) - 1 }
}

fn Scan.just_before(self, key: K) -> Position {
  claim if @tree.is_dense() {
    is_usual(@tree, result.cut()) and every other: K {
      is_from(@tree, result.cut(), other) == (@tree.value_of(other) is not none and key <= other)
    }
  }

  place = @tree.find(key)
  proof if @tree.is_dense() { reads_leaf(@tree, place) }
  @position(place, @tree.slot_for(place, key))
}

fn Scan.just_after(self, key: K) -> Position {
  claim if @tree.is_dense() {
    is_usual(@tree, result.cut()) and every other: K {
      is_from(@tree, result.cut(), other) == (@tree.value_of(other) is not none and key < other)
    }
  }

  place = @tree.find(key)
  proof if @tree.is_dense() { reads_leaf(@tree, place) }
  slot = @tree.slot_for(place, key)
  @position(
    place,
    if @tree.entry(place, slot) is some(entry) and entry.key == key { slot + 1 } else { slot },
  )
}

fn Scan.clamped(self, at: Position) -> Position {
  claim if @is_plain() and is_usual(@tree, at.cut()) {
    is_usual(@tree, result.cut()) and every key: K {
      is_from(@tree, result.cut(), key)
        == (is_from(@tree, @end.cut(), key)
          or (is_from(@tree, @start.cut(), key) and is_from(@tree, at.cut(), key)))
    }
  }

  if @is_before(at, @start) { @start } else if @is_before(@end, at) { @end } else { at }
}

fn Scan.is_before(self, a: Position, b: Position) -> Bool {
  claim if @tree.is_dense() and is_usual(@tree, a.cut()) and is_usual(@tree, b.cut()) {
    if result { is_up_to(@tree, a.cut(), b.cut()) } else { is_up_to(@tree, b.cut(), a.cut()) }
  }

  earlier = @entry_at(a) else return false
  later = @entry_at(b) else return true
  earlier.key < later.key
}

// The claims are written in these terms, which are never compiled.

// The scan is in working order. That of a valid map is, and every call keeps it so.
pub spec fn Scan.is_valid(self) -> Bool {
  @tree.is_dense()
    and is_inside(@tree, @start.cut())
    and is_inside(@tree, @end.cut())
    and is_inside(@tree, @low())
    and is_inside(@tree, @high())
    and is_up_to(@tree, @start.cut(), @end.cut())
    and @has_sound_slice()
}

// Returns the value of a key, if that's one that the scan has yet to give.
pub spec fn Scan.value_of(self, key: K) -> V? {
  if is_from(@tree, @low(), key) and not is_from(@tree, @high(), key) {
    @tree.value_of(key)
  } else {
    none
  }
}

pub spec fn Scan.descends(self) -> Bool { @is_descending }

// It's valid, and goes the same way as another scan.
pub spec fn Scan.is_like(self, other: Scan<K, V>) -> Bool {
  @is_valid() and @descends() == other.descends()
}

pub spec fn Scan.has_entries_of(self, other: Scan<K, V>) -> Bool {
  every key: K { identical(@value_of(key), other.value_of(key)) }
}

// This entry is the first of those that are left, in the scan's direction, or none are left.
pub spec fn Scan.starts_with(self, entry: Entry<K, V>?) -> Bool {
  (entry is none or (entry is some(it) and identical(@value_of(it.key), some(it.value))))
    and every key: K {
      @value_of(key) is none
        or (entry is some(it) and if @descends() { key <= it.key } else { it.key <= key })
    }
}

// It has all that another scan has left, but for this entry.
pub spec fn Scan.is_rest_of(self, was: Scan<K, V>, entry: Entry<K, V>?) -> Bool {
  @is_like(was) and every key: K {
    identical(@value_of(key), if entry?.key == key { none } else { was.value_of(key) })
  }
}
