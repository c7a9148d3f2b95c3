// Reads a range of a tree's entries in order, by following its chain of leaves.
import ./leaf { Entry }
import ./tree { Place, Tree }

// An iterator over a range of a map's entries. It borrows the map, so the map can't change while
// it's in use. Each call that narrows it keeps the limits that it already has.
pub type Scan<K: Key + Ordered + Copy + Owned, V: Owned> {
  tree: read Tree<K, V>,
  start: Position,
  end: Position,  // Just past the last entry that's left.
  is_descending: Bool = false,
}

// The place of an entry, or the end of the last leaf. The end of any other leaf is written as the
// start of the next, so that positions can be compared with `==`.
data Position { leaf: Place, slot: Size }

pub fn whole<K: Key + Ordered + Copy + Owned, V: Owned>(tree: Tree<K, V>) -> Scan<K, V> {
  Scan {
    tree,
    start: Position { leaf: tree.first(), slot: 0 },
    end: Position { leaf: tree.last(), slot: tree.size_of(tree.last()) },
  }
}

pub Scan<K, V> is Iterator {
  fn next(edit self) -> read Entry<K, V>? {
    if @start == @end { return none }
    if @is_descending {
      @end = @before(@end)
      return @entry_at(@end)
    }

    current = @start
    @start = @position(current.leaf, current.slot + 1)
    @entry_at(current)
  }
}

// Narrows the scan to the keys that are at least this one.
pub fn Scan.at_least(self, key: K) -> Scan<K, V> {
  from self

  Scan { ..self, start: @clamped(@just_before(key)) }
}

// Narrows the scan to the keys that are greater than this one.
pub fn Scan.greater_than(self, key: K) -> Scan<K, V> {
  from self

  Scan { ..self, start: @clamped(@just_after(key)) }
}

// Narrows the scan to the keys that are less than this one.
pub fn Scan.less_than(self, key: K) -> Scan<K, V> {
  from self

  Scan { ..self, end: @clamped(@just_before(key)) }
}

// Narrows the scan to the keys that are at most this one.
pub fn Scan.at_most(self, key: K) -> Scan<K, V> {
  from self

  Scan { ..self, end: @clamped(@just_after(key)) }
}

// Returns a scan of the same entries, from the greatest key to the least.
pub fn Scan.descending(self) -> Scan<K, V> { Scan { ..self, is_descending: true } }

fn Scan.entry_at(self, at: Position) -> read Entry<K, V>? { @tree.entry(at.leaf, at.slot) }

fn Scan.position(self, leaf: Place, slot: Size) -> Position {
  if slot == @tree.size_of(leaf) and @tree.next(leaf) is some(next) {
    Position { leaf: next, slot: 0 }
  } else {
    Position { leaf, slot }
  }
}

fn Scan.before(self, at: Position) -> Position {
  if at.slot > 0 { return Position { ..at, slot: at.slot - 1 } }
  leaf = @tree.previous(at.leaf) else panic("a scan stops at its start")
  Position { leaf, slot: @tree.size_of(leaf) - 1 }
}

fn Scan.just_before(self, key: K) -> Position {
  place = @tree.find(key)
  @position(place, @tree.slot_for(place, key))
}

fn Scan.just_after(self, key: K) -> Position {
  place = @tree.find(key)
  slot = @tree.slot_for(place, key)
  @position(
    place,
    if @tree.entry(place, slot) is some(entry) and entry.key == key { slot + 1 } else { slot },
  )
}

fn Scan.clamped(self, at: Position) -> Position {
  if @is_before(at, @start) { @start } else if @is_before(@end, at) { @end } else { at }
}

fn Scan.is_before(self, a: Position, b: Position) -> Bool {
  earlier = @entry_at(a) else return false
  later = @entry_at(b) else return true
  earlier.key < later.key
}
