// The first leaf's entries while they're being popped. They're kept in reverse, so that taking out
// the least of them moves no others.
import ./leaf { Entry, Leaf }

pub type Front<K: Key + Ordered + Copy + Owned, V: Owned> {
  pub readonly entries: List<Entry<K, V>> = [],
}
  tested claim every i in 0..@entries.size {
    every j in 0..i { @entries[i].key < @entries[j].key }
  }

pub fn Front.new() -> Front<K, V> { Front {} }

pub fn Front.of(take leaf: Leaf<K, V>) -> Front<K, V> {
  var entries = leaf.into_entries()
  entries.reverse()
  Front { entries }
}

pub fn Front.into_leaf(take self) -> Leaf<K, V> {
  var entries = take @entries
  entries.reverse()
  Leaf.of(entries)
}

pub fn Front.size(self) -> Size { @entries.size }

// Returns the number of keys that are less than this one.
pub fn Front.slot_for(self, key: K) -> Size {
  @entries.size - @entries.partition_point(entry => key <= entry.key)
}

// Returns the value of a key, to read or to edit in place.
pub fn Front.get(self, key: K) -> edit V? {
  at = @entries.partition_point(entry => key < entry.key)
  if at < @entries.size and @entries[at].key == key { @entries[at].value } else { none }
}

pub inline fn Front.reaches(self, key: K) -> Bool { @entries.size > 0 and key <= @entries[0].key }

pub inline fn Front.pop(edit self) -> Entry<K, V>? { @entries.pop() }
