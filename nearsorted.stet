// An ordered map for keys that arrive almost in order, such as timestamps and serial numbers.

pub module

import ./leaf
import ./scan
import ./tree { LeafId, Tree }

// A key and its value.
pub type Entry<K, V> = leaf.Entry<K, V>

// An iterator over a range of a map's entries.
pub type Scan<K, V> = scan.Scan<K, V>

pub type Capacity = Size where it >= 4

pub data Options {
  // The most entries in a leaf, and the most children of a branch.
  capacity: Capacity = 128,
}

// A map that keeps its keys in the order of their type's `<`.
pub type NearSortedMap<K: Key + Ordered + Copy + Owned, V: Owned> {
  pub readonly options: Options,
  pub readonly size: Size = 0,  // The number of entries.
  tree: Tree<K, V>,
}

// Returns an empty map.
pub fn NearSortedMap.new(options: Options = Options {}) -> NearSortedMap<K, V> {
  NearSortedMap { options, tree: Tree.new(options.capacity) }
}

pub fn NearSortedMap.is_empty(self) -> Bool { @size == 0 }

// Returns the value of a key, to read or to edit in place, or none if the key isn't in the map.
pub fn NearSortedMap.get(self, key: K) -> edit V? { @tree.leaf(@tree.find(key)).get(key) }

pub fn NearSortedMap.has(self, key: K) -> Bool { @get(key) is not none }

// Sets the value of a key. Returns the value that it replaces, or none if the key is new.
pub fn NearSortedMap.put(edit self, take key: K, take value: V) -> ignorable V? {
  id = @tree.find(key)
  edit landing = @tree.leaf(id)
  slot = landing.slot_for(key)
  if landing.holds_at(slot, key) { return landing.replace_value(slot, value) }

  landing.insert(slot, Entry { key, value })
  @size += 1
  if landing.size() > @options.capacity { _ = @tree.split(id, landing.size() / 2) }
  none
}

// Returns a scan of all the entries, in ascending order of key. Narrow it with `at_least`,
// `greater_than`, `less_than` and `at_most`, and reverse it with `descending`.
pub fn NearSortedMap.iter(self) -> Scan<K, V> { scan.whole(@tree) }

// Returns the entry with the least key, or none if the map is empty.
pub fn NearSortedMap.first(self) -> read Entry<K, V>? { @tree.leaf(@tree.first).entries.first() }

// Returns the entry with the greatest key, or none if the map is empty.
pub fn NearSortedMap.last(self) -> read Entry<K, V>? { @tree.leaf(@tree.last).entries.last() }

// Returns the number of entries in each leaf, in order of key. An empty map has one empty leaf.
pub fn NearSortedMap.leaf_sizes(self) -> List<Size> {
  var sizes = List<Size>(), at: LeafId? = @tree.first
  while at is some(id) {
    sizes.push(@tree.leaf(id).size())
    at = @tree.next(id)
  }

  sizes
}
