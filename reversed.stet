// Entries that are kept from the greatest key to the least, so that the least can come and go
// without moving the others.
//
// This is a part of the leaf's module so that it can build a Leaf itself, since a constructor
// may not have a `proved require` (see README.md).
part of leaf

pub type Reversed<K: Key + Ordered + Copy + Owned, V: Owned> {
  pub readonly entries: List<Entry<K, V>> = [],
}
  claim every method except [get] {
    if (old self).is_in_order() { @is_in_order() }
  }

pub fn Reversed.new() -> Reversed<K, V> {
  claim result.is_in_order()

  Reversed {}
}

pub fn Reversed.of(take leaf: Leaf<K, V>) -> Reversed<K, V> {
  claim identical(result.rising(), leaf.entries)
  claim if leaf.is_in_order() { result.is_in_order() }

  var entries = take leaf.entries
  entries.reverse()
  Reversed { entries }
}

pub fn Reversed.into_leaf(take self) -> Leaf<K, V> {
  claim identical(result.entries, @rising())
  claim if @is_in_order() { result.is_in_order() }

  var entries = take @entries
  entries.reverse()
  Leaf { entries }
}

pub fn Reversed.size(self) -> Size { @entries.size }

// Returns the value of a key, to read or to edit in place.
pub fn Reversed.get(self, key: K) -> edit V? {
  at = @entries.partition_point(entry => key < entry.key)
  if at < @entries.size and @entries[at].key == key { @entries[at].value } else { none }
}

// Whether a key lies between the least and the greatest.
pub inline fn Reversed.spans(self, key: K) -> Bool {
  @entries.size > 0 and key <= @entries[0].key and @entries[@entries.size - 1].key <= key
}

// Takes out the entry with the least key.
pub inline fn Reversed.pop(edit self) -> Entry<K, V>? {
  spec before = (old self).rising()

  claim identical(result, before.first()) and identical(@rising(), before[min(1, before.size)..])

  @entries.pop()
}

// Returns the entries from the least key to the greatest.
pub spec fn Reversed.rising(self) -> [Entry<K, V>] { @entries.reversed() }

spec fn Reversed.is_in_order(self) -> Bool {
  opaque

  is_rising(@rising())
}

pub proof fn Reversed.get_finds(self, key: K) {
  require is_rising(@rising())

  claim identical(@get(key), value_in(@rising(), key))
}
