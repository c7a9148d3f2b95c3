// A leaf of the tree: a short list of entries in order of key.

part reversed

import ./model { fits, is_rising, value_in }
import ./search { count_leading }

// A key and its value.
pub data Entry<K, V> { key: K, value: V }

// Returns the number of keys that are less than this one, among entries that are in order.
pub inline fn count_less<K: Ordered, V>(entries: [Entry<K, V>], key: K) -> Size {
  claim result <= entries.size
  claim if is_rising(entries) {
    every i, entry in entries { (i < result) == (entry.key < key) }
  }

  count_leading(entries, entry => entry.key < key)
}

// Starts loading a whole leaf into the cache, which takes little longer than loading one entry. A
// search would otherwise wait for memory at each step. Four small entries fill a cache line.
pub inline fn prefetch_all<K, V>(entries: [Entry<K, V>]) {
  for at in 0..min(entries.size, 256) by 32 {
    for line in 0..8 { entries.prefetch(at + 4 * line) }
  }
}

// Stepping back over fewer entries than this is quicker than a binary search.
const short_walk = 20

pub type Leaf<K: Key + Ordered + Copy + Owned, V: Owned> {
  pub readonly entries: List<Entry<K, V>> = [],
}
  // No type here may claim something of its every value (see README.md), so `new` and the methods
  // keep the keys in order instead. `append` has its own claim, and a lookup only lends a value.
  claim every method except [get, get_between, append] {
    if (old self).is_in_order() { @is_in_order() }
  }

pub fn Leaf.new() -> Leaf<K, V> {
  claim result.is_in_order()

  Leaf {}
}

pub fn Leaf.size(self) -> Size { @entries.size }

// Returns the slot where a key is or would go, which is the number of keys that are less than it.
pub inline fn Leaf.slot_for(self, key: K) -> Size {
  claim result <= @entries.size
  claim if is_rising(@entries) {
    every i, entry in @entries { (i < result) == (entry.key < key) }
  }

  count_less(@entries, key)
}

// Does the same as `slot_for`. It's quickest for a key that's near the end, or that's new and
// belongs at the expected slot.
pub inline fn Leaf.slot_near(self, key: K, expected: Int) -> Size {
  claim result <= @entries.size
  claim if is_rising(@entries) {
    every i, entry in @entries { (i < result) == (entry.key < key) }
  }

  var slot = @entries.size
  if slot > short_walk and key <= @entries[slot - short_walk].key {
    if @fits_at(expected, key) { return expected }
    return @entries.partition_point(entry => entry.key < key)
  }

  while slot > 0 and key <= @entries[slot - 1].key { slot -= 1 }
  slot
}

pub fn Leaf.holds_at(self, slot: Size, key: K) -> Bool {
  slot < @entries.size and @entries[slot].key == key
}

// Returns the value of a key, to read or to edit in place.
pub inline fn Leaf.get(self, key: K) -> edit V? { @get_between(0, @entries.size, key) }

// Does the same as `get`, but looks only in a range of slots.
pub inline fn Leaf.get_between(self, start: Size, end: Size, key: K) -> edit V? {
  slot = start + count_less(@entries[start..end], key)
  if slot < end and @entries[slot].key == key { @entries[slot].value } else { none }
}

// Whether a key is new and belongs at exactly this slot. It takes two comparisons.
pub fn Leaf.fits_at(self, slot: Size, key: K) -> Bool {
  require slot <= @entries.size

  claim if is_rising(@entries) { result == fits(@entries, slot, key) }

  (slot == 0 or @entries[slot - 1].key < key)
    and (slot == @entries.size or key < @entries[slot].key)
}

pub inline fn Leaf.insert(edit self, slot: Size, take entry: Entry<K, V>) {
  require slot <= @entries.size and @fits_at(slot, entry.key)

  claim identical(@entries, (old @entries)[..slot] + [old entry] + (old @entries)[slot..])

  @entries.insert(slot, entry)
}

// Adds an entry whose key is greater than all the others.
pub inline fn Leaf.push(edit self, take entry: Entry<K, V>) {
  require @entries.size == 0 or @entries[@entries.size - 1].key < entry.key

  claim identical(@entries, old @entries + [old entry])

  @entries.push(entry)
}

// Moves the entries from a slot on to a leaf of their own, and keeps their room.
pub fn Leaf.split_upper(edit self, slot: Size) -> Leaf<K, V> {
  require slot <= @entries.size

  claim @entries.size == slot and identical(@entries + result.entries, old @entries)
  claim if (old self).is_in_order() { result.is_in_order() }

  Leaf { entries: @entries.split_off(slot) }
}

// Makes room for this many entries in all, so that the leaf doesn't grow by doubling.
pub inline fn Leaf.make_room(edit self, size: Int) { @entries.reserve_exact(size - @entries.size) }

pub fn Leaf.replace_value(edit self, slot: Size, take value: V) -> V {
  require slot < @entries.size

  spec entry = (old @entries)[slot]

  claim identical(result, entry.value)
  claim identical(@entries, (old @entries).with_item_at(slot, Entry { ..entry, value }))

  replace(edit @entries[slot].value, value)
}

pub fn Leaf.remove(edit self, slot: Size) -> Entry<K, V> {
  require slot < @entries.size

  claim identical(result, (old @entries)[slot])
  claim identical(@entries, (old @entries)[..slot] + (old @entries)[slot + 1..])

  @entries.remove(slot)
}

// Drops the entries from one slot up to another.
pub fn Leaf.remove_range(edit self, start: Size, end: Size) {
  require start <= end <= @entries.size

  claim identical(@entries, (old @entries)[..start] + (old @entries)[end..])

  @entries.remove_range(start, end)
}

// Moves the first few entries to a new leaf, which has no spare room. This one keeps its memory, so
// the trend always writes to the same few cache lines.
pub fn Leaf.split_lower(edit self, count: Size) -> Leaf<K, V> {
  require 1 <= count <= @entries.size

  claim result.entries.size == count and identical(result.entries + @entries, old @entries)
  claim if (old self).is_in_order() { result.is_in_order() }

  upper = @entries.split_off(count)
  lower = @entries.split_off(0)
  @entries.append(upper)
  Leaf { entries: lower }
}

// Takes over the entries of a leaf whose keys are all greater.
pub fn Leaf.append(edit self, take next: Leaf<K, V>) {
  require @size() == 0 or next.size() == 0 or @entries[@size() - 1].key < next.entries[0].key

  claim identical(@entries, old @entries + (old next).entries)
  claim if (old self).is_in_order() and (old next).is_in_order() { @is_in_order() }

  if @entries.is_empty() {
    @entries = take next.entries
  } else {
    @entries.reserve_exact(next.size())
    @entries.append(take next.entries)
  }
}

spec fn Leaf.is_in_order(self) -> Bool {
  opaque

  is_rising(@entries)
}

pub proof fn Leaf.get_finds(self, start: Size, end: Size, key: K) {
  require start <= end <= @entries.size and is_rising(@entries[start..end])

  claim identical(@get_between(start, end, key), value_in(@entries[start..end], key))
}
