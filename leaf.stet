// A leaf of the tree: a short run of entries in order of key, and the range of keys that it covers.

// A key and its value.
pub data Entry<K, V> { key: K, value: V }

// A leaf covers the keys that are greater than its floor and at most its ceiling, where none means
// that there's no limit. Each leaf's ceiling is the next one's floor.
pub type Leaf<K: Key + Ordered + Copy + Owned, V: Owned> {
  pub readonly entries: List<Entry<K, V>> = [],
  pub readonly floor: K? = none,
  pub readonly ceiling: K? = none,
}
  claim every i in 0..@entries.size {
    every j in 0..i { @entries[j].key < @entries[i].key }
  }

  claim every entry in @entries { is_between(@floor, entry.key, @ceiling) }
  claim if @floor is some(low) and @ceiling is some(high) { low <= high }

fn is_between<K: Ordered>(floor: K?, key: K, ceiling: K?) -> Bool {
  not (floor is some(low) and key <= low) and not (ceiling is some(high) and high < key)
}

// Returns an empty leaf that covers every key.
pub fn Leaf.new() -> Leaf<K, V> { Leaf {} }

pub fn Leaf.size(self) -> Size { @entries.size }

pub fn Leaf.covers(self, key: K) -> Bool { is_between(@floor, key, @ceiling) }

// Returns the slot where a key is or would go, which is the number of keys that are less than it.
pub fn Leaf.slot_for(self, key: K) -> Size {
  claim result <= @entries.size
  claim every i, entry in @entries { (i < result) == (entry.key < key) }

  // In a large map the leaf is seldom in the cache. Asking for all of it at once, instead of one
  // step of the search at a time, nearly halves the time of a lookup.
  for part in 1..16 { @entries.prefetch(@entries.size * part / 16) }
  @entries.partition_point(entry => entry.key < key)
}

pub fn Leaf.holds_at(self, slot: Size, key: K) -> Bool {
  slot < @entries.size and @entries[slot].key == key
}

// Returns the value of a key, to read or to edit in place.
pub fn Leaf.get(self, key: K) -> edit V? {
  slot = @slot_for(key)
  if @holds_at(slot, key) { @entries[slot].value } else { none }
}

// Whether a key is new and belongs at exactly this slot. It takes two comparisons.
pub fn Leaf.fits_at(self, slot: Size, key: K) -> Bool {
  require slot <= @entries.size

  claim result
    == (@covers(key) and every i, entry in @entries {
      if i < slot { entry.key < key } else { key < entry.key }
    })

  is_above = if slot > 0 { @entries[slot - 1].key < key } else { is_between(@floor, key, none) }
  is_above
    and if slot < @entries.size {
      key < @entries[slot].key
    } else {
      is_between(none, key, @ceiling)
    }
}

pub fn Leaf.insert(edit self, slot: Size, take entry: Entry<K, V>) {
  require slot <= @entries.size and @fits_at(slot, entry.key)

  claim identical(@entries, (old @entries)[..slot] + [old entry] + (old @entries)[slot..])
  claim @floor == old @floor and @ceiling == old @ceiling

  @entries.insert(slot, entry)
}

pub fn Leaf.replace_value(edit self, slot: Size, take value: V) -> V {
  require slot < @entries.size

  replace(edit @entries[slot].value, value)
}

pub fn Leaf.remove(edit self, slot: Size) -> Entry<K, V> {
  require slot < @entries.size

  claim identical(result, (old @entries)[slot])
  claim identical(@entries, (old @entries)[..slot] + (old @entries)[slot + 1..])
  claim @floor == old @floor and @ceiling == old @ceiling

  @entries.remove(slot)
}

// Moves the first few entries to a new leaf, which covers the keys up to the last of them.
pub fn Leaf.split_lower(edit self, count: Size) -> Leaf<K, V> {
  require 1 <= count <= @entries.size

  claim result.entries.size == count and identical(result.entries + @entries, old @entries)
  claim result.floor == old @floor and result.ceiling == @floor and @ceiling == old @ceiling
  claim @floor == (old @entries)[count - 1].key

  // Both parts get room for as many entries as caused this split, so neither grows by doubling.
  room = @entries.size
  boundary = copy @entries[count - 1].key
  var upper = @entries.split_off(count)
  upper.reserve_exact(room - upper.size)
  Leaf {
    entries: replace(edit @entries, upper),
    floor: replace(edit @floor, boundary),
    ceiling: boundary,
  }
}

// Takes over the entries and the range of the leaf that comes just after this one.
pub fn Leaf.append(edit self, take next: Leaf<K, V>) {
  require @ceiling is some(boundary) and next.floor == boundary

  claim identical(@entries, old @entries + (old next).entries)
  claim @floor == old @floor and @ceiling == (old next).ceiling

  @entries.append(take next.entries)
  @ceiling = take next.ceiling
}
