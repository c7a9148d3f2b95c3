// The words that the claims use for a leaf and its entries. None of this is compiled.
import ./leaf { Entry }
import ./span { Span }

// A leaf as the claims see it, however and wherever its entries are stored.
pub spec data View<K: Ordered, V> { span: Span<K>, entries: [Entry<K, V>] }

// The leaf's keys are in order, above its floor and at most its ceiling.
pub spec fn View.is_sound(self) -> Bool {
  is_rising(@entries) and every entry in @entries { @span.covers(entry.key) }
}

pub spec fn View.with_entries(self, entries: [Entry<K, V>]) -> View<K, V> {
  View { span: @span, entries }
}

// Returns the two leaves that this one makes, if it's cut after its first few entries.
pub spec fn View.lower(self, count: Int) -> View<K, V> {
  if not 1 <= count <= @entries.size { return self }
  View { span: Span { ..@span, ceiling: @entries[count - 1].key }, entries: @entries[..count] }
}

pub spec fn View.upper(self, count: Int) -> View<K, V> {
  if not 1 <= count <= @entries.size { return self }
  View { span: Span { ..@span, floor: @entries[count - 1].key }, entries: @entries[count..] }
}

pub spec fn View.joined(self, next: View<K, V>) -> View<K, V> {
  View { span: Span { ..@span, ceiling: next.span.ceiling }, entries: @entries + next.entries }
}

pub spec fn View.with_entry(self, slot: Int, entry: Entry<K, V>) -> View<K, V> {
  if not 0 <= slot <= @entries.size { return self }
  @with_entries(@entries[..slot] + [entry] + @entries[slot..])
}

// Returns the leaf without its entries from one slot up to another.
pub spec fn View.without(self, start: Int, end: Int) -> View<K, V> {
  if not 0 <= start <= end <= @entries.size { return self }
  @with_entries(@entries[..start] + @entries[end..])
}

// Whether a key lies among the entries from one slot up to another.
pub spec fn View.is_among(self, key: K, start: Int, end: Int) -> Bool {
  0 <= start < end <= @entries.size and @entries[start].key <= key <= @entries[end - 1].key
}

// Returns a set without the keys of the entries from one slot up to another.
pub spec fn View.keys_without<K: Key + Ordered, V>(
  self,
  keys: SpecSet<K>,
  start: Int,
  end: Int,
) -> SpecSet<K> {
  if not 0 <= start < end <= @entries.size { return keys }
  @keys_without(keys, start, end - 1).without(@entries[end - 1].key)
}

// Returns the slot where a key is or would go.
pub spec fn View.rank(self, key: K) -> Int {
  opaque

  claim 0 <= result <= @entries.size
  claim result == @entries.size or key <= @entries[result].key
  claim every i in 0..result { @entries[i].key < key }

  @entries.find_where(entry => key <= entry.key) else @entries.size
}

// It isn't overfull, and isn't empty unless it's the only leaf.
pub spec fn View.is_tidy(self, capacity: Int) -> Bool {
  @entries.size <= capacity and (@entries.size > 0 or @span == Span {})
}

// It's sound, and differs from another leaf in the value of just this key.
pub spec fn View.has_stored(self, was: View<K, V>, key: K, value: V?) -> Bool {
  @is_sound() and @span == was.span and every other: K {
    identical(
      value_in(@entries, other),
      if other == key { value } else { value_in(was.entries, other) },
    )
  }
}

pub spec fn is_rising<K: Ordered, V>(entries: [Entry<K, V>]) -> Bool {
  every i in 0..entries.size {
    every j in 0..i { entries[j].key < entries[i].key }
  }
}

// A range has its lower limit and not its upper, and none means that there's no limit.
pub spec fn is_in_range<K: Ordered>(key: K, low: K?, high: K?) -> Bool {
  not (low is some(least) and key < least) and not (high is some(limit) and limit <= key)
}

// A key is new, and belongs at this slot.
pub spec fn fits<K: Ordered, V>(entries: [Entry<K, V>], slot: Int, key: K) -> Bool {
  0 <= slot <= entries.size and every i, entry in entries {
    if i < slot { entry.key < key } else { key < entry.key }
  }
}

// Returns the first slot that has a key, or the number of entries if none does.
pub spec fn slot_of<K: Ordered, V>(entries: [Entry<K, V>], key: K) -> Int {
  opaque

  claim 0 <= result <= entries.size
  claim result == entries.size or entries[result].key == key
  claim every i in 0..result { entries[i].key != key }

  entries.find_where(entry => entry.key == key) else entries.size
}

pub spec fn value_in<K: Ordered, V>(entries: [Entry<K, V>], key: K) -> V? {
  slot = slot_of(entries, key)
  if slot < entries.size { entries[slot].value } else { none }
}

// Two lists differ in nothing but the value of this key.
pub spec fn is_revalued<K: Ordered, V>(entries: [Entry<K, V>], was: [Entry<K, V>], key: K) -> Bool {
  entries.size == was.size and every i, entry in entries {
    entry.key == was[i].key and (entry.key == key or identical(entry, was[i]))
  }
}

pub proof fn value_in_both<K: Ordered, V>(first: [Entry<K, V>], second: [Entry<K, V>], key: K) {
  claim identical(
    value_in(first + second, key),
    if slot_of(first, key) < first.size { value_in(first, key) } else { value_in(second, key) },
  )
}

// Cutting a sound leaf makes two that are sound, and each key's value is in the one that covers it.
pub proof fn View.cuts(self, count: Int) {
  require @is_sound() and 1 <= count < @entries.size

  spec lower = @lower(count)
  spec upper = @upper(count)

  claim @span.parts_at(@entries[count - 1].key) and lower.is_sound() and upper.is_sound()
  claim every key: K {
    identical(
      value_in(@entries, key),
      value_in(if key <= @entries[count - 1].key { lower.entries } else { upper.entries }, key),
    )
  }
}

pub proof fn View.joins(self, next: View<K, V>) {
  require @is_sound()
    and next.is_sound()
    and @span.meets(next.span)
    and @span.is_proper()
    and next.span.is_proper()

  claim @joined(next).is_sound()
  claim every key: K {
    if @joined(next).span.covers(key) {
      identical(
        value_in(@joined(next).entries, key),
        value_in(if @span.covers(key) { @entries } else { next.entries }, key),
      )
    }
  }
}

pub proof fn View.inserts(self, slot: Int, entry: Entry<K, V>) {
  require @is_sound() and @span.covers(entry.key) and fits(@entries, slot, entry.key)

  claim value_in(@entries, entry.key) is none
  claim @with_entry(slot, entry).has_stored(self, entry.key, entry.value)
}

pub proof fn View.removes(self, slot: Int) {
  require @is_sound() and 0 <= slot < @entries.size

  spec entry = @entries[slot]
  spec rest = @with_entries(@entries[..slot] + @entries[slot + 1..])

  claim identical(value_in(@entries, entry.key), some(entry.value))
    and rest.has_stored(self, entry.key, none)
}

pub proof fn View.removes_between(self, start: Int, end: Int) {
  require @is_sound() and 0 <= start < end <= @entries.size

  spec rest = @without(start, end)

  claim rest.is_sound()
  claim every key: K {
    identical(
      value_in(rest.entries, key),
      if @is_among(key, start, end) { none } else { value_in(@entries, key) },
    )
  }
}

pub proof fn View.drops_keys<K: Key + Ordered, V>(self, keys: SpecSet<K>, start: Int, end: Int) {
  require is_rising(@entries) and 0 <= start <= end <= @entries.size
  require every entry in @entries { keys.has(entry.key) }

  spec rest = @keys_without(keys, start, end)

  claim rest.size() == keys.size() - (end - start)
  claim every key: K {
    rest.has(key) == (keys.has(key) and not start <= slot_of(@entries, key) < end)
  }

  if start < end { @drops_keys(keys, start, end - 1) }
}

pub proof fn View.replaces(self, slot: Int, value: V) {
  require @is_sound() and 0 <= slot < @entries.size

  spec entry = @entries[slot]
  spec changed = @with_entries(@entries.with_item_at(slot, Entry { ..entry, value }))

  claim identical(value_in(@entries, entry.key), some(entry.value))
    and changed.has_stored(self, entry.key, value)
}

pub proof fn View.revalues(self, was: View<K, V>, key: K) {
  require was.is_sound() and @span == was.span and is_revalued(@entries, was.entries, key)

  claim @is_sound()
  claim every other: K { slot_of(@entries, other) == slot_of(was.entries, other) }
  claim every other: K {
    other == key or identical(value_in(@entries, other), value_in(was.entries, other))
  }
}
