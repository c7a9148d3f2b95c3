// Laws about several calls. This file is only here for its proofs, and users can't import it.
//
// They're grouped by the rules in NOTES.md. In each group, the laws about a whole map come first,
// and then any about a part of it, each of which says what it adds.
import ./disorder { Disorder, Gauge }
import ./landings { Landings, Split }
import ./nearsorted { Entry, NearSortedMap, Options }
import ./streaks { Streaks }
import ./trend { Trend }

// Rules 1 and 2: contents and scans.

// Putting back what was removed or popped restores the contents.
pub fn take_out_and_put_back(edit map: NearSortedMap<Int, Int>, key: Int) {
  spec was = old map

  claim if was.is_valid() {
    map.size == was.size and every other: Int { map.value_of(other) == was.value_of(other) }
  }

  if map.remove(key) is some(value) { map.put(key, value) }
  if map.pop_first() is some(entry) { map.put(entry.key, entry.value) }
}

// Changing a value in place leaves the map valid, and the other keys, the counts and the remembered
// leaves as they were.
pub fn edit_in_place(edit map: NearSortedMap<Int, Int>, key: Int, value: Int) {
  spec was = old map

  claim if was.is_valid() {
    map.is_valid()
      and map.size == was.size
      and every other: Int { other == key or map.value_of(other) == was.value_of(other) }
  }

  claim if was.is_valid() {
    map.has_counts_of(was) and map.current_span() == was.current_span() and map.has_trails_of(was)
  }

  if edit map.get(key) is some(found) { found = value }
  proof if was.is_valid() { map.revalues(was, key) }
}

// Reading a range to its end gives every entry in it once, in order, and nothing else.
pub fn read_range(
  map: NearSortedMap<Int, Int>,
  low: Int,
  high: Int,
  is_descending: Bool,
) -> List<Entry<Int, Int>> {
  claim if map.is_valid() {
    every i, entry in result {
      low <= entry.key < high and map.value_of(entry.key) == entry.value and every j in 0..i {
        if is_descending { entry.key < result[j].key } else { result[j].key < entry.key }
      }
    }
  }

  claim if map.is_valid() {
    every key in low..high {
      map.value_of(key) is none or result.any(entry => entry.key == key)
    }
  }

  var rest = map.iter().at_least(low).less_than(high)
  if is_descending { rest = rest.descending() }
  var entries = List<Entry<Int, Int>>()
  while rest.next() is some(entry) {
    invariant if map.is_valid() {
      rest.is_valid()
        and rest.descends() == is_descending
        and (every i, it in entries {
          low <= it.key < high and map.value_of(it.key) == it.value and every j in 0..i {
            if is_descending { it.key < entries[j].key } else { entries[j].key < it.key }
          }
        })
        and every key: Int {
          is_read = entries.last() is some(it)
            and if is_descending { it.key <= key } else { key <= it.key }
          rest.value_of(key)
              == (if low <= key < high and not is_read { map.value_of(key) } else { none })
            and (not (is_read and low <= key < high)
              or map.value_of(key) is none
              or entries.any(it => it.key == key))
        }
    }

    entries.push(entry)
  }

  entries
}

// Rule 3: packing.

// Increasing keys never miss, and leave every leaf but the last at the level. Returns the map's
// misses and its leaves' sizes.
pub fn put_increasing(options: Options, keys: [Int]) -> (Size, List<Size>) {
  require every i in 1..keys.size { keys[i - 1] < keys[i] }

  claim result.0 == 0 and every i in 0..result.1.size - 1 { result.1[i] == options.level() }

  var map = NearSortedMap<Int, Int>.new(options)
  for at, key in keys {
    invariant map.is_valid() and map.is_packed() and map.options == options and map.misses == 0

    proof map.appends(key)
    map.put(key, at)
  }

  (map.predictions().misses, map.leaf_sizes())
}

// That's about a new map, and this holds whatever came before. If the last two keys each landed at
// the end of the last leaf, and the leaf before it needs no more, then the split makes a leaf
// that's exactly at the level.
pub fn plan_for_increasing_keys(
  edit landings: Landings,
  size: Size,
  level: Size,
  previous: Size?,
) -> Split {
  require 1 <= level < size and size >= 4
  require (previous else level) >= level

  claim result == :pack(level)

  landings.record(size - 2)
  landings.record(size - 1)
  landings.plan(size, level, previous, none)
}

// Rule 4: a single stray.

// With one trend, whatever key is put after a hit, it doesn't count as a move, and if it misses
// then the map expects just the keys that it did. Returns whether that held, for one such key.
pub fn stray_after_a_hit(
  edit map: NearSortedMap<Int, Int>,
  hit: Int,
  stray: Int,
  other: Int,
) -> Bool {
  require not map.has(hit) and map.expects(hit)

  claim if (old map).is_valid() and map.options.trends == 1 { result }

  moves = map.predictions().moves
  map.put(hit, 0)
  (is_miss, was_expected) = (not map.expects(stray), map.expects(other))
  map.put(stray, 0)
  map.predictions().moves == moves and (not is_miss or map.expects(other) == was_expected)
}

// With any number of trends, a key that hit and is still in its leaf is expected after any miss.
// Returns whether that held.
pub fn miss_after_a_hit(edit map: NearSortedMap<Int, Int>, hit: Int, stray: Int) -> Bool {
  require not map.has(hit) and map.expects(hit)

  claim if (old map).is_valid() and (old map).is_within_leaf(hit) { result }

  spec start = map
  map.put(hit, 0)
  spec landed = map
  if not map.expects(hit) or map.expects(stray) { return true }
  map.put(stray, 0)
  proof if start.is_valid() and start.is_within_leaf(hit) {
    landed.shows_hit(start, Entry { key: hit, value: 0 }, hit)
    map.keeps_busy_leaf(landed, Entry { key: stray, value: 0 }, hit)
  }

  map.expects(hit)
}

// Two keys hit in order, and then any stray arrives, even one that splits their leaf. If the
// trend's next key was expected there before the stray, and passes no older key, then it still is.
// Returns whether that held.
pub fn next_after_a_stray(edit map: NearSortedMap<Int, Int>, trend: [Int; 3], stray: Int) -> Bool {
  require trend[0] < trend[1] < trend[2]

  spec start = old map
  spec is_clear = start.is_valid()
    and start.has_none_between(trend[1], trend[2])
    and start.is_one_trend(trend[0], trend[2])

  claim if is_clear { result }

  if map.has(trend[0]) or not map.expects(trend[0]) { return true }
  map.put(trend[0], 0)
  spec first = map
  if map.has(trend[1]) or not map.expects(trend[1]) { return true }
  map.put(trend[1], 0)
  spec second = map
  if not map.expects(trend[2]) { return true }
  map.put(stray, 0)
  proof if is_clear {
    capacity = map.options.capacity
    (earlier, later) = (Entry { key: trend[0], value: 0 }, Entry { key: trend[1], value: 0 })
    first.shows_hit(start, earlier, trend[1])
    first.shows_hit(start, earlier, trend[2])
    second.shows_hit(first, later, trend[2])
    first.shows_focus(trend[1])

    // The first hit leaves the trend behind the second key, and the second puts it just after that.
    first.focus_after(start, trend[0]).follows_hit(start.focus_for(trend[0]), earlier, capacity)
    second.focus_after(first, trend[1])
      .follows_trend(first.focus_for(trend[1]), trend[0], later, capacity)
    map.survives_stray(second, trend[1], Entry { key: stray, value: 0 }, trend[2])
  }

  map.expects(trend[2])
}

// One hit is enough for that, whatever came before it, as long as it's still in its leaf when the
// stray arrives. Returns whether that held.
pub fn next_after_one_hit_and_a_stray(
  edit map: NearSortedMap<Int, Int>,
  hit: Int,
  stray: Int,
  next: Int,
) -> Bool {
  require hit < next

  spec start = old map
  spec is_clear = start.is_valid()
    and start.has_none_between(hit, next)
    and start.is_one_trend(hit, next)
    and start.is_within_leaf(hit)

  claim if is_clear { result }

  if map.has(hit) or not map.expects(hit) { return true }
  map.put(hit, 0)
  spec landed = map
  if not (map.expects(hit) and map.expects(next)) { return true }
  map.put(stray, 0)
  proof if is_clear {
    entry = Entry { key: hit, value: 0 }
    landed.shows_hit(start, entry, hit)
    landed.shows_hit(start, entry, next)
    landed.focus_after(start, hit).follows_hit(start.focus_for(hit), entry, map.options.capacity)
    map.survives_stray(landed, hit, Entry { key: stray, value: 0 }, next)
  }

  map.expects(next)
}

// Those are about a stray that comes after the trend's keys, and this is about one that came early.
// Two keys land in order, and the second makes the leaf split. The entry just ahead of them, which
// may be a stray, doesn't become the ceiling of the remembered leaf.
pub fn plan_before_a_stray(
  edit landings: Landings,
  slots: [Size; 2],
  size: Size,
  level: Size,
  previous: Size?,
  next: Size?,
) -> Split {
  require slots[0] < slots[1] and 1 <= level < size and size >= 4

  claim if result is :keep_lower(count) { slots[1] + 2 < count }

  landings.record(slots[0])
  landings.record(slots[1])
  landings.plan(size, level, previous, next)
}

// Rule 5: a new trend.

// A map follows one trend, and a new one starts in a gap between its keys, outside the remembered
// leaf, after a hit. That leaf moves at exactly the set number of misses, to the leaf that has the
// last of them or starts just after it. Returns how many keys it took.
pub fn follow_new_trend(edit map: NearSortedMap<Int, Int>, keys: [Int]) -> Size? {
  require keys.size >= map.options.patience
  require every i in 0..keys.size {
    every j in 0..i { keys[j] < keys[i] }
  }

  spec was = old map
  spec last = keys[was.options.patience - 1]
  spec is_new_trend = was.is_valid()
    and was.options.trends == 1
    and was.streak() == 0
    and was.has_none_between(keys[0], last)
    and every key in keys {
      was.value_of(key) is none and not was.current_span().covers(key)
    }

  claim if is_new_trend { result == was.options.patience }
  claim if is_new_trend {
    map.current_span().covers(last) or map.current_span().floor == last
  }

  moves = map.predictions().moves
  for at, key in keys {
    invariant if is_new_trend {
      map.is_valid()
        and map.options == was.options
        and at < was.options.patience
        and map.streak() == at
        and map.moves == moves
        and map.current_span() == was.current_span()
        and (at == 0 or map.tally().latest == keys[at - 1])
        and every other: Int {
          (at > 0 and other <= keys[at - 1]) or identical(map.value_of(other), was.value_of(other))
        }
    }

    spec before = map
    proof if is_new_trend and at > 0 { map.lands_near(keys[at - 1], key) }
    map.put(key, at)
    proof if is_new_trend and map.moves != moves {
      map.shows_move(before, Entry { key, value: at })
    }

    if map.predictions().moves != moves { return at + 1 }
  }

  none
}

// That's about rising keys with no older key between them, and this is about any misses that land
// together. After a hit, they move the remembered leaf as soon as there are as many as the
// patience, and no sooner. Returns how many it took.
pub fn miss_together(edit streaks: Streaks<Int>, hit_time: Size, is_near_last: [Bool]) -> Size? {
  require every at in 1..is_near_last.size { is_near_last[at] }

  spec was = old streaks

  // A hit doesn't touch the streaks, so all of their misses came before it.
  claim if was.is_valid_at(hit_time - 1) {
    if is_near_last.size < was.patience { result is none } else { result == was.patience }
  }

  for at, is_near in is_near_last {
    invariant if was.is_valid_at(hit_time - 1) { streaks.length_at(hit_time + at) == at }

    if streaks.record_in_a_row(hit_time + at + 1, is_near) { return at + 1 }
  }

  none
}

// Rule 6: disorder.

// Whatever the options, a map counts each new key, and each that's less than the one before it. So
// it finds no descent exactly when the keys are sorted.
pub fn disorder_of_map(options: Options, keys: [Int]) -> Disorder {
  require every i in 0..keys.size {
    every j in 0..i { keys[j] != keys[i] }
  }

  claim result.arrivals == keys.size
  claim result.descents == range_list(1, keys.size).count(i => keys[i] < keys[i - 1])
  claim (result.descents == 0) == every i in 1..keys.size { keys[i - 1] < keys[i] }

  var map = NearSortedMap<Int, Int>.new(options)
  for at, key in keys {
    invariant map.is_valid() and every i in at..keys.size { map.value_of(keys[i]) is none }
    invariant map.tally().arrivals == at and map.tally().latest == keys.get(at - 1)
    invariant map.tally().descents == range_list(1, at).count(i => keys[i] < keys[i - 1])
    invariant (map.tally().descents == 0) == every i in 1..at { keys[i - 1] < keys[i] }

    map.put(key, at)
  }

  map.disorder()
}

// Those keys are all different, and these may repeat, as one does if it's removed and put again.
// The gauge counts every key, and finds no descent exactly when the keys are sorted.
pub fn disorder_of(keys: [Int]) -> Disorder {
  claim result.arrivals == keys.size and result.descents <= max(keys.size - 1, 0)
  claim (result.descents == 0) == every i in 1..keys.size { keys[i - 1] <= keys[i] }

  var gauge = Gauge<Int>.new()
  for key in keys { gauge.record(key) }

  gauge.disorder()
}

// No rule depends on whether hits are counted one at a time or as a batch.

// Telling the gauge about rising keys at once leaves it as recording each key would, and asking it
// in advance gives the same disorder. Returns whether they all agree.
pub fn gauge_both_ways(before: Gauge<Int>, keys: [Int]) -> Bool {
  require keys.size >= 1
  require every i in 1..keys.size { keys[i - 1] < keys[i] }

  claim result

  foreseen = before.disorder_after_rising(keys[0], keys.size)
  var at_once = before, singly = before
  at_once.record_rising(keys[0], keys[keys.size - 1], keys.size)
  for key in keys { singly.record(key) }

  singly.disorder() == foreseen
    and at_once.disorder() == foreseen
    and singly.latest == at_once.latest
}

// Telling a trend about a batch of hits at once leaves it as telling it of each would,
// however long the batch is. Returns whether the two agree.
pub fn hit_both_ways(before: Trend, start: Size, count: Size, now: Size) -> Bool {
  require count >= 1

  claim result

  var at_once = before, singly = before
  at_once.hit_batch(start, count, now + count)
  singly.hit(start, now + 1)
  if count >= 2 { singly.hit(start + 1, now + 2) }
  for slot in start + 2..start + count {
    invariant count == 1
      or (singly.landings.second == slot - 1 and slot - 1 <= singly.landings.passed <= slot)

    singly.hit(slot, now + slot - start + 1)
  }

  singly == at_once
}
