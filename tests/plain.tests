// A plain version of the map, with all of its rules and none of its speed. It's one list of leaves,
// which it searches from the start, and it shares no code with the real one.
import nearsorted { Disorder, Options, Predictions }

pub data Leaf {
  entries: List<(Int, Int)> = [],
  ceiling: Int? = none,
  last_hit: Int? = none,  // This is none unless the leaf is remembered.

  // These three are slots, which only matter while the leaf is remembered.
  newest: Int = 0,
  second: Int = 0,
  passed: Int = 0,
}

fn Leaf.move_slots(edit self, moved: fn(Int) -> Int) {
  (@newest, @second, @passed) = (moved(@newest), moved(@second), moved(@passed))
}

// A time is the number of new keys so far.
data Streak { last_key: Int, times: List<Int> }

fn Streak.last_time(self) -> Int { @times[@times.size - 1] }

pub type PlainMap {
  options: Options,
  pub readonly leaves: List<Leaf> = [Leaf { last_hit: 0 }],
  pub readonly predictions: Predictions = Predictions {},
  pub readonly disorder: Disorder = Disorder {},
  latest: Int? = none,

  // With one trend, there's one streak.
  last_miss: Int = 0,  // A position in the list of leaves.
  in_a_row: Int = 0,

  streaks: List<Streak> = [],  // These are for several trends.
}

pub fn PlainMap.new(options: Options) -> PlainMap { PlainMap { options } }

pub fn PlainMap.entries(self) -> List<(Int, Int)> { @leaves.flat_map(leaf => leaf.entries) }

pub fn PlainMap.expects(self, key: Int) -> Bool { @is_remembered(@leaf_for(key)) }

pub fn PlainMap.remembered_count(self) -> Int { @leaves.count(leaf => leaf.last_hit is not none) }

pub fn PlainMap.get(self, key: Int) -> Int? {
  @leaves[@leaf_for(key)].entries.first_where(entry => entry.0 == key)?.1
}

pub fn PlainMap.put(edit self, key: Int, value: Int) -> Int? {
  at = @leaf_for(key)
  slot = @leaves[at].entries.count(entry => entry.0 < key)
  if @leaves[at].entries.get(slot)?.0 == key {
    return replace(edit @leaves[at].entries[slot].1, value)
  }

  @leaves[at].entries.insert(slot, (key, value))
  @disorder.arrivals += 1
  if @latest is some(latest) and key < latest { @disorder.descents += 1 }
  @latest = key
  if @is_remembered(at) {
    @hit(at, slot)
  } else {
    @predictions.misses += 1
    if @options.trends == 1 { @miss(at, slot) } else { @miss_among_trends(at, slot, key) }
  }

  if @size_of(at) > @options.capacity {
    if @is_remembered(at) {
      @split_remembered(at)
    } else {
      half = @size_of(at) / 2
      @split(at, half)
      @last_miss = if slot < half { at } else { at + 1 }
    }
  }

  none
}

pub fn PlainMap.remove(edit self, key: Int) -> Int? {
  at = @leaf_for(key)
  slot = try @leaves[at].entries.find_where(entry => entry.0 == key)
  (_, value) = @leaves[at].entries.remove(slot)
  @leaves[at].move_slots(it => if it > slot { it - 1 } else { it })
  @merge_if_sparse(at)
  value
}

pub fn PlainMap.remove_range(edit self, low: Int?, high: Int?) -> Int {
  doomed =
    @entries().map(entry => entry.0).filter(key => (low else key) <= key < (high else key + 1))
  if doomed.is_empty() { return 0 }
  (first, last) = (@leaf_for(doomed[0]), @leaf_for(doomed[doomed.size - 1]))
  for key in doomed {
    edit leaf = @leaves[@leaf_for(key)]
    slot = leaf.entries.count(entry => entry.0 < key)
    leaf.entries.remove(slot)
    leaf.move_slots(it => if it > slot { it - 1 } else { it })
  }

  // The emptied leaves are forgotten, but for the last if no other leaf is remembered.
  for at in first..=last {
    if @size_of(at) == 0 and @remembered_count() > 1 { @leaves[at].last_hit = none }
  }

  kept_keys = @leaves[first..last + 1].filter_map(leaf => leaf.entries.first()?.0)
  while @leaves.size > 1 and @leaves.find_where(leaf => leaf.entries.is_empty()) is some(at) {
    @merge(min(at, @leaves.size - 2))
  }

  for key in kept_keys { @merge_if_sparse(@leaf_for(key)) }
  doomed.size
}

pub fn PlainMap.pop_first(edit self) -> (Int, Int)? {
  key = (try @leaves[0].entries.first()).0
  (key, try @remove(key))
}

fn PlainMap.leaf_for(self, key: Int) -> Int {
  @leaves.find_where(leaf => key <= (leaf.ceiling else key)) else panic("the last has no ceiling")
}

fn PlainMap.size_of(self, at: Int) -> Int { @leaves[at].entries.size }

fn PlainMap.is_remembered(self, at: Int) -> Bool { @leaves[at].last_hit is not none }

fn PlainMap.hit(edit self, at: Int, slot: Int) {
  @predictions.hits += 1
  @in_a_row = 0
  edit leaf = @leaves[at]
  leaf.last_hit = @disorder.arrivals
  leaf.move_slots(it => if it > slot { it + 1 } else { it })
  (leaf.second, leaf.newest) = (leaf.newest, slot + 1)
  leaf.passed = [leaf.passed, leaf.second, leaf.newest].sorted()[1]
}

fn PlainMap.miss(edit self, at: Int, slot: Int) {
  @in_a_row = if (at - @last_miss).abs() <= 1 { @in_a_row + 1 } else { 1 }
  @last_miss = at
  if @in_a_row == @options.patience {
    @in_a_row = 0
    for edit leaf in @leaves { leaf.last_hit = none }
    @move_to(at, slot)
  }
}

fn PlainMap.miss_among_trends(edit self, at: Int, slot: Int, key: Int) {
  (now, trends, patience) = (@disorder.arrivals, @options.trends, @options.patience)
  @streaks.retain(streak => now - streak.last_time() <= 16 * trends)
  together = List
    .filled_by(@streaks.size, i => i)
    .filter(i => (@leaf_for(@streaks[i].last_key) - at).abs() <= 1)
  continued = together.max_by(i => @streaks[i].last_time()) else {
    @streaks.push(Streak { last_key: key, times: [now] })
    return
  }

  @streaks[continued].last_key = key
  @streaks[continued].times.push(now)
  latest = @streaks[continued].times.last_items(patience)
  if latest.size < patience { return }
  if @remembered_count() == trends {
    oldest = @leaves.filter_map(leaf => leaf.last_hit).min() else panic("a leaf is remembered")
    if oldest >= latest[0] { return }
    for edit leaf in @leaves {
      if leaf.last_hit == oldest { leaf.last_hit = none }
    }
  }

  @streaks.remove(continued)
  @move_to(at, slot)
}

fn PlainMap.move_to(edit self, at: Int, slot: Int) {
  @predictions.moves += 1
  @leaves[at].last_hit = @disorder.arrivals
  @leaves[at].move_slots(_ => slot + 1)
}

fn PlainMap.split_remembered(edit self, at: Int) {
  Leaf { newest, second, passed, .. } = @leaves[at]
  half = (@size_of(at) + 1) / 2
  level = (@options.capacity * @options.fill_percent + 99) / 100
  if passed == 0 or max(newest, second) < half {
    kept = if newest < half { max(half, newest + 2) } else { half }
    @split(at, kept)
    last_hit = @leaves[at + 1].last_hit.take()
    @leaves[at] = Leaf { ..@leaves[at], last_hit, newest, second, passed }
    @leaves[at].move_slots(it => min(it, kept))
    return
  }

  tops_up = at > 0 and @size_of(at - 1) < level
  var count = min(passed, if tops_up { level - @size_of(at - 1) } else { level })
  while count > 1 and (count >= newest or count > second > 0) { count -= 1 }
  if at + 1 < @leaves.size and 2 * @size_of(at + 1) < @options.capacity {
    count = min(count, @size_of(at) - half)
  }

  @split(at, count)
  @leaves[at + 1].move_slots(it => max(it - count, 0))
  if tops_up { @merge(at - 1) }
}

// The lower part is a new leaf, which isn't remembered.
fn PlainMap.split(edit self, at: Int, count: Int) {
  entries = copy @leaves[at].entries[..count]
  @leaves[at].entries.remove_range(0, count)
  @leaves.insert(at, Leaf { ceiling: entries[count - 1].0, entries })
  if @last_miss >= at { @last_miss += 1 }
}

fn PlainMap.merge_if_sparse(edit self, at: Int) {
  if at + 1 < @leaves.size and @should_merge(at) {
    @merge(at)
  } else if at > 0 and @should_merge(at - 1) {
    @merge(at - 1)
  }
}

fn PlainMap.should_merge(self, lower: Int) -> Bool {
  (a, b) = (@size_of(lower), @size_of(lower + 1))
  a == 0 or b == 0 or a + b <= @options.capacity / 2
}

fn PlainMap.merge(edit self, at: Int) {
  lower = @leaves.remove(at)
  edit merged = @leaves[at]
  merged.entries = lower.entries + merged.entries
  merged.move_slots(it => it + lower.entries.size)
  if (lower.last_hit else -1) > (merged.last_hit else -1) {
    merged = Leaf { ..lower, entries: merged.entries, ceiling: merged.ceiling }
  }

  if @last_miss > at { @last_miss -= 1 }
}
