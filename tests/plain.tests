// A plain version of the map, with all of its rules and none of its speed. It's one list of leaves,
// which it searches from the start, and it shares no code with the real one.
import nearsorted { Disorder, Options, Predictions }

pub data Leaf { entries: List<(Int, Int)> = [], ceiling: Int? = none }

pub type PlainMap {
  options: Options,
  pub readonly leaves: List<Leaf> = [Leaf {}],
  pub readonly predictions: Predictions = Predictions {},
  pub readonly disorder: Disorder = Disorder {},
  latest: Int? = none,

  // These two are positions in the list of leaves.
  remembered: Int = 0,
  last_miss: Int = 0,
  streak: Int = 0,

  // These three are slots in the remembered leaf.
  newest: Int = 0,
  second: Int = 0,
  passed: Int = 0,
}

pub fn PlainMap.new(options: Options) -> PlainMap { PlainMap { options } }

pub fn PlainMap.entries(self) -> List<(Int, Int)> { @leaves.flat_map(leaf => leaf.entries) }

pub fn PlainMap.expects(self, key: Int) -> Bool { @leaf_for(key) == @remembered }

pub fn PlainMap.get(self, key: Int) -> Int? {
  @leaves[@leaf_for(key)].entries.first_where(entry => entry.0 == key)?.1
}

pub fn PlainMap.put(edit self, key: Int, value: Int) -> Int? {
  at = @leaf_for(key)
  slot = @leaves[at].entries.count(entry => entry.0 < key)
  if @leaves[at].entries.get(slot)?.0 == key {
    return replace(edit @leaves[at].entries[slot].1, value)
  }

  @leaves[at].entries.insert(slot, (key, value))
  @disorder.arrivals += 1
  if @latest is some(latest) and key < latest { @disorder.descents += 1 }
  @latest = key
  if at == @remembered { @hit(slot) } else { @miss(at, slot) }

  if @size_of(at) > @options.capacity {
    if at == @remembered {
      @split_remembered()
    } else {
      half = @size_of(at) / 2
      @split(at, half)
      @last_miss = if slot < half { at } else { at + 1 }
    }
  }

  none
}

pub fn PlainMap.remove(edit self, key: Int) -> Int? {
  at = @leaf_for(key)
  slot = try @leaves[at].entries.find_where(entry => entry.0 == key)
  (_, value) = @leaves[at].entries.remove(slot)
  if at == @remembered {
    @move_slots(it => if it > slot { it - 1 } else { it })
  }

  if at + 1 < @leaves.size and @should_merge(at) {
    @merge(at)
  } else if at > 0 and @should_merge(at - 1) {
    @merge(at - 1)
  }

  value
}

pub fn PlainMap.pop_first(edit self) -> (Int, Int)? {
  key = (try @leaves[0].entries.first()).0
  (key, try @remove(key))
}

fn PlainMap.leaf_for(self, key: Int) -> Int {
  @leaves.find_where(leaf => key <= (leaf.ceiling else key)) else panic("the last has no ceiling")
}

fn PlainMap.size_of(self, at: Int) -> Int { @leaves[at].entries.size }

fn PlainMap.move_slots(edit self, moved: fn(Int) -> Int) {
  (@newest, @second, @passed) = (moved(@newest), moved(@second), moved(@passed))
}

fn PlainMap.hit(edit self, slot: Int) {
  @predictions.hits += 1
  @streak = 0
  @move_slots(it => if it > slot { it + 1 } else { it })
  (@second, @newest) = (@newest, slot + 1)
  @passed = [@passed, @second, @newest].sorted()[1]
}

fn PlainMap.miss(edit self, at: Int, slot: Int) {
  @predictions.misses += 1
  @streak = if (at - @last_miss).abs() <= 1 { @streak + 1 } else { 1 }
  @last_miss = at
  if @streak == @options.patience {
    @predictions.moves += 1
    @streak = 0
    @remembered = at
    @move_slots(_ => slot + 1)
  }
}

fn PlainMap.split_remembered(edit self) {
  at = @remembered
  half = (@size_of(at) + 1) / 2
  level = (@options.capacity * @options.fill_percent + 99) / 100
  if @passed == 0 or max(@newest, @second) < half {
    kept = if @newest < half { max(half, @newest + 2) } else { half }
    @split(at, kept)
    @remembered = at
    @move_slots(it => min(it, kept))
    return
  }

  tops_up = at > 0 and @size_of(at - 1) < level
  var count = min(@passed, if tops_up { level - @size_of(at - 1) } else { level })
  while count > 1 and (count >= @newest or count > @second > 0) { count -= 1 }
  if at + 1 < @leaves.size and 2 * @size_of(at + 1) < @options.capacity {
    count = min(count, @size_of(at) - half)
  }

  @split(at, count)
  @move_slots(it => max(it - count, 0))
  if tops_up { @merge(at - 1) }
}

fn PlainMap.split(edit self, at: Int, count: Int) {
  entries = copy @leaves[at].entries[..count]
  @leaves[at].entries.remove_range(0, count)
  @leaves.insert(at, Leaf { ceiling: entries[count - 1].0, entries })
  if @remembered >= at { @remembered += 1 }
  if @last_miss >= at { @last_miss += 1 }
}

fn PlainMap.should_merge(self, lower: Int) -> Bool {
  (a, b) = (@size_of(lower), @size_of(lower + 1))
  a == 0 or b == 0 or a + b <= @options.capacity / 2
}

fn PlainMap.merge(edit self, lower: Int) {
  entries = @leaves.remove(lower).entries
  @leaves[lower].entries = entries + @leaves[lower].entries
  if @remembered == lower + 1 { @move_slots(it => it + entries.size) }
  if @remembered > lower { @remembered -= 1 }
  if @last_miss > lower { @last_miss -= 1 }
}
