// An ordered map for keys that arrive almost in order, such as timestamps and serial numbers.

pub module

import ./disorder { Gauge }
import ./leaf
import ./scan
import ./tree { Place, Tree }
import ./trend { Trend }

// A key and its value.
pub type Entry<K, V> = leaf.Entry<K, V>

// An iterator over a range of a map's entries.
pub type Scan<K, V> = scan.Scan<K, V>

// How well a map has predicted where its new keys would land.
pub type Predictions = trend.Predictions

// How far from sorted the order was in which a map's keys arrived.
pub type Disorder = disorder.Disorder

pub type Capacity = Size where it >= 4
pub type Percent = Int where 1 <= it <= 100
pub type Patience = trend.Patience

pub data Options {
  // The most entries in a leaf.
  capacity: Capacity = 128,

  // How many misses in a row have to land together before the remembered leaf moves to them. A miss
  // is together with the one before it if it lands in the same leaf, or in the next on either side.
  patience: Patience = 4,

  // How full the trend packs the leaves that it passes. The rest is room for stragglers, and at 100
  // each straggler may split a leaf.
  fill_percent: Percent = 90,
}

// Returns the number of entries in a packed leaf, which is its share of the capacity rounded up.
pub fn Options.level(self) -> Size {
  claim 1 <= result <= @capacity
  claim 100 * (result - 1) < @capacity * @fill_percent <= 100 * result

  (@capacity * @fill_percent).ceil_div(100)
}

// While keys are arriving in order, a put only adds its entry at the remembered leaf's gap. The
// trend and the gauge are told about all of those at once, before anything else changes.
data Run {
  start: Size = 0,  // The slot of the first entry that they haven't been told about.
  limit: Size = 0,  // The slot where the leaf would overflow, or 0 if there's no run.
}

const unknown_reserve = 1 << 56

// A map that keeps its keys in the order of their type's `<`.
pub type NearSortedMap<K: Key + Ordered + Copy + Owned, V: Owned> {
  pub readonly options: Options,
  pub readonly size: Size = 0,  // The number of entries.
  tree: Tree<K, V>,
  trend: Trend,
  gauge: Gauge<K> = Gauge.new(),
  run: Run = Run {},

  // While the tree's front has more entries than this, a pop can't call for a merge. It's unknown
  // again whenever a leaf shrinks, since that may be the second one.
  front_reserve: Size = unknown_reserve,
}

// Returns an empty map.
pub fn NearSortedMap.new(options: Options = Options {}) -> NearSortedMap<K, V> {
  NearSortedMap { options, tree: Tree.new(options.capacity), trend: Trend.new(options.patience) }
}

pub fn NearSortedMap.is_empty(self) -> Bool { @size == 0 }

// Returns the value of a key, to read or to edit in place, or none if the key isn't in the map.
pub fn NearSortedMap.get(self, key: K) -> edit V? { @tree.get(key) }

pub fn NearSortedMap.has(self, key: K) -> Bool { @get(key) is not none }

// Sets the value of a key. Returns the value that it replaces, or none if the key is new. Only a
// new key counts as an arrival, so replacing a value changes nothing else.
pub inline fn NearSortedMap.put(edit self, take key: K, take value: V) -> ignorable V? {
  if @tree.before_gap().size < @run.limit and @tree.fits_gap(key) {
    @tree.push_at_gap(Entry { key, value })
    @size += 1
    return none
  }

  if @expects(key) { @put_expected(key, value) } else { @put_missed(key, value) }
}

// Removes a key and returns its value, or returns none if the key isn't in the map.
pub fn NearSortedMap.remove(edit self, key: K) -> ignorable V? {
  place = @tree.find(key)
  slot = @tree.slot_for(place, key)
  if not (@tree.entry(place, slot) is some(entry) and entry.key == key) { return none }
  @remove_at(place, slot).value
}

// Removes and returns the entry with the least key, or returns none if the map is empty.
pub inline fn NearSortedMap.pop_first(edit self) -> ignorable Entry<K, V>? {
  if @tree.front_size() <= @front_reserve { return @pop_first_and_merge() }
  @size -= 1
  @tree.pop_front()
}

// Returns a scan of all the entries, in ascending order of key. Narrow it with `at_least`,
// `greater_than`, `less_than` and `at_most`, and reverse it with `descending`.
pub fn NearSortedMap.iter(self) -> Scan<K, V> { scan.whole(@tree) }

// Returns the entry with the least key, or none if the map is empty.
pub fn NearSortedMap.first(self) -> read Entry<K, V>? { @tree.entry(@tree.first(), 0) }

// Returns the entry with the greatest key, or none if the map is empty.
pub fn NearSortedMap.last(self) -> read Entry<K, V>? {
  @tree.entry(@tree.last(), @tree.size_of(@tree.last()) - 1)
}

// Whether a key belongs in the remembered leaf, so that it takes no search from the top.
pub fn NearSortedMap.expects(self, key: K) -> Bool { @tree.remembered_span.covers(key) }

// Returns the counts of hits and misses since the map was made.
pub fn NearSortedMap.predictions(self) -> Predictions {
  Predictions {
    hits: @disorder().arrivals - @trend.misses,
    misses: @trend.misses,
    moves: @trend.moves,
  }
}

// Returns how disordered the new keys have been since the map was made. The options don't affect
// it.
pub fn NearSortedMap.disorder(self) -> Disorder {
  untold = @untold()
  if untold.is_empty() { return @gauge.disorder() }
  @gauge.disorder_after_rising(untold[0].key, untold.size)
}

// Returns the number of entries in each leaf, in order of key. An empty map has one empty leaf.
pub fn NearSortedMap.leaf_sizes(self) -> List<Size> {
  var sizes = List<Size>(), next: Place? = @tree.first()
  while next is some(place) {
    sizes.push(@tree.size_of(place))
    next = @tree.next(place)
  }

  sizes
}

// Returns the share of the leaves' capacity that's in use, from 0 to 1. It visits every leaf.
pub fn NearSortedMap.occupancy(self) -> F64 {
  F64(@size) / (F64(@leaf_sizes().size) * F64(@options.capacity))
}

// Returns the entries of the run that the trend and the gauge haven't been told about.
inline fn NearSortedMap.untold(self) -> [Entry<K, V>] {
  if @run.limit == 0 { [] } else { @tree.before_gap()[@run.start..] }
}

inline fn NearSortedMap.tell_run(edit self) {
  if @run.limit == 0 { return }
  untold = @tree.before_gap()[@run.start..]
  if untold.is_empty() { return }
  @gauge.record_rising(untold[0].key, untold[untold.size - 1].key, untold.size)
  @trend.hit_run(@run.start, untold.size)
  @run.start += untold.size
}

fn NearSortedMap.start_run(edit self, slot: Size) {
  @tree.open_gap(slot)
  @run = Run { start: slot, limit: slot + @options.capacity - @tree.size_of(@tree.remembered) }
}

// This has to come before any other change to the remembered leaf.
fn NearSortedMap.end_run(edit self) {
  @tell_run()
  @run.limit = 0
}

inline fn NearSortedMap.put_expected(edit self, take key: K, take value: V) -> V? {
  if @run.limit > 0 { @end_run() }
  edit found = @tree.open_remembered()
  slot = found.slot_after(key, @trend.landings.newest)
  if slot > 0 and found.holds_at(slot - 1, key) { return found.replace_value(slot - 1, value) }

  is_in_order = @trend.landings.continues_at(slot)
  @gauge.record(key)
  @size += 1
  @trend.hit(slot)
  found.insert(slot, Entry { key, value })
  if found.size() > @options.capacity { @split_remembered() }
  if is_in_order and @trend.landings.newest > 0 { @start_run(@trend.landings.newest) }
  none
}

fn NearSortedMap.put_missed(edit self, take key: K, take value: V) -> V? {
  @tell_run()
  place = @tree.find(key)

  // During a run of misses, the latest arrival is the last of them.
  is_near_last_miss =
    @trend.streak > 0 and @gauge.latest is some(latest) and @tree.is_near(place, latest)

  edit found = @tree.open(place)
  leaf.prefetch_all(found.entries)
  slot = found.slot_for(key)
  if found.holds_at(slot, key) { return found.replace_value(slot, value) }

  @gauge.record(key)
  found.make_room(max(@options.capacity, found.size() + 1))
  found.insert(slot, Entry { key, value })
  size = found.size()
  @size += 1
  if @trend.miss(slot, is_near_last_miss) {
    @end_run()
    @tree.remember(place)
    if size > @options.capacity { @split_remembered() }
  } else if size > @options.capacity {
    // There's no trend here to say where to split, so both halves get the same room.
    @tree.split(place, size / 2)
    @front_reserve = unknown_reserve
  }

  none
}

fn NearSortedMap.split_remembered(edit self) {
  @front_reserve = unknown_reserve
  place = @tree.remembered
  previous_size = @tree.previous(place).map(previous => @tree.size_of(previous))
  match @trend.landings.plan(@tree.size_of(place), @options.level(), previous_size) {
    :top_up(count) => {
      @tree.pass_back(place, count)
      @trend.landings.shed(count)
    }
    :pack(count) => {
      @tree.split(place, count)
      @trend.landings.shed(count)
    }
    :keep_lower(count) => {
      @tree.split(place, count)
      @tree.remember(@tree.previous(@tree.remembered) else panic("a split makes a lower part"))
      @trend.landings.keep(count)
    }
  }
}

fn NearSortedMap.pop_first_and_merge(edit self) -> Entry<K, V>? {
  if @is_empty() { return none }
  first = @tree.first()
  if first != @tree.remembered and @tree.next(first) is some(second) {
    @front_reserve = max(@options.capacity / 2 - @tree.size_of(second), 0) + 1
    if @tree.size_of(first) > @front_reserve {
      @tree.open_front()
      @size -= 1
      return @tree.pop_front()
    }
  }

  @remove_at(first, 0)
}

fn NearSortedMap.remove_at(edit self, place: Place, slot: Size) -> Entry<K, V> {
  if place == @tree.remembered { @end_run() }
  entry = @tree.open(place).remove(slot)
  @front_reserve = unknown_reserve
  @size -= 1
  if place == @tree.remembered { @trend.landings.forget(slot) }
  if @tree.next(place) is some(next) and @should_merge(place, next) {
    @merge(place, next)
  } else if @tree.previous(place) is some(previous) and @should_merge(previous, place) {
    @merge(previous, place)
  }

  entry
}

// Scans rely on there being no empty leaves. Other leaves merge only if the result has plenty of
// room, so that a few more puts don't split it again.
fn NearSortedMap.should_merge(self, lower: Place, upper: Place) -> Bool {
  (a, b) = (@tree.size_of(lower), @tree.size_of(upper))
  a == 0 or b == 0 or a + b <= @options.capacity / 2
}

fn NearSortedMap.merge(edit self, lower: Place, upper: Place) {
  if lower == @tree.remembered or upper == @tree.remembered { @end_run() }
  if upper == @tree.remembered { @trend.landings.gain(@tree.size_of(lower)) }
  @tree.merge_into_next(lower)
}
