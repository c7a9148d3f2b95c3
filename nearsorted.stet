// An ordered map for keys that arrive almost in order, such as timestamps and serial numbers.

pub module

import ./disorder { Gauge }
import ./leaf
import ./scan
import ./tree { LeafId, Tree }
import ./trend { Trend }

// A key and its value.
pub type Entry<K, V> = leaf.Entry<K, V>

// An iterator over a range of a map's entries.
pub type Scan<K, V> = scan.Scan<K, V>

// How well a map has predicted where its new keys would land.
pub type Predictions = trend.Predictions

// How far from sorted the order was in which a map's keys arrived.
pub type Disorder = disorder.Disorder

pub type Capacity = Size where it >= 4
pub type Percent = Int where 1 <= it <= 100
pub type Patience = trend.Patience

pub data Options {
  // The most entries in a leaf, and the most children of a branch.
  capacity: Capacity = 128,

  // How many misses in a row have to land together before the remembered leaf moves to them. A miss
  // is together with the one before it if it lands in the same leaf, or in the next on either side.
  patience: Patience = 4,

  // How full the trend packs the leaves that it passes. The rest is room for stragglers, and at 100
  // each straggler may split a leaf.
  fill_percent: Percent = 90,
}

// Returns the number of entries in a packed leaf, which is its share of the capacity rounded up.
pub fn Options.level(self) -> Size {
  claim 1 <= result <= @capacity
  claim 100 * (result - 1) < @capacity * @fill_percent <= 100 * result

  (@capacity * @fill_percent).ceil_div(100)
}

// A map that keeps its keys in the order of their type's `<`.
pub type NearSortedMap<K: Key + Ordered + Copy + Owned, V: Owned> {
  pub readonly options: Options,
  pub readonly size: Size = 0,  // The number of entries.
  tree: Tree<K, V>,
  trend: Trend,
  gauge: Gauge<K> = Gauge.new(),
}

// Returns an empty map.
pub fn NearSortedMap.new(options: Options = Options {}) -> NearSortedMap<K, V> {
  empty = Tree<K, V>.new(options.capacity)
  NearSortedMap { options, trend: Trend.new(empty.first, options.patience), tree: empty }
}

pub fn NearSortedMap.is_empty(self) -> Bool { @size == 0 }

// Returns the value of a key, to read or to edit in place, or none if the key isn't in the map.
pub fn NearSortedMap.get(self, key: K) -> edit V? { @tree.leaf(@leaf_for(key)).get(key) }

pub fn NearSortedMap.has(self, key: K) -> Bool { @get(key) is not none }

// Sets the value of a key. Returns the value that it replaces, or none if the key is new. Only a
// new key counts as an arrival, so replacing a value changes nothing else.
pub fn NearSortedMap.put(edit self, take key: K, take value: V) -> ignorable V? {
  var id = @trend.leaf, slot = @trend.landings.newest
  if not @tree.leaf(id).fits_at(slot, key) {
    id = @leaf_for(key)
    edit found = @tree.leaf(id)
    slot = found.slot_for(key)
    if found.holds_at(slot, key) { return found.replace_value(slot, value) }
  }

  @gauge.record(key)
  @tree.leaf(id).insert(slot, Entry { key, value })
  @size += 1
  if id == @trend.leaf {
    @trend.hit(slot)
  } else {
    @trend.miss(id, slot, @tree.are_near(id, @trend.last_miss))
  }

  if @tree.leaf(id).size() > @options.capacity {
    if id == @trend.leaf { @split_remembered() } else { @split_missed(id, slot) }
  }

  none
}

// Removes a key and returns its value, or returns none if the key isn't in the map.
pub fn NearSortedMap.remove(edit self, key: K) -> ignorable V? {
  id = @leaf_for(key)
  slot = @tree.leaf(id).slot_for(key)
  if not @tree.leaf(id).holds_at(slot, key) { return none }
  @remove_at(id, slot).value
}

// Removes and returns the entry with the least key, or returns none if the map is empty.
pub fn NearSortedMap.pop_first(edit self) -> ignorable Entry<K, V>? {
  if @is_empty() { none } else { @remove_at(@tree.first, 0) }
}

// Returns a scan of all the entries, in ascending order of key. Narrow it with `at_least`,
// `greater_than`, `less_than` and `at_most`, and reverse it with `descending`.
pub fn NearSortedMap.iter(self) -> Scan<K, V> { scan.whole(@tree) }

// Returns the entry with the least key, or none if the map is empty.
pub fn NearSortedMap.first(self) -> read Entry<K, V>? { @tree.leaf(@tree.first).entries.first() }

// Returns the entry with the greatest key, or none if the map is empty.
pub fn NearSortedMap.last(self) -> read Entry<K, V>? { @tree.leaf(@tree.last).entries.last() }

// Whether a key belongs in the remembered leaf, so that it takes no search from the top.
pub fn NearSortedMap.expects(self, key: K) -> Bool { @tree.leaf(@trend.leaf).covers(key) }

// Returns the counts of hits and misses since the map was made.
pub fn NearSortedMap.predictions(self) -> Predictions { @trend.predictions }

// Returns how disordered the new keys have been since the map was made. The options don't affect
// it.
pub fn NearSortedMap.disorder(self) -> Disorder { @gauge.disorder }

// Returns the number of entries in each leaf, in order of key. An empty map has one empty leaf.
pub fn NearSortedMap.leaf_sizes(self) -> List<Size> {
  var sizes = List<Size>(), at: LeafId? = @tree.first
  while at is some(id) {
    sizes.push(@tree.leaf(id).size())
    at = @tree.next(id)
  }

  sizes
}

// Returns the share of the leaves' capacity that's in use, from 0 to 1. It visits every leaf.
pub fn NearSortedMap.occupancy(self) -> F64 {
  F64(@size) / (F64(@leaf_sizes().size) * F64(@options.capacity))
}

fn NearSortedMap.leaf_for(self, key: K) -> LeafId {
  if @expects(key) { @trend.leaf } else { @tree.find(key) }
}

fn NearSortedMap.split_remembered(edit self) {
  id = @trend.leaf
  previous_size = @tree.previous(id).map(previous => @tree.leaf(previous).size())
  match @trend.landings.plan(@tree.leaf(id).size(), @options.level(), previous_size) {
    :top_up(count) => {
      @tree.pass_back(id, count)
      @trend.shed(count)
    }
    :pack(count) => {
      _ = @tree.split(id, count)
      @trend.shed(count)
    }
    :keep_lower(count) => @trend.keep_lower(@tree.split(id, count), count)
  }
}

// There's no trend here to say where to split, so both halves get the same room.
fn NearSortedMap.split_missed(edit self, id: LeafId, missed_slot: Size) {
  half = @tree.leaf(id).size() / 2
  lower = @tree.split(id, half)
  if missed_slot < half { @trend.relocate_last_miss(lower) }
}

fn NearSortedMap.remove_at(edit self, id: LeafId, slot: Size) -> Entry<K, V> {
  entry = @tree.leaf(id).remove(slot)
  @size -= 1
  @trend.removed(id, slot)
  if @tree.next(id) is some(next) and @should_merge(id, next) {
    @merge(id, next)
  } else if @tree.previous(id) is some(previous) and @should_merge(previous, id) {
    @merge(previous, id)
  }

  entry
}

// Scans rely on there being no empty leaves. Other leaves merge only if the result has plenty of
// room, so that a few more puts don't split it again.
fn NearSortedMap.should_merge(self, lower: LeafId, upper: LeafId) -> Bool {
  (a, b) = (@tree.leaf(lower).size(), @tree.leaf(upper).size())
  a == 0 or b == 0 or a + b <= @options.capacity / 2
}

fn NearSortedMap.merge(edit self, lower: LeafId, upper: LeafId) {
  @trend.merged(lower, @tree.leaf(lower).size(), upper)
  @tree.merge_into_next(lower)
}
