// An ordered map for keys that arrive almost in order, such as timestamps and serial numbers.

pub module

part map/batch, map/puts, map/misses, map/remembered, map/splits, map/removals, map/merges
part terms
part proofs/terms, proofs/nearsorted, proofs/puts, proofs/misses, proofs/remembered
part proofs/splits, proofs/removals, proofs/merges, proofs/strays

import ./bookmarks { Bookmark, Bookmarks }
import ./disorder { Gauge, Tally }
import ./focus { Focus, Marks, Trail }
import ./leaf
import ./model { View, fits, is_in_range, value_in }
import ./scan
import ./span { Span }
import ./streaks { Streaks }
import ./tree { Place, Tree }
import ./trend { Trend }

// A key and its value.
pub type Entry<K, V> = leaf.Entry<K, V>

// An iterator over a range of a map's entries.
pub type Scan<K, V> = scan.Scan<K, V>

// How well a map has predicted where its new keys would land.
pub data Predictions {
  hits: Size = 0,    // New keys that landed in a remembered leaf.
  misses: Size = 0,  // New keys that took a search from the top of the tree.
  moves: Size = 0,   // Times that a streak was taken for a new trend.
}

// How far from sorted the order was in which a map's keys arrived.
pub type Disorder = disorder.Disorder

pub type Capacity = Size where it >= 4
pub type Percent = Int where 1 <= it <= 100
pub type Patience = streaks.Patience
pub type Trends = streaks.Trends

pub data Options {
  // The most entries in a leaf.
  capacity: Capacity = 128,

  // How many misses have to land together before a remembered leaf moves to them. A miss is
  // together with the one before it if it lands in the same leaf, or in the next on either side.
  // With one trend they have to be in a row, and with several, other keys may come between them.
  patience: Patience = 4,

  // How full the trend packs the leaves that it passes. The rest is room for stragglers, and at 100
  // each straggler may split a leaf.
  fill_percent: Percent = 90,

  // The most leaves to remember at once, which should be the number of places where keys are
  // rising.
  trends: Trends = 1,
}

// Returns the number of entries in a packed leaf, which is its share of the capacity rounded up.
pub fn Options.level(self) -> Size {
  claim 1 <= result <= @capacity
  claim 100 * (result - 1) < @capacity * @fill_percent <= 100 * result

  (@capacity * @fill_percent).ceil_div(100)
}

// A map that keeps its keys in the order of their type's `<`.
pub type NearSortedMap<K: Key + Ordered + Copy + Owned, V: Owned> {
  pub readonly options: Options,
  pub readonly size: Size = 0,  // The number of entries.
  tree: Tree<K, V>,
  gauge: Gauge<K> = Gauge.new(),
  batch: Batch = Batch {},

  // The current leaf's trend, and the other remembered leaves. See map/remembered.stet.
  trend: Trend = Trend.new(0, 0),
  others: Bookmarks<K> = Bookmarks.new(),

  streaks: Streaks<K>,
  internal readonly misses: Size = 0,
  internal readonly moves: Size = 0,

  // While the tree's front has more entries than this, a pop can't call for a merge. It's unknown
  // again whenever a leaf shrinks, since that may be the second one. It stays unknown while the
  // first leaf has a bookmark.
  front_reserve: Size = unknown_reserve,

  // The keys that `size` counts. Only the proofs have this.
  keys: ProofOnly<SpecSet<K>> = proof_only(SpecSet<K>()),
}
  // The other claims are about a valid map, so no method may be added that could spoil one.
  // proved.stet shows that an edit through `get` doesn't either.
  claim every pub method except [get] {
    if (old self).is_valid() { @is_valid() }
  }

// Returns an empty map.
pub fn NearSortedMap.new(options: Options = Options {}) -> NearSortedMap<K, V> {
  claim result.is_valid() and result.options == options and result.size == 0
  claim result.is_packed() and every key: K { result.value_of(key) is none }
  claim result.remembered_count() == 1 and every point: K? { result.is_remembered(point) }
  claim result.tally() == Tally {}
    and result.streak() == 0
    and result.misses == 0
    and result.moves == 0

  NearSortedMap {
    options,
    tree: Tree.new(options.capacity),
    streaks: Streaks.new(options.patience, options.trends),
  }
}

pub fn NearSortedMap.is_empty(self) -> Bool {
  claim if @is_valid() {
    result == every key: K { @value_of(key) is none }
  }

  proof if @is_valid() and @size > 0 { prove @keys.has(@keys.keys()[0]) }
  @size == 0
}

// Returns the value of a key, to read or to edit in place, or none if the key isn't in the map.
pub fn NearSortedMap.get(self, key: K) -> edit V? { @tree.get(key) }

pub fn NearSortedMap.has(self, key: K) -> Bool {
  claim if @is_valid() { result == (@value_of(key) is not none) }

  proof if @is_valid() { @get_finds(key) }
  @get(key) is not none
}

// Sets the value of a key. Returns the value that it replaces, or none if the key is new. Only a
// new key counts as an arrival, so replacing a value changes nothing else.
pub inline fn NearSortedMap.put(edit self, take key: K, take value: V) -> ignorable V? {
  spec was = old self

  claim if was.is_valid() {
    identical(result, was.value_of(key)) and @is_changed(was, key, value)
  }

  claim if was.is_valid() { @has_counted(was, key) }
  claim if was.is_valid() { @has_followed(was, Entry { key, value }) }
  claim if was.is_valid() and @options.trends == 1 { @has_predicted(was, Entry { key, value }) }
  claim if was.is_valid() and was.is_packed() and was.is_below(key) { @is_packed() }

  proof if was.is_valid() { @tree.is_only_leaf(@tree.current) }
  proof if was.is_valid() and was.is_packed() and was.is_below(key) { @appends(key) }
  @keys = proof_only(@keys.with_key(key))
  if @tree.before_gap().size < @batch.limit and @tree.fits_gap(key) {
    @put_in_batch(key, value)
    return none
  }

  if @tree.current_span.covers(key) { return @put_in_current(key, value) }
  if @others.find(key) is some(at) { return @put_in_other(at, key, value) }
  @put_missed(key, value)
}

// Removes a key and returns its value, or returns none if the key isn't in the map.
pub fn NearSortedMap.remove(edit self, key: K) -> ignorable V? {
  spec was = old self

  claim if was.is_valid() {
    identical(result, was.value_of(key)) and @is_changed(was, key, none)
  }

  claim if was.is_valid() { @has_counts_of(was) }
  claim if was.is_valid() { @has_passed_on(was, key) and @has_kept_hits(was) }

  place = @tree.find(key)
  slot = @tree.slot_for(place, key)
  if not (@tree.entry(place, slot) is some(entry) and entry.key == key) { return none }
  @remove_at(place, slot).value
}

// Removes and returns the entry with the least key, or returns none if the map is empty.
pub inline fn NearSortedMap.pop_first(edit self) -> ignorable Entry<K, V>? {
  claim if (old self).is_valid() { @has_popped(old self, result) }
  claim if (old self).is_valid() { @has_counts_of(old self) and @has_kept_hits(old self) }
  claim if (old self).is_valid() and result is some(entry) { @has_passed_on(old self, entry.key) }

  if @tree.front_size() <= @front_reserve { return @pop_first_and_merge() }
  @pop_front()
}

// Removes every entry from one key up to another, which isn't included, and returns how many there
// were. Either limit may be left out. A remembered leaf that loses all its entries is forgotten,
// but if that would leave none, the leaf that takes over its keys is remembered.
pub fn NearSortedMap.remove_range(
  edit self,
  at_least: K? = none,
  less_than: K? = none,
) -> ignorable Size {
  spec was = old self

  claim if was.is_valid() { @has_lost_range(was, at_least, less_than) }
  claim if was.is_valid() {
    result == was.count_in_range(at_least, less_than) and @size == was.size - result
  }

  claim if was.is_valid() and result == 0 { identical(self, was) }
  claim if was.is_valid() {
    @has_counts_of(was) and @remembered_count() <= was.remembered_count()
  }

  claim if was.is_valid() { @remembers_survivors(was) }

  size_before = @size

  // The leaves at the ends may keep some entries, and only merge once those between them are gone.
  // Their places may change by then, so each is listed by a key that it covers.
  var trimmed = List<K>()
  while @first_stretch(at_least, less_than) is some(stretch) {
    invariant if was.is_valid() { @is_part_way(was, at_least, less_than) }
    invariant if was.is_valid() { @has_kept_leaves(was) }
    invariant if was.is_valid() {
      @size < was.size or (identical(self, was) and trimmed.size == 0)
    }

    if stretch.end - stretch.start == @tree.size_of(stretch.place) {
      @throw_away(stretch)
    } else {
      entry = @tree.entry(stretch.place, stretch.start) else panic("a stretch has an entry")
      trimmed.push(entry.key)
      @cut_out(stretch)
    }
  }

  spec cut = self
  for key in trimmed {
    invariant if was.is_valid() {
      @is_valid() and @has_values_of(cut) and @has_counts_of(cut) and @has_kept_leaves(cut)
    }

    @merge_if_sparse(@tree.find(key))
  }

  proof if was.is_valid() {
    @counts_range(was, at_least, less_than)
    @keeps_survivors(was)
  }

  size_before - @size
}

// Returns a scan of all the entries, in ascending order of key. Narrow it with `at_least`,
// `greater_than`, `less_than` and `at_most`, and reverse it with `descending`.
pub fn NearSortedMap.iter(self) -> Scan<K, V> {
  claim if @is_valid() {
    result.is_valid()
      and not result.descends()
      and every key: K { identical(result.value_of(key), @value_of(key)) }
  }

  scan.whole(@tree)
}

// Returns the entry with the least key, or none if the map is empty.
pub fn NearSortedMap.first(self) -> read Entry<K, V>? {
  claim if @is_valid() { @is_least(result) }

  proof if @is_valid() { @starts_with_least(@tree.first()) }
  @tree.entry(@tree.first(), 0)
}

// Returns the entry with the greatest key, or none if the map is empty.
pub fn NearSortedMap.last(self) -> read Entry<K, V>? {
  claim if @is_valid() { @is_greatest(result) }

  proof if @is_valid() { @ends_with_greatest(@tree.last()) }
  @tree.entry(@tree.last(), @tree.size_of(@tree.last()) - 1)
}

// Whether a key belongs in a remembered leaf, so that it takes no search from the top.
pub fn NearSortedMap.expects(self, key: K) -> Bool {
  claim if @is_valid() { result == @is_remembered(key) }

  // Leaves are remembered whole, and with one trend there's only the current one.
  claim if @is_valid() { result == @is_remembered(@span_for(key).ceiling) }
  claim if @is_valid() and @options.trends == 1 { result == (@span_for(key) == @current_span()) }
  claim if @others.list.size == 0 { result == @current_span().covers(key) }

  proof if @is_valid() {
    @tree.is_only_leaf(@tree.current)
    @remembers_whole(@tree.place_for(key))
  }

  @tree.current_span.covers(key) or @others.find(key) is not none
}

// Returns the number of leaves that are remembered now.
pub fn NearSortedMap.remembered_count(self) -> Size {
  claim if @is_valid() { 1 <= result <= @options.trends }

  @others.list.size + 1
}

// Returns the counts of hits and misses since the map was made.
pub fn NearSortedMap.predictions(self) -> Predictions {
  claim result.misses == @misses
    and result.moves == @moves
    and result.hits + result.misses == @tally().arrivals

  Predictions { hits: @disorder().arrivals - @misses, misses: @misses, moves: @moves }
}

// Returns how disordered the new keys have been since the map was made. The options don't affect
// it.
pub fn NearSortedMap.disorder(self) -> Disorder {
  claim result.arrivals == @tally().arrivals and result.descents == @tally().descents

  untold = @untold()
  if untold.is_empty() { return @gauge.disorder() }
  @gauge.disorder_after_rising(untold[0].key, untold.size)
}

// Returns the number of entries in each leaf, in order of key. An empty map has one empty leaf.
pub fn NearSortedMap.leaf_sizes(self) -> List<Size> {
  claim if @is_valid() {
    @tree.nth_leaf(result.size - 1).span.ceiling is none
      and every i, size in result { size == @tree.nth_leaf(i).entries.size }
  }

  claim if @is_valid() {
    result.size >= 1
      and every size in result { size <= @options.capacity and (size > 0 or @size == 0) }
  }

  claim if @is_valid() and @is_packed() {
    every i in 0..result.size - 1 { result[i] == @options.level() }
  }

  var sizes = List<Size>(), next: Place? = @tree.first()
  while next is some(place) {
    invariant if @is_valid() {
      (if next is some(it) {
        it == @tree.nth_place(sizes.size)
      } else {
        @tree.nth_leaf(sizes.size - 1).span.ceiling is none
      }) and every i, size in sizes { size == @tree.nth_leaf(i).entries.size }
    }

    invariant if @is_valid() {
      if next is some(it) { @tree.has(it) } else { sizes.size >= 1 }
    }

    invariant if @is_valid() {
      every size in sizes { size <= @options.capacity and (size > 0 or @size == 0) }
    }

    invariant if @is_valid() and @is_packed() {
      every i in 0..sizes.size - Int(next is none) { sizes[i] == @options.level() }
    }

    proof if @is_valid() {
      @tree.is_only_leaf(place)
      @tree.is_only_leaf(@tree.current)
      if @size > 0 { prove @keys.has(@keys.keys()[0]) }
    }

    sizes.push(@tree.size_of(place))
    next = @tree.next(place)
  }

  sizes
}

// Returns the share of the leaves' capacity that's in use, from 0 to 1. It visits every leaf.
pub fn NearSortedMap.occupancy(self) -> F64 {
  F64(@size) / (F64(@leaf_sizes().size) * F64(@options.capacity))
}
