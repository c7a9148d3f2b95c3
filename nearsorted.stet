// An ordered map for keys that arrive almost in order, such as timestamps and serial numbers.

pub module

part map/batch, map/puts, map/misses, map/remembered, map/splits
part terms
part proofs/terms, proofs/nearsorted, proofs/ranges, proofs/trends, proofs/puts
part proofs/misses, proofs/remembered, proofs/splits

import ./bookmarks { Bookmark, Bookmarks }
import ./disorder { Gauge, Tally }
import ./focus { Focus, Marks, Trail }
import ./landings { Landings }
import ./leaf
import ./model { View, fits, is_in_range, value_in }
import ./scan
import ./span { Span }
import ./streaks { Streaks }
import ./tree { Place, Tree }
import ./trend { Trend }

// A key and its value.
pub type Entry<K, V> = leaf.Entry<K, V>

// An iterator over a range of a map's entries.
pub type Scan<K, V> = scan.Scan<K, V>

// How well a map has predicted where its new keys would land.
pub type Predictions = trend.Predictions

// How far from sorted the order was in which a map's keys arrived.
pub type Disorder = disorder.Disorder

pub type Capacity = Size where it >= 4
pub type Percent = Int where 1 <= it <= 100
pub type Patience = trend.Patience
pub type Trends = trend.Trends

pub data Options {
  // The most entries in a leaf.
  capacity: Capacity = 128,

  // How many misses have to land together before a remembered leaf moves to them. A miss is
  // together with the one before it if it lands in the same leaf, or in the next on either side.
  // With one trend they have to be in a row, and with several, other keys may come between them.
  patience: Patience = 4,

  // How full the trend packs the leaves that it passes. The rest is room for stragglers, and at 100
  // each straggler may split a leaf.
  fill_percent: Percent = 90,

  // The most leaves to remember at once, which should be the number of places where keys are
  // rising.
  trends: Trends = 1,
}

// Returns the number of entries in a packed leaf, which is its share of the capacity rounded up.
pub fn Options.level(self) -> Size {
  claim 1 <= result <= @capacity
  claim 100 * (result - 1) < @capacity * @fill_percent <= 100 * result

  (@capacity * @fill_percent).ceil_div(100)
}

// A leaf's entries from one slot up to another.
data Stretch { place: Place, start: Size, end: Size }

const unknown_reserve = 1 << 56

// A map that keeps its keys in the order of their type's `<`.
pub type NearSortedMap<K: Key + Ordered + Copy + Owned, V: Owned> {
  pub readonly options: Options,
  pub readonly size: Size = 0,  // The number of entries.
  tree: Tree<K, V>,
  trend: Trend,
  gauge: Gauge<K> = Gauge.new(),
  batch: Batch = Batch {},

  // The tree, the trend and the batch know of one remembered leaf, the current one. With several
  // trends, that's whichever was last split or moved to, and the others have bookmarks.
  last_hit: Size = 0,  // How many new keys had arrived when the current leaf was last hit.
  others: Bookmarks<K> = Bookmarks.new(),
  streaks: Streaks<K>,

  // While the tree's front has more entries than this, a pop can't call for a merge. It's unknown
  // again whenever a leaf shrinks, since that may be the second one. It stays unknown while the
  // first leaf has a bookmark.
  front_reserve: Size = unknown_reserve,

  // The keys that `size` counts. Only the proofs have this.
  keys: ProofOnly<SpecSet<K>> = proof_only(SpecSet<K>()),
}
  // The other claims are about a valid map, so no method may be added that could spoil one.
  // proved.stet shows that an edit through `get` doesn't either.
  claim every pub method except [get] {
    if (old self).is_valid() { @is_valid() }
  }

// Returns an empty map.
pub fn NearSortedMap.new(options: Options = Options {}) -> NearSortedMap<K, V> {
  claim result.is_valid() and result.options == options and result.size == 0
  claim result.is_packed() and every key: K { result.value_of(key) is none }
  claim result.remembered_count() == 1 and every point: K? { result.is_remembered(point) }
  claim result.tally() == Tally {}
    and result.streak() == 0
    and result.misses() == 0
    and result.moves() == 0

  NearSortedMap {
    options,
    tree: Tree.new(options.capacity),
    trend: Trend.new(options.patience),
    streaks: Streaks.new(options.patience, options.trends),
  }
}

pub fn NearSortedMap.is_empty(self) -> Bool {
  claim if @is_valid() {
    result == every key: K { @value_of(key) is none }
  }

  proof if @is_valid() and @size > 0 { prove @keys.has(@keys.keys()[0]) }
  @size == 0
}

// Returns the value of a key, to read or to edit in place, or none if the key isn't in the map.
pub fn NearSortedMap.get(self, key: K) -> edit V? { @tree.get(key) }

pub fn NearSortedMap.has(self, key: K) -> Bool {
  claim if @is_valid() { result == (@value_of(key) is not none) }

  proof if @is_valid() { @get_finds(key) }
  @get(key) is not none
}

// Sets the value of a key. Returns the value that it replaces, or none if the key is new. Only a
// new key counts as an arrival, so replacing a value changes nothing else.
pub inline fn NearSortedMap.put(edit self, take key: K, take value: V) -> ignorable V? {
  spec was = old self

  claim if was.is_valid() {
    identical(result, was.value_of(key)) and @is_changed(was, key, value)
  }

  claim if was.is_valid() { @has_counted(was, key) }
  claim if was.is_valid() { @has_followed(was, Entry { key, value }) }
  claim if was.is_valid() and @options.trends == 1 { @has_predicted(was, Entry { key, value }) }
  claim if was.is_valid() and was.is_packed() and was.is_below(key) { @is_packed() }

  proof if was.is_valid() { @tree.is_only_leaf(@tree.current) }
  proof if was.is_valid() and was.is_packed() and was.is_below(key) { @appends(key) }
  @keys = proof_only(@keys.with_key(key))
  if @tree.before_gap().size < @batch.limit and @tree.fits_gap(key) {
    @put_in_batch(key, value)
    return none
  }

  if @tree.current_span.covers(key) { return @put_in_current(key, value) }
  if @others.find(key) is some(at) { return @put_in_other(at, key, value) }
  @put_missed(key, value)
}

// Removes a key and returns its value, or returns none if the key isn't in the map.
pub fn NearSortedMap.remove(edit self, key: K) -> ignorable V? {
  spec was = old self

  claim if was.is_valid() {
    identical(result, was.value_of(key)) and @is_changed(was, key, none)
  }

  claim if was.is_valid() { @has_counts_of(was) }
  claim if was.is_valid() { @has_passed_on(was, key) and @has_kept_hits(was) }

  place = @tree.find(key)
  slot = @tree.slot_for(place, key)
  if not (@tree.entry(place, slot) is some(entry) and entry.key == key) { return none }
  @remove_at(place, slot).value
}

// Removes and returns the entry with the least key, or returns none if the map is empty.
pub inline fn NearSortedMap.pop_first(edit self) -> ignorable Entry<K, V>? {
  claim if (old self).is_valid() { @has_popped(old self, result) }
  claim if (old self).is_valid() { @has_counts_of(old self) and @has_kept_hits(old self) }
  claim if (old self).is_valid() and result is some(entry) { @has_passed_on(old self, entry.key) }

  if @tree.front_size() <= @front_reserve { return @pop_first_and_merge() }
  @pop_front()
}

// Removes every entry from one key up to another, which isn't included, and returns how many there
// were. Either limit may be left out. A remembered leaf that loses all its entries is forgotten,
// but if that would leave none, the leaf that takes over its keys is remembered.
pub fn NearSortedMap.remove_range(
  edit self,
  at_least: K? = none,
  less_than: K? = none,
) -> ignorable Size {
  spec was = old self

  claim if was.is_valid() { @has_lost_range(was, at_least, less_than) }
  claim if was.is_valid() {
    result == was.count_in_range(at_least, less_than) and @size == was.size - result
  }

  claim if was.is_valid() and result == 0 { identical(self, was) }
  claim if was.is_valid() {
    @has_counts_of(was) and @remembered_count() <= was.remembered_count()
  }

  claim if was.is_valid() { @remembers_survivors(was) }

  size_before = @size

  // The leaves at the ends may keep some entries, and only merge once those between them are gone.
  // Their places may change by then, so each is listed by a key that it covers.
  var trimmed = List<K>()
  while @first_stretch(at_least, less_than) is some(stretch) {
    invariant if was.is_valid() { @is_part_way(was, at_least, less_than) }
    invariant if was.is_valid() { @has_kept_leaves(was) }
    invariant if was.is_valid() {
      @size < was.size or (identical(self, was) and trimmed.size == 0)
    }

    if stretch.end - stretch.start == @tree.size_of(stretch.place) {
      @throw_away(stretch)
    } else {
      entry = @tree.entry(stretch.place, stretch.start) else panic("a stretch has an entry")
      trimmed.push(entry.key)
      @cut_out(stretch)
    }
  }

  spec cut = self
  for key in trimmed {
    invariant if was.is_valid() {
      @is_valid() and @has_values_of(cut) and @has_counts_of(cut) and @has_kept_leaves(cut)
    }

    @merge_if_sparse(@tree.find(key))
  }

  proof if was.is_valid() {
    @counts_range(was, at_least, less_than)
    @keeps_survivors(was)
  }

  size_before - @size
}

// Returns a scan of all the entries, in ascending order of key. Narrow it with `at_least`,
// `greater_than`, `less_than` and `at_most`, and reverse it with `descending`.
pub fn NearSortedMap.iter(self) -> Scan<K, V> {
  claim if @is_valid() {
    result.is_valid()
      and not result.descends()
      and every key: K { identical(result.value_of(key), @value_of(key)) }
  }

  scan.whole(@tree)
}

// Returns the entry with the least key, or none if the map is empty.
pub fn NearSortedMap.first(self) -> read Entry<K, V>? {
  claim if @is_valid() { @is_least(result) }

  proof if @is_valid() { @starts_with_least(@tree.first()) }
  @tree.entry(@tree.first(), 0)
}

// Returns the entry with the greatest key, or none if the map is empty.
pub fn NearSortedMap.last(self) -> read Entry<K, V>? {
  claim if @is_valid() { @is_greatest(result) }

  proof if @is_valid() { @ends_with_greatest(@tree.last()) }
  @tree.entry(@tree.last(), @tree.size_of(@tree.last()) - 1)
}

// Whether a key belongs in a remembered leaf, so that it takes no search from the top.
pub fn NearSortedMap.expects(self, key: K) -> Bool {
  claim if @is_valid() { result == @is_remembered(key) }

  // Leaves are remembered whole, and with one trend there's only the current one.
  claim if @is_valid() { result == @is_remembered(@span_for(key).ceiling) }
  claim if @is_valid() and @options.trends == 1 { result == (@span_for(key) == @current_span()) }
  claim if @others.list.size == 0 { result == @current_span().covers(key) }

  proof if @is_valid() {
    @tree.is_only_leaf(@tree.current)
    @remembers_whole(@tree.place_for(key))
  }

  @tree.current_span.covers(key) or @others.find(key) is not none
}

// Returns the number of leaves that are remembered now.
pub fn NearSortedMap.remembered_count(self) -> Size {
  claim if @is_valid() { 1 <= result <= @options.trends }

  @others.list.size + 1
}

// Returns the counts of hits and misses since the map was made.
pub fn NearSortedMap.predictions(self) -> Predictions {
  claim result.misses == @misses()
    and result.moves == @moves()
    and result.hits + result.misses == @tally().arrivals

  Predictions {
    hits: @disorder().arrivals - @trend.misses,
    misses: @trend.misses,
    moves: @trend.moves,
  }
}

// Returns how disordered the new keys have been since the map was made. The options don't affect
// it.
pub fn NearSortedMap.disorder(self) -> Disorder {
  claim result.arrivals == @tally().arrivals and result.descents == @tally().descents

  untold = @untold()
  if untold.is_empty() { return @gauge.disorder() }
  @gauge.disorder_after_rising(untold[0].key, untold.size)
}

// Returns the number of entries in each leaf, in order of key. An empty map has one empty leaf.
pub fn NearSortedMap.leaf_sizes(self) -> List<Size> {
  claim if @is_valid() {
    @tree.nth_leaf(result.size - 1).span.ceiling is none
      and every i, size in result { size == @tree.nth_leaf(i).entries.size }
  }

  claim if @is_valid() {
    result.size >= 1
      and every size in result { size <= @options.capacity and (size > 0 or @size == 0) }
  }

  claim if @is_valid() and @is_packed() {
    every i in 0..result.size - 1 { result[i] == @options.level() }
  }

  var sizes = List<Size>(), next: Place? = @tree.first()
  while next is some(place) {
    invariant if @is_valid() {
      (if next is some(it) {
        it == @tree.nth_place(sizes.size)
      } else {
        @tree.nth_leaf(sizes.size - 1).span.ceiling is none
      }) and every i, size in sizes { size == @tree.nth_leaf(i).entries.size }
    }

    invariant if @is_valid() {
      if next is some(it) { @tree.has(it) } else { sizes.size >= 1 }
    }

    invariant if @is_valid() {
      every size in sizes { size <= @options.capacity and (size > 0 or @size == 0) }
    }

    invariant if @is_valid() and @is_packed() {
      every i in 0..sizes.size - Int(next is none) { sizes[i] == @options.level() }
    }

    proof if @is_valid() {
      @tree.is_only_leaf(place)
      @tree.is_only_leaf(@tree.current)
      if @size > 0 { prove @keys.has(@keys.keys()[0]) }
    }

    sizes.push(@tree.size_of(place))
    next = @tree.next(place)
  }

  sizes
}

// Returns the share of the leaves' capacity that's in use, from 0 to 1. It visits every leaf.
pub fn NearSortedMap.occupancy(self) -> F64 {
  F64(@size) / (F64(@leaf_sizes().size) * F64(@options.capacity))
}

inline fn NearSortedMap.pop_front(edit self) -> Entry<K, V>? {
  spec was = old self
  spec is_ready = was.is_valid() and was.tree.front_size() > 1

  claim if is_ready { @has_popped(was, result) }
  claim if is_ready { @has_counts_of(was) }
  claim if is_ready { @current_span() == was.current_span() and @has_hits_of(was) }

  @size -= 1
  popped = @tree.pop_front()
  @keys = proof_only(if popped is some(entry) { @keys.without(entry.key) } else { @keys })
  proof if is_ready {
    was.starts_with_least(was.tree.first())
    @removes(was, was.tree.first(), 0)
  }

  popped
}

fn NearSortedMap.pop_first_and_merge(edit self) -> Entry<K, V>? {
  spec was = old self

  claim if was.is_valid() { @has_popped(was, result) }
  claim if was.is_valid() { @has_counts_of(was) and @has_kept_hits(was) }
  claim if was.is_valid() and result is some(entry) { @has_passed_on(was, entry.key) }

  if @is_empty() { return none }
  first = @tree.first()
  proof if was.is_valid() { was.starts_with_least(first) }
  if first != @tree.current and @tree.next(first) is some(second) {
    @front_reserve = max(@options.capacity / 2 - @tree.size_of(second), 0) + 1
    if @tree.size_of(first) > @front_reserve {
      @tree.open_front()
      proof if was.is_valid() { @tree.restowing_keeps_values(was.tree) }

      // A bookmark has to hear of each pop, so the next one comes back here.
      if @others.has_first() {
        @others.lose(first, 0)
        @front_reserve = unknown_reserve
      }

      prove if was.is_valid() { @is_valid() and @has_hits_of(was) }
      return @pop_front()
    }
  }

  @remove_at(first, 0)
}

fn NearSortedMap.remove_at(edit self, place: Place, slot: Size) -> Entry<K, V> {
  spec was = old self
  spec is_ready = was.is_valid() and was.tree.has(place)

  claim if is_ready {
    identical(some(result), was.tree.leaf_at(place).entries.get(slot))
      and identical(some(result.value), was.value_of(result.key))
      and @is_changed(was, result.key, none)
  }

  claim if is_ready { @has_counts_of(was) }
  claim if is_ready { @has_passed_on(was, result.key) }
  claim if is_ready { @has_kept_hits(was) }

  entry = @take_out(place, slot)
  spec shrunk = self
  prove if is_ready { @is_following() and @has_hits_of(was) }
  prove if is_ready {
    every point: K? { @span_for(point) == was.span_for(point) }
  }

  @merge_if_sparse(place)
  proof if is_ready {
    was.tree.is_only_leaf(place)
    prove shrunk.tree.leaf_at(place).span == was.span_for(entry.key)
    prove @is_settled() and @has_values_of(shrunk) and @has_counts_of(shrunk)
    prove @counts_its_keys()
    prove @is_following()
  }

  entry
}

// This may leave the leaf empty.
inline fn NearSortedMap.take_out(edit self, place: Place, slot: Size) -> Entry<K, V> {
  spec was = old self
  spec leaf = was.tree.leaf_at(place)
  spec is_ready = was.is_settled() and was.counts_its_keys() and was.tree.has(place)

  claim if is_ready {
    identical(some(result), leaf.entries.get(slot))
      and identical(some(result.value), was.value_of(result.key))
      and leaf.span.covers(result.key)
      and @size == was.size - 1
      and every key: K {
        identical(@value_of(key), if key == result.key { none } else { was.value_of(key) })
      }
  }

  claim if is_ready {
    @counts_its_keys()
      and @is_settled_outside(leaf.span)
      and @tree.has_entries(was.tree, place, @tree.leaf_at(place).entries)
      and @tree.leaf_at(place).entries.size < @options.capacity
  }

  claim if is_ready {
    @has_counts_of(was) and @trail().last_hit == was.trail().last_hit
  }

  claim if was.others.is_valid() { @others.has_leaves_of(was.others) }

  if place == @tree.current { @end_batch() }
  prove if is_ready {
    @has_counts_of(was) and @trail() == was.trail() and identical(@tree, was.tree)
  }

  spec told = self
  edit found = @tree.open(place)
  spec opened = @tree
  prove if is_ready {
    opened.is_restowed(was.tree) and identical(found.entries, leaf.entries)
  }

  entry = found.remove(slot)
  prove if is_ready {
    slot < leaf.entries.size and identical(entry, leaf.entries[slot])
  }

  @front_reserve = unknown_reserve
  @size -= 1
  @keys = proof_only(@keys.without(entry.key))
  if place == @tree.current { @trend.landings.lose(slot) } else { @others.lose(place, slot) }
  proof if is_ready {
    @tree.edits_leaf(was.tree, opened, place)
    prove identical(@untold_entries(), told.untold_entries())
    prove @tally() == told.tally()
    @removes(was, place, slot)
    was.tree.is_only_leaf(place)
    prove leaf.is_sound()
  }

  entry
}

// Returns a range's entries in the first leaf that has any, or none if the range is empty.
fn NearSortedMap.first_stretch(self, low: K?, high: K?) -> Stretch? {
  claim if @is_valid() {
    if result is some(stretch) {
      @has_stretch(stretch) and every key: K {
        if @is_in_stretch(key, stretch) { is_in_range(key, low, high) }
      }
    } else {
      every key: K {
        if is_in_range(key, low, high) { @value_of(key) is none }
      }
    }
  }

  var place = if low is some(key) { @tree.find(key) } else { @tree.first() }
  var start: Size = if low is some(key) { @tree.slot_for(place, key) } else { 0 }
  prove if @is_valid() { @has_cut_at(place, start, low) }
  if start == @tree.size_of(place) {
    proof if @is_valid() { @steps_over(place, low) }
    (place, start) = (try @tree.next(place), 0)
  }

  proof if @is_valid() {
    @tree.is_only_leaf(place)
    prove @tree.leaf_at(place).is_sound()
  }

  end = if high is some(key) { @tree.slot_for(place, key) } else { @tree.size_of(place) }
  proof if @is_valid() { @finds_stretch(Stretch { place, start, end }, low, high) }
  if start < end { Stretch { place, start, end } } else { none }
}

// This may leave the leaf empty.
fn NearSortedMap.cut_out(edit self, stretch: Stretch) {
  spec was = old self
  spec leaf = was.tree.leaf_at(stretch.place)
  spec is_ready = was.is_valid() and was.has_stretch(stretch)

  claim if is_ready { @has_lost_stretch(was, stretch) }
  claim if is_ready {
    @is_settled_outside(leaf.span)
      and @tree.has_entries(
        was.tree,
        stretch.place,
        leaf.without(stretch.start, stretch.end).entries,
      )
      and (stretch.end - stretch.start == leaf.entries.size or @is_settled())
  }

  claim if is_ready { @has_counts_of(was) }
  claim if is_ready { @is_following() and @has_hits_of(was) }

  Stretch { place, start, end } = stretch
  if place == @tree.current { @end_batch() }
  prove if is_ready {
    @has_counts_of(was) and @trail() == was.trail() and identical(@tree, was.tree)
  }

  spec told = self
  edit found = @tree.open(place)
  spec opened = @tree
  prove if is_ready {
    opened.is_restowed(was.tree) and identical(found.entries, leaf.entries)
  }

  found.remove_range(start, end)
  @front_reserve = unknown_reserve
  @size -= end - start
  @keys = proof_only(leaf.keys_without(@keys, start, end))
  if place == @tree.current {
    @trend.landings.lose(start, end - start)
  } else {
    @others.lose(place, start, end - start)
  }

  proof if is_ready {
    @tree.edits_leaf(was.tree, opened, place)
    prove identical(@untold_entries(), told.untold_entries())
    prove @tally() == told.tally()
    @removes_stretch(was, stretch)
  }
}

// Removes a stretch that's a whole leaf, and leaves its keys to a neighbor.
fn NearSortedMap.throw_away(edit self, whole: Stretch) {
  spec was = old self
  spec leaf = was.tree.leaf_at(whole.place)
  spec is_ready =
    was.is_valid() and was.has_stretch(whole) and whole.end - whole.start == leaf.entries.size

  claim if is_ready { @is_valid() and @has_lost_stretch(was, whole) }
  claim if is_ready { @has_counts_of(was) }
  claim if is_ready { @has_kept_leaves(was) }

  proof if is_ready { @tree.is_only_leaf(whole.place) }
  @cut_out(whole)
  prove if is_ready {
    every key: K {
      if leaf.span.covers(key) { @value_of(key) is none }
    }
  }

  @forget(whole.place)
  prove if is_ready { @has_kept_leaves(was) }
  @merge_if_sparse(whole.place)
}

fn NearSortedMap.merge_if_sparse(edit self, place: Place) {
  spec was = old self
  spec leaf = was.tree.leaf_at(place)
  spec is_ready = was.tree.has(place)
    and was.is_settled_outside(leaf.span)
    and was.has_sound_bookmarks()
    and leaf.entries.size <= was.options.capacity

  claim if is_ready { @is_settled() and @has_values_of(was) }
  claim if is_ready { @has_counts_of(was) }
  claim if is_ready { @has_passed_on_at(was, leaf.span) }
  claim if is_ready { @has_wider_leaves(was) }
  claim if is_ready { @has_sound_bookmarks() and @has_kept_hits(was) }

  proof if is_ready {
    @tree.is_only_leaf(place)
    if @tree.has(@tree.after(place)) { @tree.is_only_leaf(@tree.after(place)) }
    if @tree.has(@tree.before(place)) { @tree.is_only_leaf(@tree.before(place)) }
  }

  if @tree.next(place) is some(next) and @should_merge(place, next) {
    @merge(place, next)
  } else if @tree.previous(place) is some(previous) and @should_merge(previous, place) {
    @merge(previous, place)
  }
}

// Scans rely on there being no empty leaves. Other leaves merge only if the result has plenty of
// room, so that a few more puts don't split it again.
fn NearSortedMap.should_merge(self, lower: Place, upper: Place) -> Bool {
  (a, b) = (@tree.size_of(lower), @tree.size_of(upper))
  a == 0 or b == 0 or a + b <= @options.capacity / 2
}

fn NearSortedMap.merge(edit self, lower: Place, upper: Place) {
  spec was = old self
  spec joined = was.tree.leaf_at(lower).joined(was.tree.leaf_at(upper))
  spec is_ready = was.tree.are_neighbors(lower, upper)
    and upper == was.tree.after(lower)
    and was.is_settled_outside(joined.span)
    and joined.is_tidy(was.options.capacity)
    and was.has_sound_bookmarks()
  spec low = was.tree.leaf_at(lower).span
  spec lower_hit = was.last_hit_for(low.ceiling)
  spec upper_hit = was.last_hit_for(joined.span.ceiling)

  claim if is_ready { @is_settled() and @has_values_of(was) }
  claim if is_ready { @has_counts_of(was) }
  claim if is_ready { @has_sound_bookmarks() and @has_kept_hits(was) }
  claim if is_ready { @has_wider_leaves(was) }

  // If both were remembered, the result counts once, with the later of their last hits.
  claim if is_ready {
    @remembered_count() == was.remembered_count() - Int(min(lower_hit, upper_hit) >= 0)
      and every point: K? {
        @last_hit_for(point)
          == if joined.span.reaches(point) {
            max(lower_hit, upper_hit)
          } else {
            was.last_hit_for(point)
          }
      }
  }

  claim if is_ready and was.others.list.size == 0 {
    @current_span()
      == if lower == was.tree.current or upper == was.tree.current {
        joined.span
      } else {
        was.current_span()
      }
  }

  @keep_later_of(lower, upper)
  spec kept = self
  if lower == @tree.current or upper == @tree.current { @end_batch() }
  if upper == @tree.current { @trend.landings.gain(@tree.size_of(lower)) }
  @others.gain(upper, @tree.size_of(lower))
  spec stale = self
  @tree.merge_into_next(lower)
  @others.refresh(@tree)
  proof if is_ready {
    @tree.merging_keeps_values(kept.tree, lower, upper)
    kept.tree.is_only_leaf(lower)
    kept.tree.is_only_leaf(upper)
    kept.tree.is_only_leaf(kept.tree.current)
    if lower != kept.tree.current and upper != kept.tree.current {
      @keeps_current(kept, joined, joined)
    }

    prove stale.has_sound_bookmarks() and stale.has_hits_of(kept)
    @merges_trails(stale, lower, upper)
    was.tree.is_only_leaf(lower)
    was.tree.is_only_leaf(upper)
    prove max(stale.last_hit_for(low.ceiling), stale.last_hit_for(joined.span.ceiling))
      == max(lower_hit, upper_hit)
    prove every point: K? {
      @last_hit_for(point)
        == if joined.span.reaches(point) {
          max(lower_hit, upper_hit)
        } else {
          was.last_hit_for(point)
        }
    }

    @widens(was, lower, upper)
  }
}

// If both of two leaves are remembered, forgets the one whose last hit was earlier.
fn NearSortedMap.keep_later_of(edit self, lower: Place, upper: Place) {
  spec was = old self
  spec low = was.tree.leaf_at(lower).span
  spec high = was.tree.leaf_at(upper).span
  spec are_both = was.is_remembered(low.ceiling) and was.is_remembered(high.ceiling)
  spec dropped = if was.last_hit_for(low.ceiling) < was.last_hit_for(high.ceiling) {
    low
  } else {
    high
  }

  spec is_ready =
    was.is_consistent() and was.has_sound_bookmarks() and was.tree.are_neighbors(lower, upper)

  claim if is_ready {
    @is_consistent()
      and @has_sound_bookmarks()
      and @has_values_of(was)
      and @tree.has_places_of(was.tree)
  }

  claim if is_ready { @has_counts_of(was) }
  claim if is_ready {
    @others.list.size == was.others.list.size - Int(are_both) and every point: K? {
      @last_hit_for(point)
        == if are_both and dropped.reaches(point) { -1 } else { was.last_hit_for(point) }
    }
  }

  claim if was.others.list.size == 0 { identical(self, was) }

  proof if is_ready {
    @tree.is_only_leaf(lower)
    @tree.is_only_leaf(upper)
    @tree.is_only_leaf(@tree.current)
    @others.finds_place(@tree, lower)
    @others.finds_place(@tree, upper)
  }

  if @others.list.is_empty() { return }
  @tell_batch()
  lower_hit = @last_hit_of(lower) else return
  upper_hit = @last_hit_of(upper) else return
  (earlier, later) = if lower_hit < upper_hit { (lower, upper) } else { (upper, lower) }

  // Only a bookmark can be dropped, so the current leaf has to give way first.
  if earlier == @tree.current and @others.position_of(later) is some(at) { @turn_to_other(at) }

  spec turned = self
  proof if is_ready {
    prove @is_consistent()
      and @has_sound_bookmarks()
      and @has_values_of(was)
      and @has_counts_of(was)
    prove @tree.has_places_of(was.tree) and @has_hits_of(was)
    prove are_both and earlier != @tree.current and @tree.leaf_at(earlier).span == dropped
    @others.finds_place(@tree, earlier)
    @tree.is_only_leaf(earlier)
    @tree.is_only_leaf(@tree.current)
    prove @others.position_of(earlier) is not none
  }

  if @others.position_of(earlier) is some(at) {
    @others.remove(at)
    proof if is_ready { @drops_bookmark(turned, turned.others.list[at]) }
  }
}
