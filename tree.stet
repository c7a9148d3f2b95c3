// A B+ tree: a chain of twigs that hold the leaves in order of key, and an index over the twigs. It
// keeps them in step, and leaves it to its caller to say when and where a leaf splits, and which
// leaf is the current one, which a put can reach without a search.
part proofs/tree

import ./index { Fanout, Index }
import ./leaf { Entry, Leaf, Reversed, count_less, prefetch_all }
import ./model { View, fits, is_revalued, is_rising, slot_of, value_in, value_in_both }
import ./span { Span }
import ./twig { Twig }

// A wider twig would take too long to prefetch, and to seal or unseal.
const max_fanout = 128

pub type TwigId = index of Tree.links

// Where a leaf is. It's only good until the next split or merge.
pub data Place { twig: TwigId, at: Size }

// Some of a leaf's entries that are stored together, starting at a slot.
pub data Part<K, V> { entries: [Entry<K, V>], start: Size, is_reversed: Bool }

pub type Tree<K: Key + Ordered + Copy + Owned, V: Owned> {
  // The current leaf is kept here, where a put reaches it directly. Its twig holds an empty one.
  // During a batch it's parted at a gap, and the entries after the gap are in `ahead`.
  behind: Leaf<K, V> = Leaf.new(),
  ahead: Reversed<K, V> = Reversed.new(),
  pub readonly current_span: Span<K> = Span {},
  pub readonly current: Place,

  // If this isn't empty, it has all of the first leaf's entries. That's never the current leaf.
  front: Reversed<K, V> = Reversed.new(),

  capacity: Size,  // The most entries in a leaf.
  fanout: Fanout,  // The most leaves in a twig.
  links: List<Link<K, V>>,
  vacant: List<TwigId> = [],  // Links that a merge has freed, for a split to reuse.
  index: Index<K, TwigId>,
  first_twig: TwigId,
  // This never changes, since the upper part keeps its id in a split or a merge.
  last_twig: TwigId,
}

type Link<K: Key + Ordered + Copy + Owned, V: Owned> {
  twig: Twig<K, V>,
  previous: TwigId? = none,
  next: TwigId? = none,
}

// Returns a tree with one empty leaf, which is current.
pub fn Tree.new(capacity: Fanout) -> Tree<K, V> {
  claim result.is_valid() and result.current_span == Span {}
  claim result.before_gap().size == 0 and result.front_size() == 0
  claim every point: K? {
    identical(result.leaf_for(point), View<K, V> { span: Span {}, entries: [] })
  }

  fanout = min(capacity, max_fanout)
  only = TwigId(0)
  Tree {
    current: Place { twig: only, at: 0 },
    capacity,
    fanout,
    links: [Link { twig: Twig.new() }],
    index: Index.new(fanout),
    first_twig: only,
    last_twig: only,
  }
}

// The caller may change the leaf's entries, but only the tree may change the keys that it covers.
pub inline fn Tree.open(edit self, place: Place) -> edit Leaf<K, V> {
  // The current leaf is never in a sealed twig, or turned around.
  if place == @current {
    @close_gap()
    return @behind
  }

  @straighten(place)
  @twig(place.twig).leaf(place.at)
}

// Parts the current leaf at a slot, so that keys can be added there without moving others. Any
// other change to the leaf closes the gap.
pub fn Tree.open_gap(edit self, slot: Size) {
  claim if (old self).is_valid() {
    @is_restowed(old self)
      and @before_gap().size == min(slot, @leaf_at(@current).entries.size)
      and @front_size() == (old self).front_size()
  }

  @close_gap()
  if slot < @behind.size() { @ahead = Reversed.of(@behind.split_upper(slot)) }
  proof if (old self).is_valid() { @restows(old self) }
}

// Returns the current leaf's entries up to the gap.
pub inline fn Tree.before_gap(self) -> [Entry<K, V>] { @behind.entries }

// Whether a key is new and belongs in the gap, which has to have an entry before it.
pub inline fn Tree.fits_gap(self, key: K) -> Bool {
  spec entries = @leaf_at(@current).entries
  spec slot = @before_gap().size

  claim if result and @is_valid() and @leaf_at(@current).is_sound() {
    slot >= 1 and @current_span.covers(key) and fits(entries, slot, key)
  }

  @behind.entries[@behind.size() - 1].key < key
    and if @ahead.entries.last() is some(next) {
      key < next.key
    } else {
      not (@current_span.ceiling is some(high) and high < key)
    }
}

pub inline fn Tree.push_at_gap(edit self, take entry: Entry<K, V>) {
  spec was = old self
  spec leaf = was.leaf_at(was.current)
  spec slot = was.before_gap().size

  claim identical(@before_gap(), was.before_gap() + [entry])
  claim if was.is_valid() {
    slot <= leaf.entries.size
      and @has_entries(was, was.current, leaf.entries[..slot] + [entry] + leaf.entries[slot..])
  }

  @behind.push(entry)
}

// Returns the value of a key, to read or to edit in place.
pub inline fn Tree.get(self, key: K) -> edit V? {
  if @front.spans(key) {
    @front.get(key)
  } else if @ahead.spans(key) {
    @ahead.get(key)
  } else if @current_span.covers(key) {
    @behind.get(key)
  } else if @twig(@current.twig).span.covers(key) {
    @twig(@current.twig).get_recent(key)
  } else {
    @twig(@index.find(key) else @last_twig).get_old(key)
  }
}

pub inline fn Tree.size_of(self, place: Place) -> Size {
  claim if @is_valid() and @has(place) { result == @leaf_at(place).entries.size }

  @rising_part(place).size + @reversed_part(place).size
}

// Returns the part of a leaf that has a slot.
pub inline fn Tree.part_at(self, place: Place, slot: Int) -> Part<K, V> {
  spec entries = @leaf_at(place).entries

  claim if @is_valid() and @has(place) and 0 <= slot < entries.size {
    result.start <= slot < result.start + result.entries.size <= entries.size
      and identical(
        if result.is_reversed { result.entries.reversed() } else { result.entries },
        entries[result.start..result.start + result.entries.size],
      )
  }

  rising = @rising_part(place)
  if slot < rising.size {
    return Part { entries: rising, start: 0, is_reversed: false }
  }

  Part { entries: @reversed_part(place), start: rising.size, is_reversed: true }
}

// Returns the entry that has this many lesser ones in its leaf.
pub fn Tree.entry(self, place: Place, slot: Int) -> read Entry<K, V>? {
  claim if @is_valid() and @has(place) { identical(result, @leaf_at(place).entries.get(slot)) }

  part = @part_at(place, slot)
  part.entries.get(if part.is_reversed { part.start + part.entries.size - 1 - slot } else { slot })
}

// Returns the number of a leaf's keys that are less than this one.
pub fn Tree.slot_for(self, place: Place, key: K) -> Size {
  spec entries = @leaf_at(place).entries

  claim if @is_valid() and @has(place) and is_rising(entries) {
    result <= entries.size and every i, entry in entries { (i < result) == (entry.key < key) }
  }

  @prefetch(place)
  reversed = @reversed_part(place)
  count_less(@rising_part(place), key)
    + reversed.size
    - reversed.partition_point(entry => key <= entry.key)
}

pub inline fn Tree.prefetch(self, place: Place) { prefetch_all(@rising_part(place)) }

// Turns the first leaf around for popping, if it isn't already. Any other change turns it back.
pub fn Tree.open_front(edit self) {
  require @first() != @current

  claim if (old self).is_valid() {
    @is_restowed(old self)
      and @has_gap_of(old self)
      and @front_size() == @leaf_at(@first()).entries.size
  }

  if @front.size() > 0 { return }
  @twig(@first_twig).unseal()
  spec unsealed = @links[@first_twig].twig
  @front = Reversed.of(replace(edit @leaf(@first()), Leaf.new()))
  proof if (old self).is_valid() {
    @links[@first_twig].twig.edits_leaf(unsealed, 0)
    @restows(old self)
  }

  if @next(@first()) is some(second) { @prefetch(second) }
}

pub inline fn Tree.front_size(self) -> Size { @front.size() }

pub inline fn Tree.pop_front(edit self) -> Entry<K, V>? {
  spec was = old self
  spec entries = was.leaf_at(was.first()).entries

  claim if was.is_valid() and was.front_size() > 0 {
    was.first() != was.current
      and entries.size == was.front_size()
      and identical(result, entries.first())
      and @has_entries(was, was.first(), entries[1..])
      and @has_gap_of(was)
  }

  popped = @front.pop()
  proof if (old self).is_valid() and (old self).front_size() > 0 {
    @changes_entries(old self, @first())
  }

  popped
}

pub fn Tree.first(self) -> Place {
  claim if @is_valid() { @has(result) and @leaf_at(result).span.floor is none }

  Place { twig: @first_twig, at: 0 }
}

pub fn Tree.last(self) -> Place {
  claim if @is_valid() { @has(result) and @leaf_at(result).span.ceiling is none }

  @last_in(@last_twig)
}

pub inline fn Tree.previous(self, place: Place) -> Place? {
  claim if @is_valid() and @has(place) {
    if result is some(previous) {
      @are_neighbors(previous, place) and previous == @before(place) and @after(previous) == place
    } else {
      @leaf_at(place).span.floor is none
    }
  }

  proof if @is_valid() and @has(place) { @is_linked(place.twig) }
  if place.at > 0 { return Place { ..place, at: place.at - 1 } }
  @last_in(try @links[place.twig].previous)
}

pub inline fn Tree.next(self, place: Place) -> Place? {
  claim if @is_valid() and @has(place) {
    if result is some(next) {
      @are_neighbors(place, next) and next == @after(place) and @before(next) == place
    } else {
      @leaf_at(place).span.ceiling is none
    }
  }

  proof if @is_valid() and @has(place) { @is_linked(place.twig) }
  if place.at + 1 < @twig(place.twig).size() { return Place { ..place, at: place.at + 1 } }
  Place { twig: try @links[place.twig].next, at: 0 }
}

pub fn Tree.floor_of(self, place: Place) -> read K? { @twig(place.twig).floor_of(place.at) }

pub fn Tree.ceiling_of(self, place: Place) -> read K? { @twig(place.twig).ceiling_of(place.at) }

pub fn Tree.span_at(self, place: Place) -> Span<K> {
  claim if @has(place) { result == @leaf_at(place).span }

  Span { floor: @floor_of(place), ceiling: @ceiling_of(place) }
}

// Whether the leaf with this span is still at a place that's from before a split or a merge.
pub inline fn Tree.has_leaf(self, place: Place, span: Span<K>) -> Bool {
  claim result == (@has(place) and @leaf_at(place).span == span)

  twig = @twig(place.twig)
  not twig.is_spent()
    and place.at < twig.size()
    and @floor_of(place) == span.floor
    and @ceiling_of(place) == span.ceiling
}

// Returns the keys that belong in this leaf, or in the next on either side.
pub fn Tree.span_around(self, place: Place) -> Span<K> {
  claim if @is_valid() and @has(place) { result == @around(place) }
  claim every key: K {
    if @is_valid() and @has(place) {
      result.covers(key) == @leaf_at(place).span.is_near(@leaf_for(key).span)
    }
  } by {
    if @is_valid() and @has(place) { @finds_neighbors(place, key) }
  }

  Span {
    floor: @floor_of(@previous(place) else place),
    ceiling: @ceiling_of(@next(place) else place),
  }
}

// Whether `span_around` would cover a key. This looks for no neighbor that it doesn't need, and
// builds no span. With one trend, using that instead took 3% more instructions for shuffled keys.
pub fn Tree.is_near(self, place: Place, key: K) -> Bool {
  claim if @is_valid() and @has(place) {
    result == @leaf_at(place).span.is_near(@leaf_for(key).span)
  }

  proof if @is_valid() and @has(place) {
    @finds_neighbors(place, key)
    prove @span_around(place) == @around(place)
  }

  not (@floor_of(@previous(place) else place) is some(low) and key <= low)
    and not (@ceiling_of(@next(place) else place) is some(high) and high < key)
}

// Returns the leaf that covers a key. Recent keys are in the current leaf's twig, so they skip
// the index.
pub inline fn Tree.find(self, key: K) -> Place {
  claim if @is_valid() { result == @place_for(key) }

  var id = @current.twig
  if not @twig(id).span.covers(key) {
    id = @index.find(key) else @last_twig
    @twig(id).prefetch()
  }

  place = Place { twig: id, at: @twig(id).find(key) }
  proof if @is_valid() { @finds_twig(key) }

  place
}

pub fn Tree.make_current(edit self, place: Place) {
  claim if (old self).is_valid() and (old self).has(place) {
    @has_places_of(old self) and @current == place and @is_straight(place)
  }

  claim @front.entries.size == 0 or identical(@front, old @front)

  @close_gap()
  @straighten(place)
  spec straight = self
  swap(edit @behind, edit @links[@current.twig].twig.leaf(@current.at))
  spec between = self
  swap(edit @behind, edit @links[place.twig].twig.leaf(place.at))
  @current = place
  @behind.make_room(@capacity + 1)
  @refresh_span()
  proof if (old self).is_valid() and (old self).has(place) {
    id = straight.current.twig
    between.links[id].twig.edits_leaf(straight.links[id].twig, straight.current.at)
    @links[place.twig].twig.edits_leaf(between.links[place.twig].twig, place.at)

    // The two swaps change no span.
    prove @has_spans_of(straight) and @has_valid_twigs()

    // They move those two leaves' entries, and no others. The cases shorten the search.
    prove every it: Place {
      if straight.has(it) { identical(@entries_at(it), straight.entries_at(it)) }
    } by {
      cases it == place
      cases it == straight.current
    }

    @restows(straight)
  }
}

// Moves a leaf's first few entries to a new leaf before it.
pub fn Tree.split(edit self, place: Place, count: Size) {
  spec was = old self
  spec leaf = was.leaf_at(place)

  claim if was.is_valid() and was.has(place) and leaf.is_sound() and count < leaf.entries.size {
    count >= 1
      and @has_new_leaves(was, leaf.lower(count), leaf.upper(count))
      and if place == was.current {
        @current_span == leaf.upper(count).span
      } else {
        @current_span == was.current_span and @has_gap_of(was)
      }
  }

  lower = @take_lower(place, count)
  ceiling = copy lower.entries[count - 1].key
  @insert_leaf(place, lower, ceiling)
  proof if was.is_valid() and was.has(place) and leaf.is_sound() and count < leaf.entries.size {
    leaf.cuts(count)
    prove @has_new_leaves(was, leaf.lower(count), leaf.upper(count))
  }

  if @twig(place.twig).size() > @fanout { @split_grown_twig(place.twig) }
}

// Moves a leaf's first few entries to the end of the leaf before it.
pub fn Tree.pass_back(edit self, place: Place, count: Size) {
  spec was = old self
  spec leaf = was.leaf_at(place)
  spec is_ready =
    was.is_valid() and place == was.current and leaf.is_sound() and count < leaf.entries.size

  claim if is_ready {
    count >= 1
      and was.are_neighbors(was.before(place), place)
      and @current_span == leaf.upper(count).span
      and @has_new_leaves(
        was,
        was.leaf_at(was.before(place)).joined(leaf.lower(count)),
        leaf.upper(count),
      )
  }

  previous = @previous(place) else panic("the first leaf has nowhere to pass entries")
  moved = @take_lower(place, count)
  ceiling = copy moved.entries[count - 1].key
  @extend(previous, moved)
  proof if is_ready {
    leaf.cuts(count)
    was.is_only_leaf(place)
    was.is_only_leaf(previous)
  }

  prove if is_ready {
    identical(@leaf_at(previous).entries, was.leaf_at(previous).entries + leaf.lower(count).entries)
      and identical(@leaf_at(place).entries, leaf.upper(count).entries)
      and @leaf_at(previous).span == was.leaf_at(previous).span
      and @leaf_at(place).span == leaf.span
  }

  prove if is_ready {
    @are_neighbors(previous, place) and previous == @before(place)
  }

  @move_boundary(previous, place, ceiling)
}

// Merges a leaf with the one after it. If either was current, the result is.
pub fn Tree.merge_into_next(edit self, place: Place) {
  spec was = old self
  spec next = was.after(place)
  spec is_ready = was.is_valid() and was.are_neighbors(place, next)

  claim if is_ready { @has_merged(was, place, next) }

  @straighten(place)
  proof if is_ready { was.has_one_next(place, next, self) }
  lower = @gather_with_next(place)
  proof if is_ready {
    was.is_only_leaf(place)
    was.is_only_leaf(next)
    was.is_only_leaf(was.current)
    @is_only_leaf(lower)
    @is_only_leaf(@after(lower))
    @is_only_leaf(@current)
    prove (@current == lower) == (was.current == place)
    prove (@current == @after(lower)) == (was.current == next)
  }

  @merge_in_twig(lower)
  @regroup(lower.twig)
}

// A leaf's entries are its rising part, followed by its reversed part.
inline fn Tree.rising_part(self, place: Place) -> [Entry<K, V>] {
  claim if @is_laid_out() and @has(place) { identical(result, @rising_at(place)) }

  if place == @current { @behind.entries } else { @twig(place.twig).entries(place.at) }
}

inline fn Tree.reversed_part(self, place: Place) -> [Entry<K, V>] {
  if place == @current { return @ahead.entries }
  if place == @first() { @front.entries } else { [] }
}

inline fn Tree.leaf(self, place: Place) -> edit Leaf<K, V> {
  if place == @current { @behind } else { @twig(place.twig).leaf(place.at) }
}

// Puts all of a leaf's entries back in one list, in rising order.
inline fn Tree.straighten(edit self, place: Place) {
  claim if (old self).is_valid() and (old self).has(place) {
    @is_restowed(old self) and @is_straight(place) and (place == @current or @has_gap_of(old self))
  }

  claim @front.entries.size == 0 or identical(@front, old @front)

  if place == @current { @close_gap() }
  spec closed = self
  @twig(place.twig).unseal()
  proof if (old self).is_valid() and (old self).has(place) { @restows(closed) }
  if place == @first() and @front.size() > 0 { @restore_front() }
}

inline fn Tree.close_gap(edit self) {
  claim @ahead.entries.size == 0
    and identical(self, Tree { ..old self, behind: @behind, ahead: @ahead })
  claim if (old self).is_valid() { @is_restowed(old self) }

  if @ahead.size() > 0 { @restore_ahead() }
  proof if (old self).is_valid() { @restows(old self) }
}

fn Tree.restore_ahead(edit self) {
  @behind.append(replace(edit @ahead, Reversed.new()).into_leaf())
}

fn Tree.restore_front(edit self) {
  claim @front.entries.size == 0 and @has_gap_of(old self)
  claim if (old self).is_valid()
      and old @front.entries.size > 0
      and not (old self).links[@first_twig].twig.is_sealed() {
    @is_restowed(old self) and not @links[@first_twig].twig.is_sealed()
  }

  @twig(@first_twig).leaf(0) = replace(edit @front, Reversed.new()).into_leaf()
  proof if (old self).is_valid()
      and old @front.entries.size > 0
      and not (old self).links[@first_twig].twig.is_sealed() {
    @restows(old self)
  }
}

fn Tree.twig(self, id: TwigId) -> edit Twig<K, V> { @links[id].twig }

fn Tree.last_in(self, id: TwigId) -> Place { Place { twig: id, at: @twig(id).size() - 1 } }

fn Tree.twig_ceiling(self, id: TwigId) -> K {
  @twig(id).span.ceiling else panic("only the last twig has no ceiling")
}

fn Tree.refresh_span(edit self) {
  claim identical(self, Tree { ..old self, current_span: @current_span })
  claim if @has(@current) {
    @current_span == @links[@current.twig].twig.span_at(@current.at)
  }

  @current_span = @span_at(@current)
}

// Takes out a leaf's first few entries, and leaves its span as it is.
fn Tree.take_lower(edit self, place: Place, count: Size) -> Leaf<K, V> {
  spec was = old self
  spec entries = was.leaf_at(place).entries

  claim if was.is_valid() and was.has(place) {
    1 <= count <= entries.size
      and identical(result.entries, entries[..count])
      and @has_entries(was, place, entries[count..])
      and @is_straight(place)
      and (place == @current or @has_gap_of(was))
  }

  @straighten(place)
  spec straight = self
  lower = @leaf(place).split_lower(count)
  proof if was.is_valid() and was.has(place) {
    straight.opens(was, place)
    @edits_leaf(was, straight, place)
  }

  lower
}

// Adds entries to the end of a leaf, and leaves its span as it is.
fn Tree.extend(edit self, place: Place, take more: Leaf<K, V>) {
  spec was = old self

  claim if was.is_valid() and was.has(place) {
    @has_entries(was, place, was.leaf_at(place).entries + more.entries)
  }

  @straighten(place)
  spec straight = self
  @leaf(place).append(more)
  proof if was.is_valid() and was.has(place) {
    straight.opens(was, place)
    @edits_leaf(was, straight, place)
  }
}

// Gives a leaf the keys of the next one up to a ceiling.
fn Tree.move_boundary(edit self, lower: Place, upper: Place, ceiling: K) {
  spec was = old self
  spec first = View<K, V> {
    ..was.leaf_at(lower),
    span: Span { ..was.leaf_at(lower).span, ceiling },
  }

  spec second = View<K, V> {
    ..was.leaf_at(upper),
    span: Span { ..was.leaf_at(upper).span, floor: ceiling },
  }

  spec is_ready = was.is_valid()
    and was.are_neighbors(lower, upper)
    and upper == was.current
    and lower == was.before(upper)
    and was.leaf_at(upper).span.parts_at(ceiling)

  claim if is_ready {
    @has_new_leaves(was, first, second) and @current_span == second.span
  }

  if lower.twig != upper.twig {
    proof if is_ready { was.can_raise(lower.twig, upper.twig, ceiling) }
    @index.raise(@twig_ceiling(lower.twig), ceiling)
    @twig(upper.twig).set_floor(ceiling)
  }

  @twig(lower.twig).set_ceiling_of(lower.at, ceiling)
  @refresh_span()
  proof if is_ready {
    was.is_linked(upper.twig)
    prove @links[lower.twig].twig.is_valid() and @links[upper.twig].twig.is_valid()
    @links[lower.twig].twig.spans_within(0)
    @links[upper.twig].twig.spans_within(0)
    if lower.twig == upper.twig {
      @keeps_chain(was)
    } else {
      @raises_chain(was, lower.twig, upper.twig, ceiling)
    }

    @moves_boundary(was, lower, upper, ceiling)
  }
}

// Adds a leaf before a straightened one, and gives it that one's keys up to a ceiling.
fn Tree.insert_leaf(edit self, place: Place, take lower: Leaf<K, V>, take ceiling: K) {
  spec was = old self
  spec leaf = was.leaf_at(place)
  spec first = View<K, V> {
    span: Span { ..leaf.span, ceiling: old ceiling },
    entries: (old lower).entries,
  }

  spec second = View<K, V> { span: Span { ..leaf.span, floor: old ceiling }, entries: leaf.entries }

  claim if was.is_valid() and was.is_straight(place) and leaf.span.parts_at(ceiling) {
    @has_new_leaves(was, first, second)
      and @has_gap_of(was)
      and @is_open(place.twig)
      and @current_span == if place == was.current { second.span } else { was.current_span }
  }

  @twig(place.twig).insert(place.at, lower, ceiling)
  if @current.twig == place.twig and @current.at >= place.at { @current.at += 1 }
  @refresh_span()
  proof if was.is_valid() and was.is_straight(place) and leaf.span.parts_at(old ceiling) {
    @links[place.twig].twig.spans_within(0)
    @keeps_chain(was)
    prove @is_valid()
    next = Place { ..place, at: place.at + 1 }
    prove identical(@leaf_at(place), first) and identical(@leaf_at(next), second)
    prove every it: Place {
      if was.has(it) and it != place {
        @has(shifted(it, place, 1)) and identical(@leaf_at(shifted(it, place, 1)), was.leaf_at(it))
      }
    } by {
      cases it.twig == place.twig
      @moves_leaf(was, it, shifted(it, place, 1))
    }

    @is_only_leaf(place)
    @is_only_leaf(next)
    prove every point: K? {
      leaf.span.reaches(point) or identical(@leaf_for(point), was.leaf_for(point))
    } by {
      @is_only_leaf(shifted(was.place_for(point), place, 1))
    }

    prove place == was.current or @current == shifted(was.current, place, 1)
  }
}

// Puts a straightened leaf in the same twig as the one after it, and returns its place there.
fn Tree.gather_with_next(edit self, place: Place) -> Place {
  spec was = old self
  spec is_ready =
    was.is_valid() and was.is_straight(place) and was.are_neighbors(place, was.after(place))

  claim if is_ready {
    @is_regrouped(was)
      and @is_straight(result)
      and result.at + 1 < @links[result.twig].twig.count()
      and identical(@leaf_at(result), was.leaf_at(place))
      and identical(@leaf_at(@after(result)), was.leaf_at(was.after(place)))
  }

  if place.at < @twig(place.twig).size() - 1 { return place }
  joined = Place { ..place, twig: @join_next_twig(place.twig) }
  proof if is_ready {
    was.is_linked(place.twig)
    was.is_only_leaf(place)
    was.is_only_leaf(was.current)
    @is_only_leaf(joined)
  }

  joined
}

// Merges a straightened leaf with the one after it, which is in the same twig.
fn Tree.merge_in_twig(edit self, lower: Place) {
  spec was = old self
  spec next = was.after(lower)
  spec is_ready =
    was.is_valid() and was.is_straight(lower) and lower.at + 1 < was.links[lower.twig].twig.count()

  claim if is_ready { @has_merged(was, lower, next) and @is_open(lower.twig) }

  upper = Place { ..lower, at: lower.at + 1 }
  if @current == lower { @make_current(upper) }
  @straighten(upper)
  @absorb_leaf(lower)
}

fn Tree.absorb_leaf(edit self, lower: Place) {
  spec was = old self
  spec upper = was.after(lower)
  spec is_ready = was.is_valid()
    and was.is_straight(lower)
    and was.is_straight(upper)
    and upper.twig == lower.twig
    and upper.at == lower.at + 1
    and was.current != lower

  claim if is_ready { @has_merged(was, lower, upper) and @is_open(lower.twig) }

  var merged = @twig(lower.twig).remove(lower.at)
  spec shorter = @links[lower.twig].twig
  if @current.twig == lower.twig and @current.at > lower.at { @current.at -= 1 }
  merged.append(replace(edit @leaf(lower), Leaf.new()))
  @leaf(lower) = merged
  @refresh_span()
  proof if is_ready {
    @links[lower.twig].twig.edits_leaf(shorter, lower.at)
    @absorbs_leaf(was, lower)
  }
}

// After a merge, joins a twig with a neighbor if both are small, or splits it if it's too large.
fn Tree.regroup(edit self, id: TwigId) {
  claim if (old self).is_valid() and (old self).is_open(id) { @is_regrouped(old self) }

  if @links[id].next is some(next) and @should_join(id, next) {
    _ = @join_next_twig(id)
  } else if @links[id].previous is some(previous) and @should_join(previous, id) {
    _ = @join_next_twig(previous)
  } else if @twig(id).size() > @fanout {
    _ = @split_twig(id, @twig(id).size() / 2)
  }
}

// The trend's twig should be mostly the leaves just behind it, where recent keys are. So if it has
// many leaves ahead of the trend, it sheds those, and otherwise its older half. Stragglers may
// still reach that, but seldom the twig before it, which is sealed.
fn Tree.split_grown_twig(edit self, id: TwigId) {
  claim if (old self).is_valid() and (old self).is_open(id) { @is_regrouped(old self) }

  size = @twig(id).size()
  if id != @current.twig {
    _ = @split_twig(id, size / 2)
  } else if size - 1 - @current.at > @fanout / 8 {
    _ = @split_twig(id, @current.at + 1)
  } else {
    older = @split_twig(id, size / 2)
    proof if (old self).is_valid() and (old self).is_open(id) { @is_linked(older) }

    @seal_before(older)
  }
}

fn Tree.seal_before(edit self, id: TwigId) {
  spec was = old self
  spec is_behind = was.is_valid() and was.is_live(id) and was.links[id].previous != was.current.twig

  claim if is_behind { @is_regrouped(was) }

  if @links[id].previous is some(previous) { @twig(previous).seal() }
  proof if is_behind { @restows(was) }
}

// Moves a twig's first few leaves to a new twig before it, and returns that.
fn Tree.split_twig(edit self, id: TwigId, count: Size) -> TwigId {
  spec was = old self
  spec is_ready = was.is_valid() and was.is_open(id) and count >= 1

  claim count >= 1
  claim if is_ready {
    @is_regrouped(was)
      and @is_live(result)
      and @links[result].next == id
      and (was.current.twig != id or @current.twig == id or @current.twig == result)
  }

  lower = @store(@twig(id).split_lower(count))
  @connect(@links[id].previous, lower)
  @connect(lower, id)
  proof if is_ready and @span_of(lower).ceiling is some(ceiling) { was.is_unlisted(id, ceiling) }

  @index.add(@twig_ceiling(lower), lower)
  if @current.twig == id {
    if @current.at < count { @current.twig = lower } else { @current.at -= count }
  }

  proof if is_ready {
    was.is_linked(id)
    prove not was.is_live(lower) and @has_sound_vacancies()
    @links[lower].twig.spans_within(0)
    @links[id].twig.spans_within(0)
    @splits_chain(was, id, lower)
    @splits_twig(was, id, lower, count)
  }

  lower
}

fn Tree.should_join(self, lower: TwigId, upper: TwigId) -> Bool {
  @twig(lower).size() + @twig(upper).size() <= @fanout / 2
}

// Moves all of a twig's leaves to the twig after it, and returns that.
fn Tree.join_next_twig(edit self, id: TwigId) -> TwigId {
  spec was = old self
  spec is_ready = was.is_valid() and was.is_live(id)

  claim if is_ready {
    was.links[id].next == result and @is_regrouped(was) and @is_open(result) and every it: Place {
      if was.has(it) {
        @has(was.after_join(it, id))
          and identical(@leaf_at(was.after_join(it, id)), was.leaf_at(it))
      }
    }
  }

  next = @links[id].next else panic("the last twig has nothing to join")
  proof if is_ready {
    was.is_linked(id)
    was.is_linked(next)
  }

  if @current.twig == next { @current.at += @twig(id).size() }
  if @current.twig == id { @current.twig = next }
  @index.remove(@twig_ceiling(id))
  @links.edit_two(Int(id), Int(next), (lower, upper) => upper.twig.absorb(edit lower.twig))
  @connect(@links[id].previous, next)
  @vacant.push(id)
  proof if is_ready {
    prove @links[next].twig.is_open() and @links[id].twig.is_spent()
    @links[next].twig.spans_within(0)
    @joins_chain(was, id, next)
    prove @is_laid_out()
    prove every it: Place {
      if was.has(it) {
        @has(was.after_join(it, id))
          and identical(@leaf_at(was.after_join(it, id)), was.leaf_at(it))
      }
    } by {
      @moves_leaf(was, it, was.after_join(it, id))
    }

    prove @current == was.after_join(was.current, id)
    prove every point: K? { identical(@leaf_for(point), was.leaf_for(point)) } by {
      @is_only_leaf(was.after_join(was.place_for(point), id))
    }
  }

  next
}

fn Tree.store(edit self, take twig: Twig<K, V>) -> TwigId {
  spec was = old self

  claim identical(self, Tree { ..was, links: @links, vacant: @vacant })
  claim Int(result) < @links.size and identical(@links[result], Link { twig })
  claim every i, link in was.links {
    i < @links.size and (i == Int(result) or identical(@links[i], link))
  }

  claim if was.vacant.size == 0 {
    Int(result) == was.links.size and @links.size == was.links.size + 1 and @vacant.size == 0
  } else {
    @links.size == was.links.size and was.vacant == @vacant + [result]
  }

  if @vacant.pop() is some(id) {
    @links[id] = Link { twig }
    return id
  }

  @links.push(Link { twig })
  TwigId(@links.size - 1)
}

fn Tree.connect(edit self, before: TwigId?, after: TwigId) {
  spec was = old self

  claim identical(self, Tree { ..was, links: @links, first_twig: @first_twig })
  claim @first_twig == if before is none { after } else { was.first_twig }
  claim @links.size == was.links.size and every i, link in @links {
    other = was.links[i]
    identical(link.twig, other.twig)
      and link.previous == (if i == Int(after) { before } else { other.previous })
      and link.next == if before is some(id) and i == Int(id) { some(after) } else { other.next }
  }

  @links[after].previous = before
  if before is some(id) { @links[id].next = after } else { @first_twig = after }
}

// The claims are written in these terms, which are never compiled. They see a tree as the leaf that
// each key belongs in, since a leaf's place changes as others come and go.

// The leaves' spans cover every key once, and the links and the index agree with them.
pub spec fn Tree.is_valid(self) -> Bool {
  @is_laid_out() and @current_span == @leaf_at(@current).span
}

// Each leaf's keys are in order, and lie within its floor and ceiling.
pub spec fn Tree.is_sound(self) -> Bool {
  @is_valid() and every point: K? { @leaf_for(point).is_sound() }
}

// It's sound, and no leaf is empty unless it's the only one.
pub spec fn Tree.is_dense(self) -> Bool {
  @is_sound() and every point: K? {
    @leaf_for(point).entries.size > 0 or @leaf_for(point).span == Span {}
  }
}

pub spec fn Tree.value_of(self, key: K) -> V? { value_in(@leaf_for(key).entries, key) }

pub spec fn Tree.has(self, place: Place) -> Bool {
  @is_live(place.twig) and place.at < @links[place.twig].twig.count()
}

pub spec fn Tree.leaf_at(self, place: Place) -> View<K, V> {
  opaque

  if Int(place.twig) >= @links.size { return View { span: Span {}, entries: [] } }
  View {
    span: @links[place.twig].twig.span_at(place.at),
    entries: @rising_at(place) + @reversed_at(place).reversed(),
  }
}

pub spec fn Tree.place_for(self, point: K?) -> Place {
  opaque

  id = @twig_for(point)
  Place { twig: id, at: if Int(id) < @links.size { @links[id].twig.at_for(point) } else { 0 } }
}

pub spec fn Tree.leaf_for(self, point: K?) -> View<K, V> { @leaf_at(@place_for(point)) }

// These return the place of a leaf's neighbor, or its own if it has none on that side.
pub spec fn Tree.before(self, place: Place) -> Place {
  if place.at > 0 { return Place { ..place, at: place.at - 1 } }
  id = @links.get(Int(place.twig))?.previous else return place
  Place { twig: id, at: Size.of((@links.get(Int(id))?.twig.count() else 1) - 1) else 0 }
}

pub spec fn Tree.after(self, place: Place) -> Place {
  if Int(place.twig) >= @links.size { return place }
  if place.at + 1 < @links[place.twig].twig.count() { return Place { ..place, at: place.at + 1 } }
  id = @links[place.twig].next else return place
  Place { twig: id, at: 0 }
}

// Returns the span of a leaf and its neighbors together.
pub spec fn Tree.around(self, place: Place) -> Span<K> {
  opaque

  Span { floor: @leaf_at(@before(place)).span.floor, ceiling: @leaf_at(@after(place)).span.ceiling }
}

// Returns the place of the leaf that has this many before it.
pub spec fn Tree.nth_place(self, n: Int) -> Place {
  if n <= 0 { @first_place() } else { @after(@nth_place(n - 1)) }
}

pub spec fn Tree.nth_leaf(self, n: Int) -> View<K, V> { @leaf_at(@nth_place(n)) }

pub spec fn Tree.are_neighbors(self, lower: Place, upper: Place) -> Bool {
  @has(lower) and @has(upper) and @leaf_at(lower).span.meets(@leaf_at(upper).span)
}

// It's valid, and has the same leaves in the same places as another tree.
pub spec fn Tree.has_places_of(self, was: Tree<K, V>) -> Bool {
  @is_valid()
    and (every point: K? { @place_for(point) == was.place_for(point) })
    and every place: Place {
      @has(place) == was.has(place)
        and if @has(place) { identical(@leaf_at(place), was.leaf_at(place)) }
    }
}

// The same one is current too, so the two differ only in how their entries are stored.
pub spec fn Tree.is_restowed(self, was: Tree<K, V>) -> Bool {
  @has_places_of(was) and @current == was.current
}

// It differs from another tree only in that the leaf at a place has these entries.
pub spec fn Tree.has_entries(
  self,
  was: Tree<K, V>,
  changed: Place,
  entries: [Entry<K, V>],
) -> Bool {
  @is_valid()
    and @current == was.current
    and @current_span == was.current_span
    and (every point: K? { @place_for(point) == was.place_for(point) })
    and every place: Place {
      @has(place) == was.has(place)
        and if @has(place) {
          identical(
            @leaf_at(place),
            if place == changed {
              was.leaf_at(place).with_entries(entries)
            } else {
              was.leaf_at(place)
            },
          )
        }
    }
}

pub spec fn Tree.has_gap_of(self, was: Tree<K, V>) -> Bool {
  identical(@behind, was.behind) and identical(@ahead, was.ahead)
}

// All of a leaf's entries are in one list, which `open` lends.
pub spec fn Tree.is_straight(self, place: Place) -> Bool {
  @has(place) and not @links[place.twig].twig.is_sealed() and @reversed_at(place).size == 0
}

// It differs from another tree only in that it has these leaves, in place of any that had their
// keys.
pub spec fn Tree.has_new_leaves(
  self,
  was: Tree<K, V>,
  lower: View<K, V>,
  upper: View<K, V>,
) -> Bool {
  @is_valid() and every point: K? {
    identical(
      @leaf_for(point),
      if lower.span.reaches(point) {
        lower
      } else if upper.span.reaches(point) {
        upper
      } else {
        was.leaf_for(point)
      },
    )
  }
}

// It differs from another tree only in that two neighbors are one leaf, which is current if
// either was.
pub spec fn Tree.has_merged(self, was: Tree<K, V>, lower: Place, upper: Place) -> Bool {
  joined = was.leaf_at(lower).joined(was.leaf_at(upper))
  @has_new_leaves(was, joined, joined)
    and if was.current == lower or was.current == upper {
      @current_span == joined.span
    } else {
      @current_span == was.current_span and @has_gap_of(was)
    }
}

// It differs from another tree only in the leaf that `open` lends.
pub spec fn Tree.is_edit_of(self, was: Tree<K, V>, place: Place) -> Bool {
  if place == was.current { return identical(self, Tree { ..was, behind: @behind }) }
  identical(self, Tree { ..was, links: @links })
    and @links.size == was.links.size
    and every i, link in @links {
      other = was.links[i]
      link.previous == other.previous
        and link.next == other.next
        and if i == Int(place.twig) {
          link.twig.is_edit_of(other.twig, place.at)
        } else {
          identical(link.twig, other.twig)
        }
    }
}
