// A B+ tree: a chain of twigs that hold the leaves in order of key, and an index over the twigs. It
// keeps them in step, and leaves it to its caller to say when and where a leaf splits, and which
// leaf is remembered.
import hint
import ./front { Front }
import ./index { Fanout, Index }
import ./leaf { Entry, Leaf }
import ./span { Span }
import ./twig { Twig }

pub type TwigId = index of Tree.links

// Where a leaf is. It's only good until the next split or merge.
pub data Place { twig: TwigId, at: Size }

pub type Tree<K: Key + Ordered + Copy + Owned, V: Owned> {
  // The remembered leaf is kept here, where a put reaches it directly. Its twig holds an empty one.
  pub remembered_leaf: Leaf<K, V> = Leaf.new(),
  pub readonly remembered_span: Span<K> = Span {},
  pub readonly remembered: Place,

  // If this isn't empty, it has all of the first leaf's entries. That's never the remembered leaf.
  front: Front<K, V> = Front.new(),

  fanout: Fanout,
  links: List<Link<K, V>>,
  vacant: List<TwigId> = [],  // Links that a merge has freed, for a split to reuse.
  index: Index<K, TwigId>,
  first_twig: TwigId,
  // This never changes, since the upper part keeps its id in a split or a merge.
  last_twig: TwigId,
}

type Link<K: Key + Ordered + Copy + Owned, V: Owned> {
  twig: Twig<K, V>,
  previous: TwigId? = none,
  next: TwigId? = none,
}

// Returns a tree with one empty leaf, which is remembered.
pub fn Tree.new(fanout: Fanout) -> Tree<K, V> {
  only = TwigId(0)
  Tree {
    remembered: Place { twig: only, at: 0 },
    fanout,
    links: [Link { twig: Twig.new() }],
    index: Index.new(fanout),
    first_twig: only,
    last_twig: only,
  }
}

// The caller may change the leaf's entries, but only the tree may change the keys that it covers.
pub inline fn Tree.open(edit self, place: Place) -> edit Leaf<K, V> {
  @restore_front_if_at(place)
  @leaf(place)
}

// Returns the value of a key, to read or to edit in place.
pub inline fn Tree.get(self, key: K) -> edit V? {
  if @front.reaches(key) { @front.get(key) } else { @leaf(@find(key)).get(key) }
}

// Whether a leaf's entries are stored from the greatest key to the least.
pub inline fn Tree.is_reversed(self, place: Place) -> Bool {
  place.at == 0 and place.twig == @first_twig and @front.size() > 0
}

// Returns a leaf's entries in the order that they're stored.
pub inline fn Tree.stored(self, place: Place) -> [Entry<K, V>] {
  if @is_reversed(place) { @front.entries } else { @leaf(place).entries }
}

pub inline fn Tree.size_of(self, place: Place) -> Size { @stored(place).size }

// Returns the entry that has this many lesser ones in its leaf.
pub fn Tree.entry(self, place: Place, slot: Int) -> read Entry<K, V>? {
  @stored(place).get(if @is_reversed(place) { @front.size() - 1 - slot } else { slot })
}

// Returns the number of a leaf's keys that are less than this one.
pub fn Tree.slot_for(self, place: Place, key: K) -> Size {
  if @is_reversed(place) { return @front.slot_for(key) }
  @prefetch(place)
  @leaf(place).slot_for(key)
}

pub inline fn Tree.prefetch(self, place: Place) { @leaf(place).prefetch() }

// Turns the first leaf around for popping, if it isn't already. Any other change turns it back.
pub fn Tree.open_front(edit self) {
  require @first() != @remembered

  if @front.size() > 0 { return }
  @front = Front.of(replace(edit @leaf(@first()), Leaf.new()))
  if @next(@first()) is some(second) { @prefetch(second) }
}

pub inline fn Tree.front_size(self) -> Size { @front.size() }

pub inline fn Tree.pop_front(edit self) -> Entry<K, V>? { @front.pop() }

pub fn Tree.first(self) -> Place { Place { twig: @first_twig, at: 0 } }

pub fn Tree.last(self) -> Place { @last_in(@last_twig) }

pub inline fn Tree.previous(self, place: Place) -> Place? {
  if place.at > 0 { return Place { ..place, at: place.at - 1 } }
  @last_in(try @links[place.twig].previous)
}

pub inline fn Tree.next(self, place: Place) -> Place? {
  if place.at + 1 < @twig(place.twig).size() { return Place { ..place, at: place.at + 1 } }
  Place { twig: try @links[place.twig].next, at: 0 }
}

pub fn Tree.floor_of(self, place: Place) -> read K? { @twig(place.twig).floor_of(place.at) }

pub fn Tree.ceiling_of(self, place: Place) -> read K? { @twig(place.twig).ceiling_of(place.at) }

// Whether a key belongs in this leaf, or in the next on either side.
pub fn Tree.is_near(self, place: Place, key: K) -> Bool {
  not (@floor_of(@previous(place) else place) is some(low) and key <= low)
    and not (@ceiling_of(@next(place) else place) is some(high) and high < key)
}

// Returns the leaf that covers a key. Recent keys are in the remembered leaf's twig, so they skip
// the index.
pub inline fn Tree.find(self, key: K) -> Place {
  var id = @remembered.twig
  if not @twig(id).span.covers(key) {
    id = @index.find(key) else @last_twig
    @twig(id).prefetch()
  }

  Place { twig: id, at: @twig(id).find(key) }
}

pub fn Tree.remember(edit self, place: Place) {
  @restore_front_if_at(place)
  swap(edit @remembered_leaf, edit @links[@remembered.twig].twig.leaf(@remembered.at))
  swap(edit @remembered_leaf, edit @links[place.twig].twig.leaf(place.at))
  @remembered = place
  @refresh_span()
}

// Moves a leaf's first few entries to a new leaf before it.
pub fn Tree.split(edit self, place: Place, count: Size) {
  lower = @open(place).split_lower(count)
  ceiling = copy lower.entries[count - 1].key
  @twig(place.twig).insert(place.at, lower, ceiling)
  if @remembered.twig == place.twig and @remembered.at >= place.at { @remembered.at += 1 }
  @split_if_overfull(place.twig)
  @refresh_span()
}

// Moves a leaf's first few entries to the end of the leaf before it.
pub fn Tree.pass_back(edit self, place: Place, count: Size) {
  previous = @previous(place) else panic("the first leaf has nowhere to pass entries")
  moved = @open(place).split_lower(count)
  ceiling = copy moved.entries[count - 1].key
  @open(previous).append(moved)
  if previous.twig != place.twig {
    @index.raise(@twig_ceiling(previous.twig), ceiling)
    @twig(place.twig).set_floor(ceiling)
  }

  @twig(previous.twig).set_ceiling_of(previous.at, ceiling)
  @refresh_span()
}

// Merges a leaf with the one after it. If either was remembered, the result is.
pub fn Tree.merge_into_next(edit self, place: Place) {
  @restore_front_if_at(place)
  var id = place.twig
  if place.at == @twig(id).size() - 1 { id = @join_next_twig(id) }
  (lower, upper) = (Place { twig: id, at: place.at }, Place { twig: id, at: place.at + 1 })
  if @remembered == lower { @remember(upper) }

  var merged = @twig(id).remove(lower.at)
  if @remembered.twig == id and @remembered.at > lower.at { @remembered.at -= 1 }
  merged.append(replace(edit @leaf(lower), Leaf.new()))
  @leaf(lower) = merged

  if @links[id].next is some(next) and @should_join(id, next) {
    _ = @join_next_twig(id)
  } else if @links[id].previous is some(previous) and @should_join(previous, id) {
    _ = @join_next_twig(previous)
  } else {
    @split_if_overfull(id)
  }

  @refresh_span()
}

inline fn Tree.leaf(self, place: Place) -> edit Leaf<K, V> {
  if place == @remembered { @remembered_leaf } else { @twig(place.twig).leaf(place.at) }
}

inline fn Tree.restore_front_if_at(edit self, place: Place) {
  if @is_reversed(place) { @restore_front() }
}

fn Tree.restore_front(edit self) {
  hint.no_inline()
  @twig(@first_twig).leaf(0) = replace(edit @front, Front.new()).into_leaf()
}

fn Tree.twig(self, id: TwigId) -> edit Twig<K, V> { @links[id].twig }

fn Tree.last_in(self, id: TwigId) -> Place { Place { twig: id, at: @twig(id).size() - 1 } }

fn Tree.twig_ceiling(self, id: TwigId) -> K {
  @twig(id).span.ceiling else panic("only the last twig has no ceiling")
}

fn Tree.refresh_span(edit self) {
  @remembered_span = Span { floor: @floor_of(@remembered), ceiling: @ceiling_of(@remembered) }
}

fn Tree.split_if_overfull(edit self, id: TwigId) {
  if @twig(id).size() <= @fanout { return }
  half = @twig(id).size() / 2
  lower = @store(@twig(id).split_lower(half))
  @connect(@links[id].previous, lower)
  @connect(lower, id)
  @index.add(@twig_ceiling(lower), lower)
  if @remembered.twig == id {
    if @remembered.at < half { @remembered.twig = lower } else { @remembered.at -= half }
  }
}

fn Tree.should_join(self, lower: TwigId, upper: TwigId) -> Bool {
  @twig(lower).size() + @twig(upper).size() <= @fanout / 2
}

// Moves all of a twig's leaves to the twig after it, and returns that.
fn Tree.join_next_twig(edit self, id: TwigId) -> TwigId {
  next = @links[id].next else panic("the last twig has nothing to join")
  if @remembered.twig == next { @remembered.at += @twig(id).size() }
  if @remembered.twig == id { @remembered.twig = next }
  @index.remove(@twig_ceiling(id))
  @links.edit_two(Int(id), Int(next), (lower, upper) => upper.twig.absorb(edit lower.twig))
  @connect(@links[id].previous, next)
  @vacant.push(id)
  next
}

fn Tree.store(edit self, take twig: Twig<K, V>) -> TwigId {
  if @vacant.pop() is some(id) {
    @links[id] = Link { twig }
    return id
  }

  @links.push(Link { twig })
  TwigId(@links.size - 1)
}

fn Tree.connect(edit self, before: TwigId?, after: TwigId) {
  @links[after].previous = before
  if before is some(id) { @links[id].next = after } else { @first_twig = after }
}
