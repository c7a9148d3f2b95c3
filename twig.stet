// A twig is a branch at the lowest level of the tree. It holds its leaves' lists directly, so that
// a lookup waits for memory only twice, once for the twig and once for the entries.
import ./leaf { Entry, Leaf, prefetch_all }
import ./search { count_leading }
import ./span { Span }

pub type Twig<K: Key + Ordered + Copy + Owned, V: Owned> {
  leaves: List<Leaf<K, V>>,  // This is empty while the twig is sealed.
  boundaries: List<K> = [],  // The ceiling of each leaf but the last.
  pub readonly span: Span<K> = Span {},

  // A sealed twig has all of its entries in one list, with no room between the leaves. Any change
  // but to a value has to unseal it first.
  sealed: Leaf<K, V> = Leaf.new(),
  starts: List<Size> = [],  // The slot there of each leaf, and then the end of the last.
}

// Returns a twig with one empty leaf, which covers every key.
pub fn Twig.new() -> Twig<K, V> { Twig { leaves: [Leaf.new()] } }

pub fn Twig.size(self) -> Size { @boundaries.size + 1 }

pub fn Twig.is_sealed(self) -> Bool { @leaves.is_empty() }

// The twig mustn't be sealed.
pub fn Twig.leaf(self, at: Size) -> edit Leaf<K, V> { @leaves[at] }

pub inline fn Twig.entries(self, at: Size) -> [Entry<K, V>] {
  if @is_sealed() { @sealed.entries[@starts[at]..@starts[at + 1]] } else { @leaves[at].entries }
}

// Returns the value of a key, in a twig that isn't sealed. It doesn't prefetch, since that only
// slows a search of what's in the cache already.
pub inline fn Twig.get_recent(self, key: K) -> edit V? { @leaves[@find(key)].get(key) }

// Returns the value of a key, in a twig that's unlikely to be in the cache.
pub inline fn Twig.get_old(self, key: K) -> edit V? {
  @prefetch()
  at = @find(key)
  prefetch_all(@entries(at))
  if @is_sealed() {
    @sealed.get_between(@starts[at], @starts[at + 1], key)
  } else {
    @leaves[at].get(key)
  }
}

// Starts loading all that a search of this twig may read.
pub inline fn Twig.prefetch(self) {
  for at in 0..min(@boundaries.size, 256) by 32 {
    for line in 0..4 { @boundaries.prefetch(at + 8 * line) }
    if @is_sealed() {
      for line in 0..4 { @starts.prefetch(at + 8 * line) }
    } else {
      for line in 0..12 { @leaves.prefetch(at + 8 * line / 3) }
    }
  }
}

// An allocator rounds up the size of each small list, which adds a tenth to a packed leaf.
pub fn Twig.seal(edit self) {
  if @is_sealed() { return }
  total = @leaves.sum(leaf => leaf.size())
  @starts.reserve_exact(@leaves.size + 1)
  for leaf in take @leaves.take() {
    @starts.push(@sealed.size())
    @sealed.append(leaf)
    @sealed.make_room(total)
  }

  @starts.push(total)
}

pub inline fn Twig.unseal(edit self) {
  if @is_sealed() { @separate_leaves() }
}

fn Twig.separate_leaves(edit self) {
  var sealed = replace(edit @sealed, Leaf.new())
  starts = @starts.take()
  @leaves =
    List.filled_by(@size(), from_end => sealed.split_upper(starts[starts.size - 2 - from_end]))
  @leaves.reverse()
}

// Returns the position of the leaf that covers a key, which this twig has to cover.
pub inline fn Twig.find(self, key: K) -> Size {
  count_leading(@boundaries, boundary => boundary < key)
}

pub fn Twig.floor_of(self, at: Size) -> read K? {
  if at > 0 { @boundaries[at - 1] } else { @span.floor }
}

pub fn Twig.ceiling_of(self, at: Size) -> read K? {
  if at < @boundaries.size { @boundaries[at] } else { @span.ceiling }
}

pub fn Twig.set_floor(edit self, floor: K) { @span.floor = floor }

pub fn Twig.set_ceiling_of(edit self, at: Size, ceiling: K) {
  if at < @boundaries.size { @boundaries[at] = ceiling } else { @span.ceiling = ceiling }
}

// Adds a leaf before the one at this position, and gives it that one's keys up to a ceiling.
pub fn Twig.insert(edit self, at: Size, take leaf: Leaf<K, V>, take ceiling: K) {
  @leaves.insert(at, leaf)
  @boundaries.insert(at, ceiling)
}

// Takes out a leaf that isn't the last, and leaves its keys to the next.
pub fn Twig.remove(edit self, at: Size) -> Leaf<K, V> {
  @boundaries.remove(at)
  @leaves.remove(at)
}

// Moves the first few leaves to a new twig.
pub fn Twig.split_lower(edit self, count: Size) -> Twig<K, V> {
  var boundaries = take_first(edit @boundaries, count)
  ceiling = boundaries.pop()
  Twig {
    leaves: take_first(edit @leaves, count),
    boundaries,
    span: Span { floor: replace(edit @span.floor, ceiling), ceiling },
  }
}

// Takes over the leaves of the twig that comes just before this one, and leaves it with none.
pub fn Twig.absorb(edit self, edit lower: Twig<K, V>) {
  @unseal()
  lower.unseal()
  lower.boundaries.push(lower.span.ceiling.take() else panic("only the last twig has no ceiling"))
  @boundaries.replace_range(0, 0, lower.boundaries.take())
  @leaves.replace_range(0, 0, lower.leaves.take())
  @span.floor = lower.span.floor.take()
}

// The result has no spare room, since a twig that the trend has passed seldom grows.
fn take_first<T>(edit items: List<T>, count: Size) -> List<T> {
  rest = items.split_off(count)
  var first = replace(edit items, rest)
  first.shrink_to_fit()
  first
}
