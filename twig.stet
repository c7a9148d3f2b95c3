// A twig is a branch at the lowest level of the tree. It holds its leaves' lists directly, so that
// a lookup waits for memory only twice, once for the twig and once for the entries.
import ./leaf { Entry, Leaf, prefetch_all }
import ./model { View, is_revalued, is_rising, value_in }
import ./search { count_leading }
import ./span { Span }

pub type Twig<K: Key + Ordered + Copy + Owned, V: Owned> {
  leaves: List<Leaf<K, V>>,  // This is empty while the twig is sealed.
  boundaries: List<K> = [],  // The ceiling of each leaf but the last.
  pub readonly span: Span<K> = Span {},

  // A sealed twig has all of its entries in one list, with no room between the leaves. Any change
  // but to a value has to unseal it first.
  sealed: Leaf<K, V> = Leaf.new(),
  starts: List<Size> = [],  // The slot there of each leaf, and then the end of the last.
}

// Returns a twig with one empty leaf, which covers every key.
pub fn Twig.new() -> Twig<K, V> {
  claim result.is_valid() and not result.is_sealed() and result.count() == 1
  claim result.span == Span {} and result.held(0).size == 0

  Twig { leaves: [Leaf.new()] }
}

pub fn Twig.size(self) -> Size { @boundaries.size + 1 }

pub fn Twig.is_sealed(self) -> Bool { @leaves.is_empty() }

// Whether another twig has absorbed this one.
pub fn Twig.is_spent(self) -> Bool { @leaves.size == 0 and @starts.size == 0 }

// The twig mustn't be sealed.
pub fn Twig.leaf(self, at: Size) -> edit Leaf<K, V> { @leaves[at] }

pub inline fn Twig.entries(self, at: Size) -> [Entry<K, V>] {
  claim if @is_valid() { at < @count() and identical(result, @held(at)) }

  if @is_sealed() { @sealed.entries[@starts[at]..@starts[at + 1]] } else { @leaves[at].entries }
}

// Returns the value of a key, in a twig that isn't sealed. It doesn't prefetch, since that only
// slows a search of what's in the cache already.
pub inline fn Twig.get_recent(self, key: K) -> edit V? { @leaves[@find(key)].get(key) }

// Returns the value of a key, in a twig that's unlikely to be in the cache.
pub inline fn Twig.get_old(self, key: K) -> edit V? { @get_at(@find_and_prefetch(key), key) }

inline fn Twig.find_and_prefetch(self, key: K) -> Size {
  claim result < @count()
  claim if @is_valid() and @span.covers(key) { @span_at(result).covers(key) }

  @prefetch()
  at = @find(key)
  prefetch_all(@entries(at))
  at
}

// Returns the value of a key, if it's in the leaf at this position.
inline fn Twig.get_at(self, at: Size, key: K) -> edit V? {
  if @is_sealed() {
    @sealed.get_between(@starts[at], @starts[at + 1], key)
  } else {
    @leaves[at].get(key)
  }
}

// Starts loading all that a search of this twig may read.
pub inline fn Twig.prefetch(self) {
  for at in 0..min(@boundaries.size, 256) by 32 {
    for line in 0..4 { @boundaries.prefetch(at + 8 * line) }
    if @is_sealed() {
      for line in 0..4 { @starts.prefetch(at + 8 * line) }
    } else {
      for line in 0..12 { @leaves.prefetch(at + 8 * line / 3) }
    }
  }
}

// An allocator rounds up the size of each small list, which adds a tenth to a packed leaf.
pub fn Twig.seal(edit self) {
  claim if (old self).is_valid() { @has_leaves_of(old self) }

  if @is_sealed() { return }
  total = @leaves.sum(leaf => leaf.size())
  @starts.reserve_exact(@leaves.size + 1)
  for at, leaf in take @leaves.take() {
    invariant if (old self).is_valid() {
      @starts.size == at
        and @sealed.entries.size == (old @leaves)[..at].sum(it => it.size())
        and (if at == 0 { @sealed.entries.size == 0 } else { @starts[0] == 0 })
        and every i in 0..at {
          end = if i + 1 < at { @starts[i + 1] } else { @sealed.entries.size }
          @starts[i] <= end <= @sealed.entries.size
            and identical(@sealed.entries[@starts[i]..end], (old self).held(i))
        }
    }

    @starts.push(@sealed.size())
    @sealed.append(leaf)
    @sealed.make_room(total)
  }

  @starts.push(total)
}

pub inline fn Twig.unseal(edit self) {
  claim if (old self).is_valid() { @has_leaves_of(old self) and not @is_sealed() }
  claim (old self).is_sealed() or identical(self, old self)

  if @is_sealed() { @separate_leaves() }
}

fn Twig.separate_leaves(edit self) {
  claim if (old self).is_valid() and (old self).is_sealed() {
    @has_leaves_of(old self) and not @is_sealed()
  }

  var sealed = replace(edit @sealed, Leaf.new())
  starts = @starts.take()
  @leaves.reserve_exact(@size())
  for at in reverse 0..@size() {
    invariant if (old self).is_valid() and (old self).is_sealed() {
      @leaves.size == @count() - at
        and starts[at] <= (old @sealed).entries.size
        and identical(sealed.entries, (old @sealed).entries[..starts[at]])
        and every i, leaf in @leaves { identical(leaf.entries, (old self).held(@count() - 1 - i)) }
    }

    @leaves.push(sealed.split_upper(starts[at]))
  }

  @leaves.reverse()
}

// Returns the position of the leaf that covers a key, which this twig has to cover.
pub inline fn Twig.find(self, key: K) -> Size {
  claim result < @count()
  claim if @is_valid() and @span.covers(key) { @span_at(result).covers(key) }

  count_leading(@boundaries, boundary => boundary < key)
}

pub fn Twig.floor_of(self, at: Size) -> read K? {
  if at > 0 { @boundaries[at - 1] } else { @span.floor }
}

pub fn Twig.ceiling_of(self, at: Size) -> read K? {
  if at < @boundaries.size { @boundaries[at] } else { @span.ceiling }
}

pub fn Twig.set_floor(edit self, floor: K) {
  claim if (old self).is_valid() and (old self).span_at(0).parts_at(floor) {
    @is_valid()
      and @count() == (old self).count()
      and @is_sealed() == (old self).is_sealed()
      and @span == Span { ..old @span, floor }
      and every i in 0..@count() {
        was = (old self).span_at(i)
        identical(@held(i), (old self).held(i))
          and @span_at(i) == if i == 0 { Span { ..was, floor } } else { was }
      }
  }

  @span.floor = floor
}

pub fn Twig.set_ceiling_of(edit self, at: Size, ceiling: K) {
  spec was = old self
  spec is_last = at == was.count() - 1

  claim if was.is_valid()
      and at < was.count()
      and if is_last {
        was.span.ceiling is some(high) and high < ceiling
      } else {
        was.span_at(at + 1).parts_at(ceiling)
      } {
    @is_valid()
      and @count() == was.count()
      and @is_sealed() == was.is_sealed()
      and @span == (if is_last { Span { ..was.span, ceiling } } else { was.span })
      and every i in 0..@count() {
        span = was.span_at(i)
        identical(@held(i), was.held(i))
          and @span_at(i)
            == if i == at {
              Span { ..span, ceiling }
            } else if i == at + 1 {
              Span { ..span, floor: ceiling }
            } else {
              span
            }
      }
  }

  if at < @boundaries.size { @boundaries[at] = ceiling } else { @span.ceiling = ceiling }
}

// Adds a leaf before the one at this position, and gives it that one's keys up to a ceiling.
pub fn Twig.insert(edit self, at: Size, take leaf: Leaf<K, V>, take ceiling: K) {
  spec was = old self
  spec parted = was.span_at(at)

  claim if was.is_open() and at < was.count() and parted.parts_at(ceiling) {
    @is_open()
      and @count() == was.count() + 1
      and @span == was.span
      and identical(@held(at), leaf.entries)
      and @span_at(at) == Span { ..parted, ceiling }
      and identical(@held(at + 1), was.held(at))
      and @span_at(at + 1) == Span { ..parted, floor: ceiling }
      and (every i in 0..at { identical(@view(i), was.view(i)) })
      and every i in at + 2..@count() { identical(@view(i), was.view(i - 1)) }
  }

  @leaves.insert(at, leaf)
  @boundaries.insert(at, ceiling)
}

// Takes out a leaf that isn't the last, and leaves its keys to the next.
pub fn Twig.remove(edit self, at: Size) -> Leaf<K, V> {
  spec was = old self

  claim if was.is_open() {
    @is_open()
      and @count() == was.count() - 1
      and @span == was.span
      and at < @count()
      and identical(result.entries, was.held(at))
      and identical(@held(at), was.held(at + 1))
      and @span_at(at) == Span { ..was.span_at(at + 1), floor: was.span_at(at).floor }
      and (every i in 0..at { identical(@view(i), was.view(i)) })
      and every i in at + 1..@count() { identical(@view(i), was.view(i + 1)) }
  }

  @boundaries.remove(at)
  @leaves.remove(at)
}

// Moves the first few leaves to a new twig.
pub fn Twig.split_lower(edit self, count: Size) -> Twig<K, V> {
  spec was = old self

  claim count >= 1 or result.span.ceiling is none
  claim if was.is_open() and count >= 1 {
    @is_open()
      and result.is_open()
      and result.count() == count
      and @count() == was.count() - count
      and result.span.floor == was.span.floor
      and @span.ceiling == was.span.ceiling
      and result.span.ceiling == @span.floor
      and @span.floor is not none
      and @span.is_proper()
      and result.span.is_proper()
      and (every i in 0..count { identical(result.view(i), was.view(i)) })
      and every i in 0..@count() { identical(@view(i), was.view(count + i)) }
  }

  var boundaries = take_first(edit @boundaries, count)
  ceiling = boundaries.pop()
  Twig {
    leaves: take_first(edit @leaves, count),
    boundaries,
    span: Span { floor: replace(edit @span.floor, ceiling), ceiling },
  }
}

// Takes over the leaves of the twig that comes just before this one, and leaves it with none.
pub fn Twig.absorb(edit self, edit lower: Twig<K, V>) {
  spec first = old lower
  spec second = old self

  claim if first.is_valid() and second.is_valid() and first.span.ceiling == second.span.floor {
    @is_open()
      and lower.is_spent()
      and @count() == first.count() + second.count()
      and @span == Span { ..second.span, floor: first.span.floor }
      and (every i in 0..first.count() { identical(@view(i), first.view(i)) })
      and every i in first.count()..@count() { identical(@view(i), second.view(i - first.count())) }
  }

  @unseal()
  lower.unseal()
  lower.boundaries.push(lower.span.ceiling.take() else panic("only the last twig has no ceiling"))
  @boundaries.replace_range(0, 0, lower.boundaries.take())
  @leaves.replace_range(0, 0, lower.leaves.take())
  @span.floor = lower.span.floor.take()
}

// The result has no spare room, since a twig that the trend has passed seldom grows.
fn take_first<T>(edit items: List<T>, count: Size) -> List<T> {
  claim result.size == count and identical(result + items, old items)

  rest = items.split_off(count)
  var first = replace(edit items, rest)
  first.shrink_to_fit()
  first
}

// The claims are written in these terms, which are never compiled.

// It has a leaf for each part that its boundaries cut its span into, sealed or not.
pub spec fn Twig.is_valid(self) -> Bool {
  opaque

  @has_rising_boundaries()
    and if @is_sealed() {
      @starts.size == @count() + 1
        and @starts[0] == 0
        and @starts[@count()] == @sealed.entries.size
        and every i in 0..@count() { @starts[i] <= @starts[i + 1] <= @sealed.entries.size }
    } else {
      @leaves.size == @count() and @starts.size == 0 and @sealed.entries.size == 0
    }
}

spec fn Twig.has_rising_boundaries(self) -> Bool {
  @span.is_proper() and every i, boundary in @boundaries {
    @span.parts_at(boundary) and every j in 0..i { @boundaries[j] < boundary }
  }
}

pub spec fn Twig.is_open(self) -> Bool { @is_valid() and not @is_sealed() }

pub spec fn Twig.count(self) -> Int { @boundaries.size + 1 }

pub spec fn Twig.view(self, at: Int) -> View<K, V> {
  View { span: @span_at(at), entries: @held(at) }
}

pub spec fn Twig.span_at(self, at: Int) -> Span<K> {
  Span {
    floor: if 0 < at <= @boundaries.size { @boundaries[at - 1] } else { @span.floor },
    ceiling: if 0 <= at < @boundaries.size { @boundaries[at] } else { @span.ceiling },
  }
}

pub spec fn Twig.held(self, at: Int) -> [Entry<K, V>] {
  if 0 <= at < @leaves.size { return @leaves[at].entries }
  if not (0 <= at < @starts.size - 1 and @starts[at] <= @starts[at + 1] <= @sealed.entries.size) {
    return []
  }

  @sealed.entries[@starts[at]..@starts[at + 1]]
}

// It's valid, and differs from another twig only in how its entries are stored.
pub spec fn Twig.has_leaves_of(self, other: Twig<K, V>) -> Bool {
  @is_valid()
    and @has_spans_of(other)
    and every at in 0..@count() { identical(@held(at), other.held(at)) }
}

pub spec fn Twig.has_spans_of(self, other: Twig<K, V>) -> Bool {
  @span == other.span and @boundaries == other.boundaries
}

// It differs from another twig only in the leaf at this position.
pub spec fn Twig.is_edit_of(self, was: Twig<K, V>, at: Int) -> Bool {
  identical(self, Twig { ..was, leaves: @leaves })
    and @leaves.size == was.leaves.size
    and every i, leaf in @leaves { i == at or identical(leaf, was.leaves[i]) }
}

pub proof fn Twig.edits_leaf(self, was: Twig<K, V>, at: Int) {
  require was.is_open() and @is_edit_of(was, at)

  claim @is_open() and @has_spans_of(was) and not @is_spent()
  claim every i in 0..@count() { i == at or identical(@held(i), was.held(i)) }
}

// Returns the position of the leaf that reaches a point.
pub spec fn Twig.at_for(self, point: K?) -> Size {
  @boundaries.find_where(boundary => point is some(key) and key <= boundary) else @boundaries.size
}

pub proof fn Twig.finds_leaf(self, point: K?) {
  require @is_valid() and @span.reaches(point)

  claim @at_for(point) < @count() and @span_at(@at_for(point)).reaches(point)
}

pub proof fn Twig.spans_within(self, at: Int) {
  require @is_valid() and 0 <= at < @count()

  spec span = @span_at(at)

  claim span.is_proper() and not @is_spent()
  claim if at == 0 {
    span.floor == @span.floor
  } else {
    span.floor is some(low) and @span.parts_at(low)
  }

  claim if at == @count() - 1 {
    span.ceiling == @span.ceiling
  } else {
    span.ceiling is some(high) and @span.parts_at(high)
  }
}

pub proof fn Twig.get_finds(self, at: Size, key: K) {
  require @is_valid() and at < @count() and @span_at(at).covers(key) and is_rising(@held(at))

  claim identical(@get_old(key), value_in(@held(at), key))
  claim if not @is_sealed() { identical(@get_recent(key), value_in(@held(at), key)) }

  prove @find(key) == at and @find_and_prefetch(key) == at

  if @is_sealed() {
    @sealed.get_finds(@starts[at], @starts[at + 1], key)
  } else {
    @leaves[at].get_finds(0, @leaves[at].entries.size, key)
  }
}

// It differs from another twig in nothing but the value of this key.
pub spec fn Twig.is_revalued(self, was: Twig<K, V>, key: K) -> Bool {
  identical(self, Twig { ..was, leaves: @leaves, sealed: @sealed })
    and is_revalued(@sealed.entries, was.sealed.entries, key)
    and @leaves.size == was.leaves.size
    and every i, leaf in @leaves { is_revalued(leaf.entries, was.leaves[i].entries, key) }
}

pub proof fn Twig.revalues(self, was: Twig<K, V>, key: K) {
  require @is_revalued(was, key)

  claim @is_valid() == was.is_valid()
    and @is_spent() == was.is_spent()
    and @is_sealed() == was.is_sealed()
    and @has_spans_of(was)
  claim every at in 0..@count() { is_revalued(@held(at), was.held(at), key) }
}
