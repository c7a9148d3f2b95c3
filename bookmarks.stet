// The leaves that a map remembers besides the current one, which is the one that its tree holds.
part proofs/bookmarks

import ./focus { Trail }
import ./span { Span }
import ./tree { Place, Tree }
import ./trend { Trend }

pub data Bookmark<K: Ordered> { span: Span<K>, place: Place, trend: Trend }

pub type Bookmarks<K: Key + Ordered + Copy + Owned> {
  pub readonly list: List<Bookmark<K>> = [],  // In order of key.
}

pub fn Bookmarks.new() -> Bookmarks<K> {
  claim result.is_valid()
    and result.list.size == 0
    and every point: K? { result.get(point) is none }

  Bookmarks {}
}

// Returns the position of the bookmark whose leaf covers a key.
pub inline fn Bookmarks.find(self, key: K) -> Size? {
  claim if result is some(at) { at < @list.size and @list[at].span.covers(key) }
  claim if @is_valid() {
    if result is some(at) { @get(key) == @list[at] } else { @get(key) is none }
  }

  at = @list.partition_point(it => it.span.ceiling is some(high) and high < key)
  if at < @list.size and @list[at].span.covers(key) { at } else { none }
}

// Returns the position of a leaf's bookmark.
pub fn Bookmarks.position_of(self, place: Place) -> Size? {
  @list.find_where(it => it.place == place)
}

// Returns a leaf's trend, to read or to edit, or none if the leaf has no bookmark.
pub fn Bookmarks.trend_of(self, place: Place) -> edit Trend? {
  if @position_of(place) is some(at) { @list[at].trend } else { none }
}

// Returns the position of the bookmark that has gone longest without a hit.
pub fn Bookmarks.stalest(self) -> Size? {
  claim if result is some(at) {
    at < @list.size and every point: K? {
      if @get(point) is some(it) { @list[at].trend.last_hit <= it.trend.last_hit }
    }
  } else {
    @list.size == 0
  }

  @list.find_min_by(it => it.trend.last_hit)
}

pub fn Bookmarks.add(edit self, take bookmark: Bookmark<K>) {
  spec was = old self
  spec span = (old bookmark).span
  spec is_ready = was.is_valid() and span.is_proper() and every point: K? {
    if span.reaches(point) { was.get(point) is none }
  }

  claim @list.size == was.list.size + 1
  claim if is_ready { @is_changed(was, span, bookmark) }

  at = @list.partition_point(it => it.span.is_before(bookmark.span))
  @list.insert(at, bookmark)
}

pub fn Bookmarks.remove(edit self, at: Size) -> ignorable Bookmark<K> {
  spec was = old self

  claim @list.size == was.list.size - 1 and result == was.list[at]
  claim if was.is_valid() { @is_changed(was, result.span, none) and was.holds(result) }

  @list.remove(at)
}

// Records that a new key landed at a slot of a bookmark's leaf.
pub inline fn Bookmarks.hit(edit self, at: Size, slot: Size, now: Size) {
  spec was = old self

  claim @list.size == was.list.size
    and @list[at] == Bookmark { ..was.list[at], trend: @list[at].trend }
    and @list[at].trend.trail()
      == Trail { marks: was.list[at].trend.landings.marks().after(slot), last_hit: now }
  claim if was.is_valid() { @is_changed(was, @list[at].span, @list[at]) }

  @list[at].trend.hit(slot, now)
}

// Finds the leaves again after a split or a merge, which may have shifted or widened them. Doing
// that now spares the hits a search.
pub fn Bookmarks.refresh<K: Key + Ordered + Copy + Owned, V: Owned>(edit self, tree: Tree<K, V>) {
  claim @list.size == (old @list).size
  claim if tree.is_valid() { @is_refreshed(old self, tree) }

  for at, edit bookmark in @list {
    // The bookmarks that are still to come are as they were.
    invariant @list.size == (old @list).size
      and every i in at..@list.size { @list[i] == (old @list)[i] }
    invariant if tree.is_valid() {
      every i in 0..at { @list[i] == (old @list)[i].found_in(tree) }
    }

    proof if tree.is_valid() { tree.finds_by_ceiling() }
    if tree.has_leaf(bookmark.place, bookmark.span) { continue }
    bookmark.place = if bookmark.span.ceiling is some(high) { tree.find(high) } else { tree.last() }
    bookmark.span = tree.span_at(bookmark.place)
  }
}

// The claims are written in these terms, which are never compiled.

// The bookmarks are in order, and no two overlap.
pub spec fn Bookmarks.is_valid(self) -> Bool {
  opaque

  every i, it in @list {
    it.span.is_proper() and every j in 0..i { @list[j].span.is_before(it.span) }
  }
}

// Returns the bookmark that reaches a point.
pub spec fn Bookmarks.get(self, point: K?) -> Bookmark<K>? {
  opaque

  claim if result is some(it) { it.span.reaches(point) and @list.size > 0 }

  @list.get(@position_for(point))
}

pub spec fn Bookmarks.trail_for(self, point: K?) -> Trail? { (try @get(point)).trend.trail() }

// Returns the earliest of the bookmarks' last hits and one other time.
pub spec fn Bookmarks.oldest_hit(self, other: Int) -> Int {
  opaque

  claim result <= other and every it in @list { result <= it.trend.last_hit }
  claim result == other or any it in @list { result == it.trend.last_hit }

  if @list.find_min_by(it => it.trend.last_hit) is some(at) {
    min(@list[at].trend.last_hit, other)
  } else {
    other
  }
}

pub spec fn Bookmarks.holds(self, bookmark: Bookmark<K>) -> Bool {
  bookmark.span.is_proper() and @get(bookmark.span.ceiling) == bookmark and every point: K? {
    if bookmark.span.reaches(point) { @get(point) == bookmark }
  }
}

// Each bookmark has the place and the span of one of a tree's leaves.
pub spec fn Bookmarks.fits<K: Key + Ordered + Copy + Owned, V: Owned>(
  self,
  tree: Tree<K, V>,
) -> Bool {
  @is_valid() and every point: K? {
    if @get(point) is some(it) {
      it.place == tree.place_for(point) and it.span == tree.leaf_for(point).span
    }
  }
}

// It's valid, and differs from other bookmarks only in having this one, or none, for a span.
pub spec fn Bookmarks.is_changed(
  self,
  was: Bookmarks<K>,
  span: Span<K>,
  bookmark: Bookmark<K>?,
) -> Bool {
  @is_valid() and every point: K? {
    @get(point) == if span.reaches(point) { bookmark } else { was.get(point) }
  }
}

// It's valid, and differs from other bookmarks only in their landings.
pub spec fn Bookmarks.has_leaves_of(self, was: Bookmarks<K>) -> Bool {
  @is_valid() and @list.size == was.list.size and every point: K? {
    (now, before) = (@get(point), was.get(point))
    now?.span == before?.span
      and now?.place == before?.place
      and now?.trend.last_hit == before?.trend.last_hit
  }
}

// Each bookmark has gone to the leaf that has its old ceiling.
pub spec fn Bookmarks.is_refreshed<K: Key + Ordered + Copy + Owned, V: Owned>(
  self,
  was: Bookmarks<K>,
  tree: Tree<K, V>,
) -> Bool {
  opaque

  @list.size == was.list.size and every i, it in was.list { @list[i] == it.found_in(tree) }
}
