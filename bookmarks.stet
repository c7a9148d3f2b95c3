// The leaves that a map remembers besides the current one, which is the one that its tree holds.
import ./landings { Landings }
import ./span { Span }
import ./tree { Place, Tree }

pub data Bookmark<K: Ordered> { span: Span<K>, place: Place, landings: Landings, last_hit: Size }

pub type Bookmarks<K: Key + Ordered + Copy + Owned> {
  pub readonly list: List<Bookmark<K>> = [],  // In order of key.
}

pub fn Bookmarks.new() -> Bookmarks<K> { Bookmarks {} }

// Returns the position of the bookmark whose leaf covers a key.
pub inline fn Bookmarks.find(self, key: K) -> Size? {
  at = @list.partition_point(it => it.span.ceiling is some(high) and high < key)
  if at < @list.size and @list[at].span.covers(key) { at } else { none }
}

// Returns the position of a leaf's bookmark.
pub fn Bookmarks.position_of(self, place: Place) -> Size? {
  @list.find_where(it => it.place == place)
}

// Returns the position of the bookmark that has gone longest without a hit.
pub fn Bookmarks.stalest(self) -> Size? { @list.find_min_by(it => it.last_hit) }

pub fn Bookmarks.add(edit self, take bookmark: Bookmark<K>) {
  at = @list.partition_point(it => it.span.is_before(bookmark.span))
  @list.insert(at, bookmark)
}

pub fn Bookmarks.remove(edit self, at: Size) -> ignorable Bookmark<K> { @list.remove(at) }

// Records that a new key landed at a slot of a bookmark's leaf.
pub inline fn Bookmarks.hit(edit self, at: Size, slot: Size, now: Size) {
  edit bookmark = @list[at]
  bookmark.landings.record(slot)
  bookmark.last_hit = now
}

// Records that a leaf, which may have no bookmark, lost the entry at a slot.
pub fn Bookmarks.forget(edit self, place: Place, slot: Size) {
  if @position_of(place) is some(at) { @list[at].landings.forget(slot) }
}

// Does the same for the first entry of the first leaf.
pub inline fn Bookmarks.forget_first(edit self) {
  if @list.size > 0 and @list[0].span.floor is none { @list[0].landings.forget(0) }
}

// Records that a leaf, which may have no bookmark, gained entries at its start.
pub fn Bookmarks.gain(edit self, place: Place, count: Size) {
  if @position_of(place) is some(at) { @list[at].landings.gain(count) }
}

// Finds the leaves again after a split or a merge, which may have shifted or widened them. Doing
// that now spares the hits a search.
pub fn Bookmarks.refresh<K: Key + Ordered + Copy + Owned, V: Owned>(edit self, tree: Tree<K, V>) {
  for edit bookmark in @list {
    if tree.has_leaf(bookmark.place, bookmark.span) { continue }
    bookmark.place = if bookmark.span.ceiling is some(high) { tree.find(high) } else { tree.last() }
    bookmark.span = tree.span_at(bookmark.place)
  }
}
