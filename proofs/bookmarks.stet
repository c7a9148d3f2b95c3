// The lemmas about bookmarks.
part of bookmarks

spec fn Bookmarks.position_for(self, point: K?) -> Int {
  opaque

  claim 0 <= result <= @list.size
  claim result == @list.size or @list[result].span.reaches(point)
  claim every i in 0..result { not @list[i].span.reaches(point) }

  @list.find_where(it => it.span.reaches(point)) else @list.size
}

spec fn Bookmark.found_in<K: Key + Ordered + Copy + Owned, V: Owned>(
  self,
  tree: Tree<K, V>,
) -> Bookmark<K> {
  Bookmark { ..self, place: tree.place_for(@span.ceiling), span: tree.leaf_for(@span.ceiling).span }
}

pub proof fn Bookmarks.holds_at(self, at: Int) {
  require @is_valid() and 0 <= at < @list.size

  claim @holds(@list[at])
}

pub proof fn Bookmarks.finds_oldest(self, other: Int) {
  require @is_valid()

  claim every point: K? {
    if @get(point) is some(it) { @oldest_hit(other) <= it.trend.last_hit }
  }

  claim @oldest_hit(other) == other
    or any point: K? { @get(point)?.trend.last_hit == @oldest_hit(other) }
}

// A leaf's bookmark can be found by its place, just as by any of its keys.
pub proof fn Bookmarks.finds_place<K: Key + Ordered + Copy + Owned, V: Owned>(
  self,
  tree: Tree<K, V>,
  place: Place,
) {
  require tree.is_valid() and @fits(tree) and tree.has(place)

  spec span = tree.leaf_at(place).span

  claim if @position_of(place) is some(at) {
    @list[at].span == span and @holds(@list[at])
  } else {
    every point: K? {
      if span.reaches(point) { @get(point) is none }
    }
  }

  tree.is_only_leaf(place)
  if @position_of(place) is some(at) { @holds_at(at) }
}

// No leaf with a bookmark has shrunk, and only the one that reaches a point may have grown.
pub spec fn Bookmarks.outlasts<K: Key + Ordered + Copy + Owned, V: Owned>(
  self,
  tree: Tree<K, V>,
  grown: K?,
) -> Bool {
  every point: K? {
    if @get(point) is some(it) {
      tree.leaf_for(point).span
        == if it.span.reaches(grown) { tree.leaf_for(grown).span } else { it.span }
    }
  }
}

proof fn Bookmarks.refreshes_at<K: Key + Ordered + Copy + Owned, V: Owned>(
  self,
  was: Bookmarks<K>,
  tree: Tree<K, V>,
  grown: K?,
  at: Int,
) {
  require was.is_valid() and tree.is_valid() and was.outlasts(tree, grown)
  require @is_refreshed(was, tree) and 0 <= at < @list.size and @list.size == was.list.size

  spec now = @list[at]
  spec before = was.list[at]

  claim now == before.found_in(tree) and now.span.is_proper()
  claim now.span == if before.span.reaches(grown) { tree.leaf_for(grown).span } else { before.span }
  claim every point: K? {
    now.span.reaches(point) == (tree.place_for(point) == now.place)
  }

  was.holds_at(at)
  tree.is_only_leaf(now.place)
}

// So a refresh spreads that leaf's bookmark over it, and keeps the others as they were.
pub proof fn Bookmarks.refreshes<K: Key + Ordered + Copy + Owned, V: Owned>(
  self,
  was: Bookmarks<K>,
  tree: Tree<K, V>,
  grown: K?,
) {
  require was.is_valid() and tree.is_valid() and was.outlasts(tree, grown)
  require @is_refreshed(was, tree) and @list.size == was.list.size

  spec whole = tree.leaf_for(grown).span

  claim @fits(tree)
  claim every point: K? {
    @trail_for(point)
      == if whole.reaches(point) { was.trail_for(grown) } else { was.trail_for(point) }
  }

  tree.is_only_leaf(tree.place_for(grown))
  prove every i in 0..@list.size {
    @list[i] == was.list[i].found_in(tree)
      and @list[i].span.is_proper()
      and @list[i].span == (if was.list[i].span.reaches(grown) { whole } else { was.list[i].span })
  } by {
    @refreshes_at(was, tree, grown, i)
  }

  prove every i in 0..@list.size {
    every j in 0..i { @list[j].span.is_before(@list[i].span) }
  } by {
    prove was.list[j].span.is_before(was.list[i].span)
    tree.leaves_are_apart(@list[j].place, @list[i].place)
  }

  prove every i in 0..@list.size {
    every point: K? {
      @list[i].span.reaches(point) == (tree.place_for(point) == @list[i].place)
    }
  } by {
    @refreshes_at(was, tree, grown, i)
  }

  prove every point: K? {
    @position_for(point)
      == if whole.reaches(point) { was.position_for(grown) } else { was.position_for(point) }
  }
}

// A change to the bookmarks' landings leaves the same leaves remembered.
pub proof fn Bookmarks.keeps_leaves(self, was: Bookmarks<K>) {
  require was.is_valid() and @list.size == was.list.size
  require every i, it in @list {
    before = was.list[i]
    it.span == before.span
      and it.place == before.place
      and it.trend.last_hit == before.trend.last_hit
  }

  claim @has_leaves_of(was)
}
