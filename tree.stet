// A B+ tree: a chain of leaves in order of key, and an index over them. It keeps the two in step,
// and leaves it to its caller to say when and where a leaf splits.
import ./index { Fanout, Index }
import ./leaf { Leaf }

pub type LeafId = index of Tree.links

pub type Tree<K: Key + Ordered + Copy + Owned, V: Owned> {
  links: List<Link<K, V>>,
  vacant: List<LeafId> = [],  // Links that a merge has freed, for a split to reuse.
  index: Index<K, LeafId>,
  pub readonly first: LeafId,

  // This never changes, since the upper part keeps its id in both a split and a merge.
  pub readonly last: LeafId,
}

type Link<K: Key + Ordered + Copy + Owned, V: Owned> {
  leaf: Leaf<K, V>,
  previous: LeafId? = none,
  next: LeafId? = none,
}

// Returns a tree with one empty leaf.
pub fn Tree.new(fanout: Fanout) -> Tree<K, V> {
  only = LeafId(0)
  Tree { links: [Link { leaf: Leaf.new() }], index: Index.new(fanout), first: only, last: only }
}

// The caller may change the leaf's entries, but only the tree may change the keys that it covers.
pub fn Tree.leaf(self, id: LeafId) -> edit Leaf<K, V> { @links[id].leaf }

pub fn Tree.previous(self, id: LeafId) -> LeafId? { @links[id].previous }

pub fn Tree.next(self, id: LeafId) -> LeafId? { @links[id].next }

// Whether two leaves are the same one, or are next to each other.
pub fn Tree.are_near(self, a: LeafId, b: LeafId) -> Bool {
  a == b or @previous(a) == b or @next(a) == b
}

// Searches from the top for the leaf that covers a key.
pub fn Tree.find(self, key: K) -> LeafId { @index.find(key) else @last }

// Moves a leaf's first few entries to a new leaf before it, and returns that.
pub fn Tree.split(edit self, id: LeafId, count: Size) -> LeafId {
  leaf = @leaf(id).split_lower(count)
  previous = @previous(id)
  lower = @store(leaf)
  @connect(previous, lower)
  @connect(lower, id)
  @index.add(@ceiling_of(lower), lower)
  lower
}

// Moves a leaf's first few entries to the end of the leaf before it.
pub fn Tree.pass_back(edit self, id: LeafId, count: Size) {
  previous = @previous(id) else panic("the first leaf has nowhere to pass entries")
  old_ceiling = @ceiling_of(previous)
  moved = @leaf(id).split_lower(count)
  @leaf(previous).append(moved)
  @index.raise(old_ceiling, @ceiling_of(previous))
}

// Moves all of a leaf's entries to the leaf after it, and frees its id.
pub fn Tree.merge_into_next(edit self, id: LeafId) {
  next = @next(id) else panic("the last leaf has nothing to merge into")
  @index.remove(@ceiling_of(id))
  var merged = replace(edit @leaf(id), Leaf.new())
  merged.append(replace(edit @leaf(next), Leaf.new()))
  @leaf(next) = merged
  @connect(@previous(id), next)
  @vacant.push(id)
}

fn Tree.store(edit self, take leaf: Leaf<K, V>) -> LeafId {
  if @vacant.pop() is some(id) {
    @links[id] = Link { leaf }
    return id
  }

  @links.push(Link { leaf })
  LeafId(@links.size - 1)
}

fn Tree.connect(edit self, before: LeafId?, after: LeafId) {
  @links[after].previous = before
  if before is some(id) { @links[id].next = after } else { @first = after }
}

fn Tree.ceiling_of(self, id: LeafId) -> K {
  @leaf(id).ceiling else panic("only the last leaf has no ceiling")
}
