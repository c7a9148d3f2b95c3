// The levels of the tree above its twigs, which find the twig that covers a key.
//
// Each twig is listed under its ceiling. The last twig has no ceiling, so it isn't listed.
import ./search { count_leading }

// The fanout is the most children that a branch may have.
pub type Fanout = Size where it >= 4

pub type Index<K: Key + Ordered + Copy + Owned, Id: Plain> { fanout: Fanout, root: Branch<K, Id> }

// Each child has the highest ceiling that's listed under it. All twigs are equally deep, and every
// branch but the root is at least half full.
type Branch<K: Key + Ordered + Copy + Owned, Id: Plain> {
  ceilings: List<K> = [],
  children: List<Child<K, Id>> = [],
}
  claim @ceilings.size == @children.size

type Child<K: Key + Ordered + Copy + Owned, Id: Plain> = twig(Id) | branch(Box<Branch<K, Id>>)

pub fn Index.new(fanout: Fanout) -> Index<K, Id> { Index { fanout, root: Branch {} } }

// Returns the twig with the lowest ceiling that's at least the key, or none if all are lower.
pub fn Index.find(self, key: K) -> Id? { @root.find(key) }

// Lists a twig under a ceiling that no other twig has.
pub fn Index.add(edit self, ceiling: K, twig: Id) {
  @root.add(ceiling, twig, @fanout)
  if @root.size() > @fanout {
    overfull = replace(edit @root, Branch {})
    @root.adopt_halves(0, overfull)
  }
}

// Changes a listed ceiling to a higher one, which must still be lower than the next.
pub fn Index.raise(edit self, ceiling: K, higher: K) { @root.raise(ceiling, higher) }

// Drops the twig that's listed under a ceiling.
pub fn Index.remove(edit self, ceiling: K) {
  @root.remove(ceiling, @fanout)
  if @root.children is [:branch(_)] { @root = @root.detach(0) }
}

fn Branch.size(self) -> Size { @children.size }

fn Branch.highest(self) -> read K { @ceilings[@ceilings.size - 1] }

inline fn Branch.slot_for(self, key: K) -> Size {
  count_leading(@ceilings, ceiling => ceiling < key)
}

fn Branch.find(self, key: K) -> Id? {
  match try @children.get(@slot_for(key)) {
    :twig(id) => id
    :branch(below) => below.find(key)
  }
}

// This may leave the branch with one child too many, for its parent to split.
fn Branch.add(edit self, ceiling: K, twig: Id, fanout: Fanout) {
  slot = @slot_for(ceiling)

  // A ceiling that's higher than all the others goes under the last child.
  nearest = min(slot, @size() - 1)
  if edit @children.get(nearest) is some(:branch(below)) {
    below.add(ceiling, twig, fanout)
    @ceilings[nearest] = below.highest()
    if below.size() > fanout { @adopt_halves(nearest, @detach(nearest)) }
  } else {
    @ceilings.insert(slot, ceiling)
    @children.insert(slot, :twig(twig))
  }
}

fn Branch.raise(edit self, ceiling: K, higher: K) {
  slot = @slot_for(ceiling)
  if @ceilings[slot] == ceiling { @ceilings[slot] = higher }
  if edit @children[slot] is :branch(below) { below.raise(ceiling, higher) }
}

// This may leave the branch less than half full, for its parent to mend.
fn Branch.remove(edit self, ceiling: K, fanout: Fanout) {
  slot = @slot_for(ceiling)
  if edit @children[slot] is :branch(below) {
    below.remove(ceiling, fanout)
    @ceilings[slot] = below.highest()
    if below.size() < fanout / 2 { @rebalance_pair(max(slot - 1, 0), fanout) }
  } else {
    @ceilings.remove(slot)
    @children.remove(slot)
  }
}

// Joins a child with the next, and divides them evenly again if that makes too many.
fn Branch.rebalance_pair(edit self, slot: Size, fanout: Fanout) {
  var joined = @detach(slot)
  joined.append(@detach(slot))
  if joined.size() > fanout { @adopt_halves(slot, joined) } else { @adopt(slot, joined) }
}

fn Branch.adopt(edit self, slot: Size, take child: Branch<K, Id>) {
  @ceilings.insert(slot, child.highest())
  @children.insert(slot, :branch(Box.of(child)))
}

fn Branch.adopt_halves(edit self, slot: Size, take child: Branch<K, Id>) {
  var lower = child
  upper = lower.split_off(lower.size() / 2)
  @adopt(slot, lower)
  @adopt(slot + 1, upper)
}

fn Branch.split_off(edit self, slot: Size) -> Branch<K, Id> {
  Branch { ceilings: @ceilings.split_off(slot), children: @children.split_off(slot) }
}

fn Branch.append(edit self, take next: Branch<K, Id>) {
  Branch { ceilings, children } = take next
  @ceilings.append(ceilings)
  @children.append(children)
}

fn Branch.detach(edit self, slot: Size) -> Branch<K, Id> {
  @ceilings.remove(slot)
  match @children.remove(slot) {
    :branch(child) => take child.value
    :twig(_) => panic("a branch's siblings are branches too")
  }
}
