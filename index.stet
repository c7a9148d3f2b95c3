// The levels of the tree above its twigs, which find the twig that covers a key.
//
// Each twig is listed under its ceiling. The last twig has no ceiling, so it isn't listed.
part proofs/index

import ./search { count_leading }

// The fanout is the most children that a branch may have.
pub type Fanout = Size where it >= 4

pub type Index<K: Key + Ordered + Copy + Owned, Id: Plain> { fanout: Fanout, root: Branch<K, Id> }

// Each child has the highest ceiling that's listed under it. All twigs are equally deep, and every
// branch but the root is at least half full.
type Branch<K: Key + Ordered + Copy + Owned, Id: Plain> {
  ceilings: List<K> = [],
  children: List<Child<K, Id>> = [],
} where ceilings.size == children.size

type Child<K: Key + Ordered + Copy + Owned, Id: Plain> = twig(Id) | branch(Box<Branch<K, Id>>)

pub fn Index.new(fanout: Fanout) -> Index<K, Id> {
  claim result.is_valid() and every ceiling: K { result.listed(ceiling) is none }

  Index { fanout, root: Branch {} }
}

// Returns the twig with the lowest ceiling that's at least the key, or none if all are lower.
pub fn Index.find(self, key: K) -> Id? {
  claim if @is_valid() { identical(result, @twig_for(key)) }

  @root.find(key)
}

// Lists a twig under a ceiling that no other twig has.
pub fn Index.add(edit self, ceiling: K, twig: Id) {
  claim if (old self).is_valid() and (old self).listed(ceiling) is none {
    @is_changed(old self, ceiling, twig)
  }

  @root.add(ceiling, twig, @fanout)
  if @root.size() > @fanout {
    overfull = replace(edit @root, Branch {})
    @root.adopt_halves(0, overfull)
  }
}

// Changes a listed ceiling to a higher one, which must still be lower than the next.
pub fn Index.raise(edit self, ceiling: K, higher: K) {
  claim if (old self).can_raise(ceiling, higher) { @is_raised(old self, ceiling, higher) }

  @root.raise(ceiling, higher)
}

// Drops the twig that's listed under a ceiling.
pub fn Index.remove(edit self, ceiling: K) {
  claim if (old self).is_valid() and (old self).listed(ceiling) is not none {
    @is_changed(old self, ceiling, none)
  }

  @root.remove(ceiling, @fanout)
  if @root.children is [:branch(_)] { @root = @root.detach(0) }
}

fn Branch.size(self) -> Size { @children.size }

fn Branch.highest(self) -> read K { @ceilings[@ceilings.size - 1] }

inline fn Branch.slot_for(self, key: K) -> Size {
  claim if is_sorted(@ceilings) { result == rank(@ceilings, key) }

  count_leading(@ceilings, ceiling => ceiling < key)
}

fn Branch.find(self, key: K) -> Id? {
  claim if @is_valid() { identical(result, @twig_for(key)) }

  match try @children.get(@slot_for(key)) {
    :twig(id) => id
    :branch(below) => below.find(key)
  }
}

// This may leave the branch with one child too many, for its parent to split.
fn Branch.add(edit self, ceiling: K, twig: Id, fanout: Fanout) {
  claim if (old self).is_valid() and (old self).listed(ceiling) is none {
    @is_changed(old self, ceiling, twig)
  }

  slot = @slot_for(ceiling)

  // A ceiling that's higher than all the others goes under the last child.
  nearest = min(slot, @size() - 1)
  if edit @children.get(nearest) is some(:branch(below)) {
    below.add(ceiling, twig, fanout)
    @ceilings[nearest] = below.highest()
    proof if (old self).is_valid() and (old self).listed(ceiling) is none {
      (old self).defers_to_child(nearest)
      prove @below(nearest).is_changed((old self).below(nearest), ceiling, twig)
      @swaps_child(old self, nearest)
    }

    if below.size() > fanout { @adopt_halves(nearest, @detach(nearest)) }
  } else {
    @ceilings.insert(slot, ceiling)
    @children.insert(slot, :twig(twig))

    // This is only just proved without the lemma.
    proof if (old self).is_valid() and (old self).listed(ceiling) is none {
      @lists_twig(old self, slot, ceiling, twig)
    }
  }
}

fn Branch.raise(edit self, ceiling: K, higher: K) {
  spec last = (old @ceilings).last()

  claim @ceilings.size == old @ceilings.size
  claim if (old self).can_raise(ceiling, higher) {
    @is_raised(old self, ceiling, higher)
      and @ceilings.last() == if last == ceiling { some(higher) } else { last }
  }

  slot = @slot_for(ceiling)
  if @ceilings[slot] == ceiling { @ceilings[slot] = higher }
  proof if (old self).can_raise(ceiling, higher) and @children[slot] is :twig(_) {
    @raises_twig(old self, slot, higher)
  }

  if edit @children[slot] is :branch(below) {
    below.raise(ceiling, higher)
    proof if (old self).can_raise(ceiling, higher) {
      (old self).defers_to_child(slot)
      @swaps_child(old self, slot)
    }
  }
}

// This may leave the branch less than half full, for its parent to mend.
fn Branch.remove(edit self, ceiling: K, fanout: Fanout) {
  claim if (old self).is_valid() and (old self).listed(ceiling) is not none {
    @is_changed(old self, ceiling, none)
  }

  slot = @slot_for(ceiling)
  if edit @children[slot] is :branch(below) {
    below.remove(ceiling, fanout)
    @ceilings[slot] = below.highest()
    proof if (old self).is_valid() and (old self).listed(ceiling) is not none {
      (old self).defers_to_child(slot)
      prove @below(slot).is_changed((old self).below(slot), ceiling, none)
      @swaps_child(old self, slot)
    }

    if below.size() < fanout / 2 { @rebalance_pair(max(slot - 1, 0), fanout) }
  } else {
    @ceilings.remove(slot)
    @children.remove(slot)
    proof if (old self).is_valid() and (old self).listed(ceiling) is not none {
      @drops_twig(old self, slot)
    }
  }
}

// Joins a child with the next, and divides them evenly again if that makes too many.
fn Branch.rebalance_pair(edit self, slot: Size, fanout: Fanout) {
  claim if (old self).is_valid() {
    @is_valid() and every key: K { identical(@listed(key), (old self).listed(key)) }
  }

  var joined = @detach(slot)
  spec first = joined
  spec between = self
  next = @detach(slot)
  spec second = next
  joined.append(next)

  // Keys that have a Text need this lemma.
  proof if (old self).is_valid() { @has_room_for_both(between, slot, first, second, joined) }
  if joined.size() > fanout { @adopt_halves(slot, joined) } else { @adopt(slot, joined) }
}

fn Branch.adopt(edit self, slot: Size, take child: Branch<K, Id>) {
  claim if (old self).has_room(slot, child) { @is_union(old self, child) }
  claim child.ceilings.size > 0
  claim @ceilings == (old @ceilings)[..slot] + [child.highest()] + (old @ceilings)[slot..]

  @ceilings.insert(slot, child.highest())
  @children.insert(slot, :branch(Box.of(child)))
  proof if (old self).has_room(slot, old child) { @adopts(old self, slot, old child) }
}

fn Branch.adopt_halves(edit self, slot: Size, take child: Branch<K, Id>) {
  claim if (old self).has_room(slot, child) { @is_union(old self, child) }

  var lower = child
  upper = lower.split_off(lower.size() / 2)
  @adopt(slot, lower)
  @adopt(slot + 1, upper)
}

fn Branch.split_off(edit self, slot: Size) -> Branch<K, Id> {
  claim if (old self).is_valid() { @is_before(result) and (old self).is_union(self, result) }

  Branch { ceilings: @ceilings.split_off(slot), children: @children.split_off(slot) }
}

fn Branch.append(edit self, take next: Branch<K, Id>) {
  claim if (old self).is_before(next) { @is_union(old self, next) }

  Branch { ceilings, children } = take next
  @ceilings.append(ceilings)
  @children.append(children)
}

fn Branch.detach(edit self, slot: Size) -> Branch<K, Id> {
  claim if (old self).is_valid() {
    @has_room(slot, result) and (old self).is_union(self, result)
  }

  claim slot < old @ceilings.size and @ceilings == (old @ceilings).without(slot)
  claim if (old self).is_valid() { result.ceilings.last() == (old @ceilings)[slot] }

  @ceilings.remove(slot)
  match @children.remove(slot) {
    :branch(child) => take child.value
    :twig(_) => panic("a branch's siblings are branches too")
  }
}

// The claims are written in these terms, which are never compiled.

pub spec fn Index.is_valid(self) -> Bool { @root.is_valid() }

// Returns the twig that's listed under exactly this ceiling.
pub spec fn Index.listed(self, ceiling: K) -> Id? { @root.listed(ceiling) }

// Returns the twig with the lowest ceiling that's at least the key, if there is one.
pub spec fn Index.twig_for(self, key: K) -> Id? { @root.twig_for(key) }

pub proof fn Index.twig_for_is_least(self, key: K) {
  require @is_valid()

  claim @twig_for(key) is none or any ceiling: K {
    key <= ceiling
      and identical(@listed(ceiling), @twig_for(key))
      and @lists_none_between(key, ceiling)
  }

  claim @twig_for(key) is not none or @lists_none_between(key, none)

  @root.finds_least(key)
}

pub spec fn Index.lists_none_between(self, low: K, high: K?) -> Bool {
  every key: K {
    if low <= key and not (high is some(limit) and limit <= key) { @listed(key) is none }
  }
}

// It's valid, and differs from another index only in what it lists under this ceiling.
pub spec fn Index.is_changed(self, was: Index<K, Id>, ceiling: K, twig: Id?) -> Bool {
  @root.is_changed(was.root, ceiling, twig)
}

pub spec fn Index.is_raised(self, was: Index<K, Id>, ceiling: K, higher: K) -> Bool {
  @root.is_raised(was.root, ceiling, higher)
}

pub spec fn Index.can_raise(self, ceiling: K, higher: K) -> Bool {
  @root.can_raise(ceiling, higher)
}
