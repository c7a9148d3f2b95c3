// What a branch lists, and the lemmas about that.
part of index

spec fn Branch.can_raise(self, ceiling: K, higher: K) -> Bool {
  @is_valid() and @listed(ceiling) is not none and ceiling < higher and every key: K {
    if ceiling < key <= higher { @listed(key) is none }
  }
}

spec fn Branch.twig_for(self, key: K) -> Id? {
  slot = rank(@ceilings, key)
  if slot >= @children.size { return none }
  match @children[slot] {
    :twig(id) => id
    :branch(below) => below.twig_for(key)
  }
}

spec fn Branch.is_raised(self, was: Branch<K, Id>, ceiling: K, higher: K) -> Bool {
  @is_valid() and every key: K {
    identical(
      @listed(key),
      if key == ceiling {
        none
      } else {
        was.listed(if key == higher { ceiling } else { key })
      },
    )
  }
}

spec fn Branch.listed(self, ceiling: K) -> Id? {
  slot = rank(@ceilings, ceiling)
  if slot >= @children.size { return none }
  match @children[slot] {
    :twig(id) => if @ceilings[slot] == ceiling { id } else { none }
    :branch(below) => below.listed(ceiling)
  }
}

spec fn Branch.least_from(self, key: K) -> K? {
  slot = rank(@ceilings, key)
  if slot >= @children.size { return none }
  match @children[slot] {
    :twig(_) => @ceilings[slot]
    :branch(below) => below.least_from(key)
  }
}

// Each child lists only ceilings that are above the one before its own, and the highest is its own.
spec fn Branch.is_valid(self) -> Bool {
  is_sorted(@ceilings) and every slot, child in @children {
    if child is :branch(below) {
      below.is_valid()
        and below.ceilings.last() == @ceilings[slot]
        and (slot == 0 or below.is_above(@ceilings[slot - 1]))
    }
  }
}

spec fn Branch.is_above(self, floor: K) -> Bool {
  every key: K {
    if key <= floor { @listed(key) is none }
  }
}

spec fn Branch.is_before(self, next: Branch<K, Id>) -> Bool {
  @is_valid()
    and next.is_valid()
    and if @ceilings.last() is some(highest) { next.is_above(highest) }
}

// All that the child lists lies between what's listed before a slot and what's listed from there
// on.
spec fn Branch.has_room(self, slot: Int, child: Branch<K, Id>) -> Bool {
  @is_valid()
    and child.is_valid()
    and 0 <= slot <= @ceilings.size
    and (slot == 0 or child.is_above(@ceilings[slot - 1]))
    and child.ceilings.last() is some(highest)
    and every key: K {
      if key <= highest and (slot == 0 or @ceilings[slot - 1] < key) { @listed(key) is none }
    }
}

// It's valid, and lists just what two others do.
spec fn Branch.is_union(self, a: Branch<K, Id>, b: Branch<K, Id>) -> Bool {
  @is_valid() and every key: K { identical(@listed(key), b.listed(key) else a.listed(key)) }
}

spec fn is_sorted<K: Ordered>(keys: [K]) -> Bool {
  every i in 0..keys.size {
    every j in 0..i { keys[j] < keys[i] }
  }
}

// Returns the first slot whose key isn't less than this one.
spec fn rank<K: Ordered>(keys: [K], key: K) -> Int {
  opaque

  claim 0 <= result <= keys.size
  claim result == keys.size or key <= keys[result]
  claim every i in 0..result { keys[i] < key }

  keys.find_where(it => key <= it) else keys.size
}

// A branch lists each of its own ceilings.
proof fn Branch.lists_its_ceiling(self, slot: Int) {
  about @is_valid(), @ceilings[slot]

  require @is_valid() and 0 <= slot < @ceilings.size

  claim @listed(@ceilings[slot]) is not none

  if @children[slot] is :branch(below) { below.lists_its_ceiling(below.ceilings.size - 1) }
}

spec fn Branch.is_changed(self, was: Branch<K, Id>, ceiling: K, twig: Id?) -> Bool {
  @is_valid() and every key: K {
    identical(@listed(key), if key == ceiling { twig } else { was.listed(key) })
  }
}

spec fn Branch.below(self, slot: Int) -> Branch<K, Id> {
  if @children.get(slot) is some(:branch(below)) { below } else { self }
}

// A child may be swapped for one that lists other ceilings, if those stay between its neighbors'.
proof fn Branch.swaps_child(self, was: Branch<K, Id>, slot: Int) {
  require was.is_valid() and 0 <= slot < was.ceilings.size and @ceilings.size == was.ceilings.size
  require was.children[slot] is :branch(_) and @children[slot] is :branch(_)
  require every i in 0..@ceilings.size {
    i == slot or (@ceilings[i] == was.ceilings[i] and identical(@children[i], was.children[i]))
  }

  require @below(slot).is_valid() and @below(slot).ceilings.last() == @ceilings[slot]
  require slot == 0 or @below(slot).is_above(@ceilings[slot - 1])
  require every key: K {
    if was.ceilings[slot] < key <= @ceilings[slot] { was.listed(key) is none }
  }

  claim @is_valid()
  claim every key: K {
    identical(
      @listed(key),
      @below(slot).listed(key)
        else if rank(was.ceilings, key) == slot { none } else { was.listed(key) },
    )
  }

  @below(slot).lists_its_ceiling(@below(slot).ceilings.size - 1)
  if slot + 1 < @ceilings.size { was.lists_its_ceiling(slot + 1) }
  prove is_sorted(@ceilings)
  if slot + 1 < @ceilings.size and @children[slot + 1] is :branch(next) {
    prove every key: K {
      if was.ceilings[slot] < key <= @ceilings[slot] {
        rank(was.ceilings, key) == slot + 1 and was.listed(key) is none
      }
    }

    prove next.is_above(@ceilings[slot])
  }
}

// It has the children of another branch, and one more at a slot.
spec fn Branch.has_one_more(self, was: Branch<K, Id>, slot: Int) -> Bool {
  0 <= slot <= was.ceilings.size
    and @ceilings.size == was.ceilings.size + 1
    and every i in 0..@ceilings.size {
      from = if i < slot { i } else { i - 1 }
      i == slot
        or (@ceilings[i] == was.ceilings[from] and identical(@children[i], was.children[from]))
    }
}

// The new child takes the keys from the ceiling before it up to its own, and the rest stay put.
proof fn Branch.ranks_around(self, was: Branch<K, Id>, slot: Int, key: K) {
  require @has_one_more(was, slot) and is_sorted(@ceilings) and is_sorted(was.ceilings)

  spec before = rank(was.ceilings, key)

  claim rank(@ceilings, key) == before + Int(@ceilings[slot] < key)
  claim if @ceilings[slot] < key { slot <= before } else { before <= slot }
  claim rank(@ceilings, key) == slot or identical(@listed(key), was.listed(key))

  after = rank(@ceilings, key)

  // Each rank is compared with the other list's ceiling there. Text keys need these steps.
  if @ceilings[slot] < key {
    prove slot < after
    prove before >= slot by {
      if before < slot { prove @ceilings[before] == was.ceilings[before] }
    }

    if before < was.ceilings.size { prove @ceilings[before + 1] == was.ceilings[before] }
    if after < @ceilings.size { prove @ceilings[after] == was.ceilings[after - 1] }
    prove after == before + 1
  } else {
    prove after <= slot
    if before < slot { prove @ceilings[before] == was.ceilings[before] }
    if after < slot { prove @ceilings[after] == was.ceilings[after] }
    if slot < before { prove @ceilings[slot + 1] == was.ceilings[slot] }
    prove after == before
  }
}

// A child can be added if nothing that's listed from its slot on is as low as its ceiling.
proof fn Branch.gains_child(self, was: Branch<K, Id>, slot: Int) {
  spec ceiling = @ceilings[slot]

  require was.is_valid() and @has_one_more(was, slot)
  require slot == 0 or was.ceilings[slot - 1] < ceiling
  require every key: K {
    if key <= ceiling and (slot == 0 or was.ceilings[slot - 1] < key) { was.listed(key) is none }
  }

  require if @children[slot] is :branch(below) {
    below.is_valid()
      and below.ceilings.last() == ceiling
      and (slot == 0 or below.is_above(was.ceilings[slot - 1]))
  }

  claim @is_valid()
  claim every key: K {
    if rank(@ceilings, key) == slot {
      was.listed(key) is none
    } else {
      identical(@listed(key), was.listed(key))
    }
  } by {
    @ranks_around(was, slot, key)
  }

  // The child after the new one lists nothing as low as its ceiling.
  if slot < was.ceilings.size {
    was.lists_its_ceiling(slot)
    prove ceiling < was.ceilings[slot]
    if was.children[slot] is :branch(next) {
      was.defers_to_child(slot)
      prove next.is_above(ceiling)
    }
  }
}

proof fn Branch.adopts(self, was: Branch<K, Id>, slot: Int, child: Branch<K, Id>) {
  require was.has_room(slot, child) and @has_one_more(was, slot)
  require @children[slot] is :branch(_) and identical(@below(slot), child)
  require child.ceilings.last() == @ceilings[slot]

  claim @is_union(was, child)

  @gains_child(was, slot)
}

// Two children that were taken from one slot in turn are in order, and have room there together.
proof fn Branch.has_room_for_both(
  self,
  between: Branch<K, Id>,
  slot: Int,
  first: Branch<K, Id>,
  second: Branch<K, Id>,
  joined: Branch<K, Id>,
) {
  require between.has_room(slot, first) and @has_room(slot, second)
  require between.is_union(self, second)
  require slot == 0 or @ceilings[slot - 1] == between.ceilings[slot - 1]

  claim first.is_before(second)
  claim if joined.is_union(first, second) { @has_room(slot, joined) }

  // The highest ceiling that the two list together is the second's.
  if joined.is_union(first, second) {
    high = second.ceilings[second.ceilings.size - 1]
    second.lists_its_ceiling(second.ceilings.size - 1)
    prove joined.listed(high) is not none
    joined.lists_its_ceiling(joined.ceilings.size - 1)
    prove joined.ceilings[joined.ceilings.size - 1] <= high
  }
}

proof fn Branch.lists_twig(self, was: Branch<K, Id>, slot: Int, ceiling: K, twig: Id) {
  require was.is_valid() and was.listed(ceiling) is none and slot == rank(was.ceilings, ceiling)
  require slot == was.ceilings.size or was.children[slot] is :twig(_)
  require @has_one_more(was, slot) and @ceilings[slot] == ceiling
  require @children[slot] is :twig(id) and identical(id, twig)

  claim @is_changed(was, ceiling, twig)

  @gains_child(was, slot)
}

proof fn Branch.drops_twig(self, was: Branch<K, Id>, slot: Int) {
  require was.is_valid() and was.has_one_more(self, slot) and was.children[slot] is :twig(_)

  claim @is_changed(was, was.ceilings[slot], none)

  prove is_sorted(@ceilings)

  prove every key: K {
    identical(@listed(key), if key == was.ceilings[slot] { none } else { was.listed(key) })
  } by {
    was.ranks_around(self, slot, key)
  }
}

proof fn Branch.raises_twig(self, was: Branch<K, Id>, slot: Int, higher: K) {
  require 0 <= slot < was.ceilings.size and was.can_raise(was.ceilings[slot], higher)
  require was.children[slot] is :twig(_) and identical(@children, was.children)
  require @ceilings == was.ceilings.with_item_at(slot, higher)

  claim @is_raised(was, was.ceilings[slot], higher)

  // The next child lists nothing as low as the new ceiling. Text keys need these steps.
  if slot + 1 < @ceilings.size {
    was.lists_its_ceiling(slot + 1)
    prove higher < was.ceilings[slot + 1]
    if was.children[slot + 1] is :branch(next) {
      was.defers_to_child(slot + 1)
      prove next.is_above(higher)
    }
  }

  // Only the keys between the two ceilings change their child.
  prove every key: K {
    rank(@ceilings, key)
      == if was.ceilings[slot] < key <= higher { slot } else { rank(was.ceilings, key) }
  }
}

// The child that's searched for a ceiling lists what the branch does, in that child's range.
proof fn Branch.defers_to_child(self, slot: Int) {
  require @is_valid() and 0 <= slot < @ceilings.size and @children[slot] is :branch(_)

  claim @below(slot).is_valid() and @below(slot).ceilings.last() == @ceilings[slot]
  claim slot == 0 or @below(slot).is_above(@ceilings[slot - 1])
  claim every key: K {
    identical(
      @below(slot).listed(key),
      if rank(@ceilings, key) == slot { @listed(key) } else { none },
    )
  }
}

proof fn Branch.finds_least(self, key: K) {
  require @is_valid()

  claim if @least_from(key) is some(least) {
    key <= least and @twig_for(key) is not none and identical(@twig_for(key), @listed(least))
  } else {
    @twig_for(key) is none
  }

  claim every ceiling: K {
    if key <= ceiling and @listed(ceiling) is not none {
      @least_from(key) is some(least) and least <= ceiling
    }
  }

  slot = rank(@ceilings, key)
  if slot < @children.size and @children[slot] is :branch(below) { below.finds_least(key) }
}
