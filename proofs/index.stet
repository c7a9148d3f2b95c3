// What a branch lists, and the lemmas about that.
part of index

spec fn Branch.can_raise(self, ceiling: K, higher: K) -> Bool {
  @is_valid() and @listed(ceiling) is not none and ceiling < higher and every key: K {
    if ceiling < key <= higher { @listed(key) is none }
  }
}

spec fn Branch.twig_for(self, key: K) -> Id? {
  slot = rank(@ceilings, key)
  if slot >= @children.size { return none }
  match @children[slot] {
    :twig(id) => id
    :branch(below) => below.twig_for(key)
  }
}

spec fn Branch.is_raised(self, was: Branch<K, Id>, ceiling: K, higher: K) -> Bool {
  @is_valid() and every key: K {
    identical(
      @listed(key),
      if key == ceiling {
        none
      } else {
        was.listed(if key == higher { ceiling } else { key })
      },
    )
  }
}

spec fn Branch.listed(self, ceiling: K) -> Id? {
  slot = rank(@ceilings, ceiling)
  if slot >= @children.size { return none }
  match @children[slot] {
    :twig(id) => if @ceilings[slot] == ceiling { id } else { none }
    :branch(below) => below.listed(ceiling)
  }
}

spec fn Branch.least_from(self, key: K) -> K? {
  slot = rank(@ceilings, key)
  if slot >= @children.size { return none }
  match @children[slot] {
    :twig(_) => @ceilings[slot]
    :branch(below) => below.least_from(key)
  }
}

// Each child lists only ceilings that are above the one before its own, and the highest is its own.
spec fn Branch.is_valid(self) -> Bool {
  is_sorted(@ceilings) and every slot, child in @children {
    if child is :branch(below) {
      below.is_valid()
        and below.ceilings.last() == @ceilings[slot]
        and (slot == 0 or below.is_above(@ceilings[slot - 1]))
    }
  }
}

spec fn Branch.is_above(self, floor: K) -> Bool {
  every key: K {
    if key <= floor { @listed(key) is none }
  }
}

spec fn Branch.is_before(self, next: Branch<K, Id>) -> Bool {
  @is_valid()
    and next.is_valid()
    and if @ceilings.last() is some(highest) { next.is_above(highest) }
}

// All that the child lists lies between what's listed before a slot and what's listed from there
// on.
spec fn Branch.has_room(self, slot: Int, child: Branch<K, Id>) -> Bool {
  @is_valid()
    and child.is_valid()
    and 0 <= slot <= @ceilings.size
    and (slot == 0 or child.is_above(@ceilings[slot - 1]))
    and child.ceilings.last() is some(highest)
    and every key: K {
      if key <= highest and (slot == 0 or @ceilings[slot - 1] < key) { @listed(key) is none }
    }
}

// It's valid, and lists just what two others do.
spec fn Branch.is_union(self, a: Branch<K, Id>, b: Branch<K, Id>) -> Bool {
  @is_valid() and every key: K { identical(@listed(key), b.listed(key) else a.listed(key)) }
}

spec fn is_sorted<K: Ordered>(keys: [K]) -> Bool {
  every i in 0..keys.size {
    every j in 0..i { keys[j] < keys[i] }
  }
}

// Returns the first slot whose key isn't less than this one.
spec fn rank<K: Ordered>(keys: [K], key: K) -> Int {
  opaque

  claim 0 <= result <= keys.size
  claim result == keys.size or key <= keys[result]
  claim every i in 0..result { keys[i] < key }

  keys.find_where(it => key <= it) else keys.size
}

// A branch lists each of its own ceilings.
proof fn Branch.lists_its_ceiling(self, slot: Int) {
  about @is_valid(), @ceilings[slot]

  require @is_valid() and 0 <= slot < @ceilings.size

  claim @listed(@ceilings[slot]) is not none

  if @children[slot] is :branch(below) { below.lists_its_ceiling(below.ceilings.size - 1) }
}

spec fn Branch.is_changed(self, was: Branch<K, Id>, ceiling: K, twig: Id?) -> Bool {
  @is_valid() and every key: K {
    identical(@listed(key), if key == ceiling { twig } else { was.listed(key) })
  }
}

spec fn Branch.below(self, slot: Int) -> Branch<K, Id> {
  if @children.get(slot) is some(:branch(below)) { below } else { self }
}

// A child may be swapped for one that lists other ceilings, if those stay between its neighbors'.
proof fn Branch.swaps_child(self, was: Branch<K, Id>, slot: Int) {
  require was.is_valid() and 0 <= slot < was.ceilings.size and @ceilings.size == was.ceilings.size
  require was.children[slot] is :branch(_) and @children[slot] is :branch(_)
  require every i in 0..@ceilings.size {
    i == slot or (@ceilings[i] == was.ceilings[i] and identical(@children[i], was.children[i]))
  }

  require @below(slot).is_valid() and @below(slot).ceilings.last() == @ceilings[slot]
  require slot == 0 or @below(slot).is_above(@ceilings[slot - 1])
  require every key: K {
    if was.ceilings[slot] < key <= @ceilings[slot] { was.listed(key) is none }
  }

  claim @is_valid()
  claim every key: K {
    identical(
      @listed(key),
      @below(slot).listed(key)
        else if rank(was.ceilings, key) == slot { none } else { was.listed(key) },
    )
  }

  @below(slot).lists_its_ceiling(@below(slot).ceilings.size - 1)
  if slot + 1 < @ceilings.size { was.lists_its_ceiling(slot + 1) }
  prove is_sorted(@ceilings)
  if slot + 1 < @ceilings.size and @children[slot + 1] is :branch(next) {
    prove every key: K {
      if was.ceilings[slot] < key <= @ceilings[slot] {
        rank(was.ceilings, key) == slot + 1 and was.listed(key) is none
      }
    }

    prove next.is_above(@ceilings[slot])
  }
}

// The child that's searched for a ceiling lists what the branch does, in that child's range.
proof fn Branch.defers_to_child(self, slot: Int) {
  require @is_valid() and 0 <= slot < @ceilings.size and @children[slot] is :branch(_)

  claim @below(slot).is_valid() and @below(slot).ceilings.last() == @ceilings[slot]
  claim slot == 0 or @below(slot).is_above(@ceilings[slot - 1])
  claim every key: K {
    identical(
      @below(slot).listed(key),
      if rank(@ceilings, key) == slot { @listed(key) } else { none },
    )
  }
}

proof fn Branch.finds_least(self, key: K) {
  require @is_valid()

  claim if @least_from(key) is some(least) {
    key <= least and @twig_for(key) is not none and identical(@twig_for(key), @listed(least))
  } else {
    @twig_for(key) is none
  }

  claim every ceiling: K {
    if key <= ceiling and @listed(ceiling) is not none {
      @least_from(key) is some(least) and least <= ceiling
    }
  }

  slot = rank(@ceilings, key)
  if slot < @children.size and @children[slot] is :branch(below) { below.finds_least(key) }
}
