import random

// Checks the shape of a branch and of all those below it, and returns its height.
fn checked_height(branch: Branch<Int, Int>, fanout: Int) -> Int {
  expect branch.size() <= fanout and branch.ceilings.is_sorted()
  var heights = Set<Int>()
  for slot, child in branch.children {
    match child {
      :twig(_) => heights.add(1)
      :branch(below) => {
        expect below.size() >= fanout / 2 and branch.ceilings[slot] == below.ceilings.last()
        heights.add(checked_height(below, fanout) + 1)
      }
    }
  }

  expect heights.size <= 1
  heights.keys().first() else 0
}

// In these tests, a twig's id is its ceiling negated.
fn check_index(index: Index<Int, Int>, ceilings: [Int]) {
  _ = checked_height(index.root, index.fanout)
  for key in -1..=200 {
    expect index.find(key) == ceilings.filter(ceiling => ceiling >= key).min().map(it => -it)
  }
}

type Order = ascending | descending | shuffled

fn ceilings_in(order: Order) -> List<Int> {
  var ceilings = List.filled_by(100, i => 2 * i), rng = random.new(1)
  match order {
    :ascending => {}
    :descending => ceilings.reverse()
    :shuffled => rng.shuffle(edit ceilings)
  }

  ceilings
}

test "an index stays balanced as it grows, and finds the lowest ceiling that covers a key" {
  ceilings = ceilings_in(each(Order.all))
  var index = Index<Int, Int>.new(each(4, 5, 16))
  check_index(index, [])
  for at, ceiling in ceilings {
    index.add(ceiling, -ceiling)
    check_index(index, ceilings[..at + 1])
  }

  expect checked_height(index.root, index.fanout) >= 2
}

test "a raised ceiling gives its twig more keys, at every level" {
  ceilings = ceilings_in(:shuffled)
  var index = Index<Int, Int>.new(4)
  for ceiling in ceilings { index.add(ceiling, -ceiling) }
  for ceiling in ceilings {
    index.raise(ceiling, ceiling + 1)
    _ = checked_height(index.root, index.fanout)
    expect index.find(ceiling + 1) == -ceiling and index.find(ceiling + 2) != -ceiling
  }
}

test "an index stays balanced as it shrinks to nothing" {
  var index = Index<Int, Int>.new(each(4, 5, 16))
  for ceiling in ceilings_in(each(Order.all)) { index.add(ceiling, -ceiling) }
  ceilings = ceilings_in(each(Order.all))
  for at, ceiling in ceilings {
    index.remove(ceiling)
    check_index(index, ceilings[at + 1..])
  }
}
