// Removing a range of keys, as a user of the package sees it.
import nearsorted { Disorder, NearSortedMap, Options, Predictions }
import ./keys { Keys, misses_and_moves, put_all, start }

test "the leaves inside a range go, and then those at its ends merge" {
  var map = start()
  expect map.remove_range(125, 380) == 25 and map.size == 56
  expect map.iter().greater_than(120).first()?.key == 380
  expect map.leaf_sizes() == [8, 7, 8, 8, 8, 8, 9]
  expect map.predictions() == Predictions { hits: 81 } and map.expects(820)
}

test "a range has its lower limit and not its upper, and an empty one changes nothing" {
  var map = start()
  expect map.remove_range(90, 250) == 16 and map.has(80) and map.has(250)
  expect map.leaf_sizes() == [8, 8, 8, 8, 8, 8, 8, 9]
  (low, high) = each((90, 250), (300, 300), (400, 300), (301, 310))
  expect map.remove_range(low, high) == 0 and map.leaf_sizes() == [8, 8, 8, 8, 8, 8, 8, 9]
}

test "either limit may be left out" {
  var map = start()
  expect map.remove_range(less_than: 215) == 21 and map.first()?.key == 220
  expect map.remove_range(at_least: 800) == 2 and map.last()?.key == 790 and map.expects(820)
  expect map.leaf_sizes() == [3, 8, 8, 8, 8, 8, 8, 7]
}

test "a remembered leaf that loses all its entries is forgotten, which isn't a move" {
  var map = start([101, 102, 103])
  expect map.remembered_count() == 2 and map.remove_range(90, 170) == 11
  expect map.remembered_count() == 1 and map.expects(820) and not map.expects(104)
  expect misses_and_moves(map) == (3, 1)

  // Another source takes its place, though the other leaf is busy.
  put_all(edit map, [421, 820, 422, 830, 423])
  expect map.remembered_count() == 2 and map.expects(424) and map.expects(840)
}

test "a remembered leaf that keeps an entry stays remembered" {
  var map = start([101, 102, 103])
  expect map.remove_range(90, 160) == 10
  expect map.remembered_count() == 2 and map.expects(104) and map.expects(820)
}

test "removing a range breaks no streak, and leaves the disorder alone" {
  var map = start([101, 102], each(1, 2))
  expect map.remove_range(400, 600) == 20
  map.put(103, ())
  expect misses_and_moves(map) == (3, 1) and map.expects(104)
  expect map.put(450, ()) is none and map.disorder() == Disorder { arrivals: 85, descents: 1 }
}

test "eight devices still hit after their old readings have expired" {
  device = 1_000_000_000_000
  var map = Keys.new(Options { trends: 8 })
  for i in 0..160_000 { map.put(i % 8 * device + i, ()) }
  for d in 0..8 {
    expect map.remove_range(d * device, d * device + 80_000) == 10_000
  }

  misses = map.predictions().misses
  for i in 160_000..240_000 { map.put(i % 8 * device + i, ()) }
  expect map.predictions().misses == misses and map.size == 160_000
}

test "a range's limits can be pairs" {
  var map = NearSortedMap<(Int, Int), ()>.new()
  for key in [(1, 5), (1, 6), (2, 0), (2, 7), (3, 0)] { map.put(key, ()) }
  expect map.remove_range((2, 0), (3, 0)) == 2
  expect map.iter().map(entry => entry.key) == [(1, 5), (1, 6), (3, 0)]
}

test "if every remembered leaf is emptied, the one that takes over their keys is remembered" {
  var map = start([101, 102, 103], each(1, 2))
  expect map.remove_range(at_least: 90) == 76 and map.leaf_sizes() == [8]
  expect map.remembered_count() == 1 and map.expects(820) and misses_and_moves(map) == (3, 1)

  // The trend goes on from the end of that leaf, and packs it.
  for key in 820..1100 by 10 { map.put(key, ()) }
  expect map.leaf_sizes() == [8, 8, 8, 12] and misses_and_moves(map) == (3, 1)
}

test "with one trend, an emptied leaf in the middle hands over to the next" {
  var map = start([101, 102, 103], 1)
  expect map.remove_range(90, 250) == 19 and misses_and_moves(map) == (3, 1)
  expect map.expects(104) and map.expects(320) and not map.expects(80) and not map.expects(321)
}

test "with no limits, everything goes and one empty leaf is remembered" {
  var map = start([101, 102, 103], each(1, 2))
  expect map.remove_range() == 84 and map.is_empty() and map.leaf_sizes() == [0]
  expect map.remembered_count() == 1 and map.expects(each(Int.min_value(), 104, Int.max_value()))
  expect map.remove_range() == 0
}

test "the least and greatest keys can be limits" {
  var map = start([Int.min_value(), Int.max_value()])
  expect map.remove_range(less_than: Int.min_value()) == 0
  expect map.remove_range(Int.min_value(), Int.max_value()) == 82
  expect map.remove_range(at_least: Int.max_value()) == 1 and map.is_empty()
}

test "a remembered leaf beside an emptied one keeps its own last hit" {
  var map = start([661, 662, 663], 3)

  // A streak starts at 11. Only the leaf that's then emptied is hit after that.
  put_all(edit map, [11, 664])
  expect map.remove_range(650, 730) == 12 and map.remembered_count() == 1

  // Two more streaks take the free places, and the last leaf is idle enough for the first.
  put_all(edit map, [251, 252, 253, 491, 492, 493, 12, 13])
  expect map.remembered_count() == 3 and map.expects(14) and not map.expects(820)
}

test "the upper end has its turn to merge, even if it has just merged with the lower" {
  var map = start()
  expect map.remove_range(330, 370) == 4 and map.leaf_sizes() == [8, 8, 8, 8, 4, 8, 8, 8, 8, 9]
  expect map.remove_range(110, 310) == 20 and map.leaf_sizes() == [8, 8, 8, 8, 8, 8, 9]
}

test "a leaf that takes over from every remembered one has the last hit of the greatest" {
  // A streak starts at 11. Then either the last leaf is hit, or the one before it.
  is_last_hit = each(true, false)
  var map = start([661, 662, 663, 11, if is_last_hit { 820 } else { 664 }])
  map.remove_range(at_least: 650)
  expect map.remembered_count() == 1 and map.expects(640) and map.expects(820)

  put_all(edit map, [251, 252, 253, 12, 13])
  expect map.predictions() == Predictions { hits: 82, misses: 9, moves: 3 - Int(is_last_hit) }
  expect map.expects(254) and map.expects(820) == is_last_hit and map.expects(14) != is_last_hit
}
