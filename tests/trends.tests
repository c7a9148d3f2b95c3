// Following several trends at once, as a user of the package sees it.
import nearsorted { Disorder, Options, Predictions, Trends }
import random
import ./keys { Keys, misses_and_moves, put_all, start }

// It follows trends at 103 and 830.
fn with_two_trends() -> Keys {
  var map = start()
  put_all(edit map, [101, 820, 102, 830, 103])
  map
}

test "a map starts with one remembered leaf" {
  expect Keys.new(Options { trends: each(1, 2, 64) }).remembered_count() == 1
  expect start().leaf_sizes() == [8, 8, 8, 8, 8, 8, 8, 8, 8, 9]
  expect misses_and_moves(start()) == (0, 0) and start().remembered_count() == 1
}

test "hits don't break a streak, and its leaf is remembered too" {
  var map = start()
  put_all(edit map, [101, 820, 102, 830])
  expect map.remembered_count() == 1 and not map.expects(103)
  map.put(103, ())
  expect misses_and_moves(map) == (3, 1) and map.remembered_count() == 2
  expect map.expects(104) and map.expects(840)
}

test "with one trend, they still do" {
  var map = start(trends: 1)
  put_all(edit map, [101, 820, 102, 830, 103])
  expect misses_and_moves(map) == (3, 0) and not map.expects(104)
}

test "a third source only takes a leaf that has had no hit during its latest misses" {
  var map = with_two_trends()
  put_all(edit map, [421, 104, 840, 422, 105, 850, 423, 860, 424])
  expect misses_and_moves(map) == (7, 1)
  expect map.expects(106) and map.expects(870) and not map.expects(425)
  put_all(edit map, [870, 425])
  expect misses_and_moves(map) == (8, 2)
  expect map.expects(426) and map.expects(880) and not map.expects(106)
}

test "popping every entry leaves one remembered leaf, and the same counts" {
  var map = with_two_trends()
  put_all(edit map, [421, 104, 840, 422, 105, 850, 423, 860, 424, 870, 425])
  (predictions, size) = (map.predictions(), map.size)
  popped = List.filled_by(size, _ => map.pop_first()?.key else -1)
  expect popped.is_sorted() and popped[0] == 10 and map.is_empty()
  expect map.predictions() == predictions and map.remembered_count() == 1
  expect map.expects(each(Int.min_value(), 106, 426, 880, Int.max_value()))
}

test "a streak waits 16 new keys for each trend" {
  var map = start(), next = 820
  gaps = each([31, 31], [32, 31], [31, 32])
  for at, gap in gaps {
    map.put(101 + at, ())
    put_all(edit map, List.filled_by(gap, i => next + 10 * i))
    next += 10 * gap
  }

  map.put(103, ())
  is_followed = not gaps.has(32)
  expect misses_and_moves(map) == (3, Int(is_followed)) and map.expects(104) == is_followed
}

test "replacing a value doesn't count as a hit, or as time that a streak has waited" {
  var map = with_two_trends()
  for key in [421, 422, 423] {
    for _ in 0..40 { put_all(edit map, [103, 430]) }
    put_all(edit map, [2 * key, key])
  }

  expect misses_and_moves(map) == (6, 2) and map.expects(424) and not map.expects(104)
}

test "two remembered leaves that merge count once" {
  var map = start()
  put_all(edit map, [101, 102, 103])
  for key in 170..=810 by 10 { map.remove(key) }
  expect map.remembered_count() == 1 and map.expects(104) and map.expects(820)

  // That freed a place, which a new streak takes.
  put_all(edit map, [11, 104, 12, 105, 13])
  expect map.remembered_count() == 2 and map.expects(14) and map.expects(106)
}

// Device numbers and serial numbers, with the devices in turn.
fn eight_devices(trends: Trends) -> Keys {
  var map = Keys.new(Options { trends })
  for i in 0..160_000 { map.put(i % 8 * 1_000_000_000_000 + i, ()) }
  map
}

test "eight devices are followed as far as the option allows, and the contents are the same" {
  trends = each(1, 4, 8, 64)
  map = eight_devices(trends)
  Predictions { hits, misses, moves } = map.predictions()
  match trends {
    1 => expect misses == 139_932 and moves == 122
    4 => expect 100 * hits >= 49 * 160_000 and moves <= 20
    else => expect misses <= 100 and map.occupancy() >= 0.89
  }

  expect map.disorder() == Disorder { arrivals: 160_000, descents: 19_999 }
  expect map.iter().map(entry => entry.key)
    == List.filled_by(160_000, i => i / 20_000 * 1_000_000_000_001 + i % 20_000 * 8)
}

test "a feed that lags among another's keys is followed" {
  var map = Keys.new(Options { trends: 2 })
  for i in 0..80_000 { put_all(edit map, [2 * i + 5000, 2 * i + 1]) }
  expect 100 * map.predictions().hits >= 95 * 160_000
}

test "increasing keys need one leaf, however many trends are allowed" {
  var map = Keys.new(Options { trends: 64 })
  for key in 1..=100_000 { map.put(key, ()) }
  sizes = map.leaf_sizes()
  expect map.predictions().misses == 0 and map.remembered_count() == 1
  expect sizes[..sizes.size - 1].all(size => size == 116)
}

test "the number of trends is from 1 to 64" {
  expect [0, 1, 64, 65].map(count => Trends.of(count)) == [none, 1, 64, none]
}

// The strays are anywhere, so they start streaks, take free places and land in the sources' leaves.
test "sources that are hit between every two strays keep their leaves" (seed: u32) {
  var rng = random.new(seed)
  sources = rng.between(1, 4)
  var map = Keys.new(Options {
    capacity: rng.between(9, 24),
    patience: 2,
    trends: sources + rng.between(1, 2),
  })

  for i in 0..300 {
    for source in 0..sources {
      key = 1_000_000 * source + 10 * i
      if i >= 100 { expect map.expects(key) }
      map.put(key, ())
    }

    if i >= 100 {
      map.put(1_000_000 * rng.below(sources) + rng.below(10 * i), ())
    }
  }
}

test "the set number of misses together in a row takes a place, however busy the leaves were" {
  (trends, patience) = (each(2, 3), each(2, 4, 9, 40))
  var map = Keys.new(Options { capacity: 16, patience, trends })
  for i in 0..400 {
    for source in 0..trends { map.put(1_000_000 * source + 1000 * i, ()) }
  }

  (misses, moves) = misses_and_moves(map)
  for key in 100_001..=100_000 + patience {
    expect map.remembered_count() == trends and map.predictions().moves == moves
    map.put(key, ())
  }

  // The first source had gone longest without a hit.
  expect misses_and_moves(map) == (misses + patience, moves + 1)
  expect map.expects(100_001 + patience) and not map.expects(400_000) and map.expects(1_400_000)
}

test "a merged leaf has the later of the two last hits" {
  var map = start(trends: 3)
  put_all(edit map, [421, 422, 423, 661, 662, 663])

  // A streak starts at 11. Only one of the two leaves is hit after that, and then they merge.
  (earlier, later) = each((664, 820), (820, 664))
  put_all(edit map, [earlier, 11, later])
  for key in 730..=810 by 10 { map.remove(key) }
  map.remove(820)
  expect map.remembered_count() == 2

  // Another streak takes the free place, and then no leaf is idle enough for the first.
  put_all(edit map, [251, 252, 253, 424, 12, 13])
  expect map.remembered_count() == 3 and map.expects(665) and not map.expects(14)
}

test "a streak may drift from leaf to leaf, but may not skip one" {
  trends = each(1, 2)
  map = start([15, 95, 175], trends)
  expect misses_and_moves(map) == (3, 1)
  expect map.expects(176) and not map.expects(16) and not map.expects(96)
  expect map.expects(820) == (trends == 2)
  expect misses_and_moves(start([15, 175, 335], trends)) == (3, 0)
}

test "replacing, removing and popping break no streak, and a removed key is new again" {
  var map = start([101, 102], each(1, 2))
  map.put(810, ())
  map.remove(400)
  map.pop_first()
  map.put(103, ())
  expect map.predictions() == Predictions { hits: 81, misses: 3, moves: 1 } and map.expects(104)
  expect map.put(400, ()) is none and map.predictions().misses == 4
  expect map.disorder() == Disorder { arrivals: 85, descents: 1 }
}

test "with one trend, another that takes turns with it isn't followed, and splits in half" {
  var map = start(trends: 1)
  for i in 0..9 { put_all(edit map, [11 + i, 820 + 10 * i]) }
  expect map.predictions() == Predictions { hits: 90, misses: 9, moves: 0 }
  expect map.leaf_sizes() == [8, 9, 8, 8, 8, 8, 8, 8, 8, 8, 8, 10]
}

test "a remembered leaf that's topped up stays remembered" {
  var map = start([661, 662, 663])
  expect map.remove_range(650, 700) == 8 and map.leaf_sizes()[8] == 3
  for key in 820..=890 by 10 { map.put(key, ()) }
  expect map.leaf_sizes() == [8, 8, 8, 8, 8, 8, 8, 8, 8, 12] and map.remembered_count() == 2
  expect map.expects(701) and map.expects(765) and map.expects(900)
  expect map.predictions() == Predictions { hits: 89, misses: 3, moves: 1 }
}
