// The rules about the remembered leaf, as a user of the package sees them.
import nearsorted { Options, Percent, Predictions, Trends }
import random
import ./keys { Keys, put_all }

// Returns a map whose keys arrived in order, and were the multiples of 100 below 20,000.
fn hundreds(options: Options) -> Keys {
  var map = Keys.new(options)
  for i in 0..200 { map.put(100 * i, ()) }
  map
}

test "keys that increase never miss" {
  map = hundreds(Options { capacity: each(4, 9, 128) })
  expect map.predictions() == Predictions { hits: 200, misses: 0, moves: 0 }
}

test "the set number of misses together moves the remembered leaf, and no fewer" {
  patience = each(2, 3, 7)
  stride = each(1, -1)
  before = hundreds(Options { capacity: each(4, 8), patience })

  // Some of these streaks cross from one leaf to the next, and some make their leaf split.
  for old_key in 0..3000 by 100 {
    var map = copy before
    keys = List.filled_by(patience, i => old_key + stride * (2 * i - 3))
    for key in keys {
      expect map.predictions().moves == 0 and map.expects(20_000)
      map.put(key, ())
    }

    expect map.predictions() == Predictions { hits: 200, misses: patience, moves: 1 }
    expect not map.expects(20_000) and map.expects(keys[patience - 1] + 1)
  }
}

test "misses that land apart never move it" {
  var map = hundreds(Options { capacity: 8, patience: 2 })
  for i in 1..50 {
    map.put(i, ())
    map.put(10_000 + i, ())
  }

  expect map.predictions().moves == 0 and map.expects(20_000)
}

test "misses that land together never move it if hits come between them" {
  var map = hundreds(Options { capacity: 8, patience: 3 })
  for i in 0..30 {
    map.put(2 * i + 1, ())
    map.put(2 * i + 2, ())
    map.put(20_000 + i, ())
  }

  expect map.predictions() == Predictions { hits: 230, misses: 60, moves: 0 }
}

test "a miss that lands apart starts a streak of its own" {
  var map = hundreds(Options { capacity: 8, patience: 3 })
  for key in [1, 2, 9001, 9002] { map.put(key, ()) }
  expect map.predictions().moves == 0
  map.put(9003, ())
  expect map.predictions().moves == 1 and map.expects(9004)
}

test "replacing a value isn't a hit or a miss" {
  var map = hundreds(Options { capacity: 8, patience: 2 })
  for key in [0, 100, 200, 19_900] { map.put(key, ()) }
  expect map.predictions() == Predictions { hits: 200 }
}

// The trend is 10, 20, 30 and so on. The strays are late, early and wild, so some of them land in
// the remembered leaf, and some of those make it split.
test "after any one stray, at any moment, the trend's next key is still expected" {
  options = Options {
    capacity: each(4, 5, 8, 11),
    fill_percent: each(1, 50, 80, 100),
    patience: 2,
    trends: each(1, 2),
  }

  var before = Keys.new(options)
  for i in 0..each(0, 1, 3, 20) { before.put(1_000_000 + 10 * i, ()) }
  for key in -100..=0 by 10 { before.put(key, ()) }
  moves = before.predictions().moves

  for key in 10..=300 by 10 {
    before.put(key, ())
    for stray in List.filled_by(20, i => key + 25 - 10 * i) + [-999, 1_000_005, 2_000_000] {
      var map = copy before
      map.put(stray, ())
      for next in key + 10..=key + 30 by 10 {
        expect map.expects(next)
        map.put(next, ())
      }

      expect map.predictions().moves == moves
    }
  }
}

// The leaf splits because it's mostly keys that are far ahead, just before the trend reaches the
// stray. If the stray became its ceiling, the rest of the trend would miss.
test "a stray that's only just early doesn't cut the trend off" {
  capacity = each(4, 5, 8, 11, 128)
  for far_count in 0..capacity {
    var map = Keys.new(Options { capacity, patience: 2 })
    for i in 0..far_count { map.put(1_000_000 + i, ()) }
    last_before_split = 10 * (capacity - far_count)
    map.put(last_before_split + 5, ())
    for key in 10..=last_before_split + 50 by 10 { map.put(key, ()) }
    expect map.predictions() == Predictions { hits: map.size }
  }
}

// The leaf splits at the trend's own key, or at the stray after it.
test "a trend that has resumed after two wild values isn't cut off" {
  var map = Keys.new()
  resumed = each(105, 106)
  for key in 0..resumed {
    map.put(key, ())
    if key < 20 { map.put(1_000_000 + key, ()) }
  }

  for key in [2_000_000, 3_000_000, resumed, 4_000_000] { map.put(key, ()) }
  for key in resumed + 1..500 { map.put(key, ()) }
  expect map.predictions().misses == 0 and map.predictions().moves == 0
}

// Returns a map whose one leaf was split by the second of two wild values.
fn after_two_wild_values(fill_percent: Percent) -> Keys {
  var map = Keys.new(Options { fill_percent })
  for key in 1..=127 { map.put(key, ()) }
  put_all(edit map, [1_000_000, 2_000_000])
  map
}

test "two wild values that split a leaf cut the trend off if the fill leaves it no room" {
  roomy = after_two_wild_values(Options {}.fill_percent)
  expect roomy.leaf_sizes() == [116, 13] and roomy.expects(128)

  var full = after_two_wild_values(100)
  expect full.leaf_sizes() == [128, 1] and not full.expects(128)
  for key in 128..=140 { full.put(key, ()) }
  expect full.predictions() == Predictions { hits: 138, misses: 4, moves: 1 }
}

// Returns a map whose one leaf was full, and has just split at the key 1.
fn after_one_hit(trends: Trends) -> Keys {
  var map = Keys.new(Options { trends })
  for key in 10_000..=11_270 by 10 { map.put(key, ()) }
  map.put(1, ())
  map
}

test "a stray can cut off a trend that has had only one hit, though that's no move" {
  var map = after_one_hit(1)
  expect map.expects(2)
  map.put(11_005, ())
  expect map.predictions() == Predictions { hits: 130 }
  expect map.leaf_sizes() == [102, 28] and not map.expects(2)
}

test "after two rising hits, the same stray doesn't" {
  var map = after_one_hit(each(1, 2, 8))
  for key in [2, 11_005] { map.put(key, ()) }
  expect map.predictions().moves == 0 and map.expects(3)
}

test "in a small leaf, lone strays can cut off a trend that they take turns with" {
  var map = Keys.new(Options { capacity: 4 })
  for key in [10, 20, 2, 30, 12, 40, 13, 50, 17, 60, 52] { map.put(key, ()) }
  expect map.predictions() == Predictions { hits: 10, misses: 1, moves: 0 }
  expect map.leaf_sizes() == [4, 1, 3, 3] and not map.expects(70)
}

// A late or wild key may follow each of the trend's own. That a trend survives this is only likely,
// and isn't promised: see Strays in README.md.
fn check_trend_among_strays(seed: u32) {
  var rng = random.new(seed)
  options = Options {
    capacity: rng.between(8, 40),
    fill_percent: rng.between(50, 100),
    patience: 2,
  }

  var map = Keys.new(options)
  share = rng.float()
  for key in 0..3000 by 10 {
    expect map.expects(key)
    map.put(key, ())
    if rng.chance(share) {
      map.put(if rng.chance(0.5) { key - rng.below(500) } else { 10_000 + rng.below(10_000) }, ())
    }
  }

  expect map.predictions().moves == 0
}

test "lone strays don't cut off these random trends, in leaves of 8 to 40 entries" (seed: u32) {
  check_trend_among_strays(seed)
}

// With these seeds, several stragglers in turn land at the very start of a full leaf.
test "stragglers that alternate with the trend aren't taken for it" {
  check_trend_among_strays(each(443, 499, 3012, 11_416, 12_726, 15_036))
}

test "expiring the oldest keys doesn't disturb the trend" {
  var map = Keys.new(Options { capacity: 8 })
  window = each(0, 1, 7, 30)
  for key in 0..200 {
    map.put(key, ())
    if map.size > window { expect map.pop_first()?.key == key - window }
  }

  expect map.predictions() == Predictions { hits: 200 }
}

test "the counts are right at every moment of a batch, and after whatever ends it" {
  var map = Keys.new()
  for key in [1000, 2000] { map.put(key, ()) }
  count = each(1..=8)
  for key in 1..=count {
    map.put(10 * key, ())
    expect map.predictions().hits == 2 + key and map.disorder().descents == 1
    expect map.has(1000) and map.has(2000) and not map.has(1500) and map.last()?.key == 2000
  }

  map.remove(each(10, 10 * count, 1000))
  expect map.predictions().hits == 2 + count and map.disorder().arrivals == 2 + count
  map.put(5, ())
  expect map.predictions().hits == 3 + count and map.disorder().descents == 2
}
