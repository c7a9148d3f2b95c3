// The rules about the remembered leaf, as a user of the package sees them.
import nearsorted { NearSortedMap, Options, Predictions }

// Returns a map whose keys arrived in order, and were the multiples of 100 below 20,000.
fn hundreds(options: Options) -> NearSortedMap<Int, ()> {
  var map = NearSortedMap<Int, ()>.new(options)
  for i in 0..200 { map.put(100 * i, ()) }
  map
}

test "keys that increase never miss" {
  map = hundreds(Options { capacity: each(4, 9, 128) })
  expect map.predictions() == Predictions { hits: 200, misses: 0, moves: 0 }
}

test "the set number of misses together moves the remembered leaf, and no fewer" {
  patience = each(2, 3, 7)
  stride = each(1, -1)
  before = hundreds(Options { capacity: each(4, 8), patience })

  // Some of these runs cross from one leaf to the next, and some make their leaf split.
  for old_key in 0..3000 by 100 {
    var map = copy before
    keys = List.filled_by(patience, i => old_key + stride * (2 * i - 3))
    for key in keys {
      expect map.predictions().moves == 0 and map.expects(20_000)
      map.put(key, ())
    }

    expect map.predictions() == Predictions { hits: 200, misses: patience, moves: 1 }
    expect not map.expects(20_000) and map.expects(keys[patience - 1] + 1)
  }
}

test "misses that land apart never move it" {
  var map = hundreds(Options { capacity: 8, patience: 2 })
  for i in 1..50 {
    map.put(i, ())
    map.put(10_000 + i, ())
  }

  expect map.predictions().moves == 0 and map.expects(20_000)
}

test "misses that land together never move it if hits come between them" {
  var map = hundreds(Options { capacity: 8, patience: 3 })
  for i in 0..30 {
    map.put(2 * i + 1, ())
    map.put(2 * i + 2, ())
    map.put(20_000 + i, ())
  }

  expect map.predictions() == Predictions { hits: 230, misses: 60, moves: 0 }
}

test "a miss that lands apart starts a run of its own" {
  var map = hundreds(Options { capacity: 8, patience: 3 })
  for key in [1, 2, 9001, 9002] { map.put(key, ()) }
  expect map.predictions().moves == 0
  map.put(9003, ())
  expect map.predictions().moves == 1 and map.expects(9004)
}

test "replacing a value isn't a hit or a miss" {
  var map = hundreds(Options { capacity: 8, patience: 2 })
  for key in [0, 100, 200, 19_900] { map.put(key, ()) }
  expect map.predictions() == Predictions { hits: 200 }
}
