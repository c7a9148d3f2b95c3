// How full the leaves end up, as a user of the package sees it.
import nearsorted { Options }
import random
import ./keys { Keys }

test "increasing keys leave every leaf but the last at the level, at every moment" {
  (capacity, trends) = (each(4, 5, 6, 7, 10, 16), each(1, 2))
  for fill_percent in 1..=100 {
    level = (capacity * fill_percent + 99) / 100
    var map = Keys.new(Options { capacity, fill_percent, trends })
    for i in 0..4 * capacity {
      map.put(i * i - 50, ())
      sizes = map.leaf_sizes()
      expect sizes[..sizes.size - 1].all(size => size == level)
    }
  }
}

test "by default, a packed leaf has 116 of its 128 entries" {
  var map = Keys.new()
  for key in 0..500 { map.put(key, ()) }
  expect map.leaf_sizes() == [116, 116, 116, 116, 36] and map.occupancy() == 500.0 / 640.0
}

test "leaves are packed just as tightly with wild values ahead of the trend" {
  var map = Keys.new(Options { capacity: 20, fill_percent: 90 })
  var rng = random.new(1)
  spacing = each(1, 2, 7, 50)
  for key in 0..1800 {
    map.put(key, ())
    if key % spacing == 0 { map.put(1_000_000 + rng.below(1_000_000), ()) }
  }

  // The trend's keys would fill 100 leaves. The last two of those may still be filling.
  expect map.leaf_sizes()[..98].all(size => size == 18)
  expect map.predictions().moves == 0
}

test "the room above the level takes stragglers without a split" {
  var map = Keys.new(Options { capacity: 10, fill_percent: 80 })
  for i in 0..20 { map.put(10 * i, ()) }
  for key in [5, 85, 15] { map.put(key, ()) }
  expect map.leaf_sizes() == [10, 9, 4]
}

// Returns rising keys, each of which has a set chance of arriving from 1 to 5,000 places late.
fn keys_with_late_share(percent: Int) -> List<Int> {
  var rng = random.new(1)
  times = List.filled_by(300_000, key => {
    if rng.below(100) < percent { key + rng.between(1, 5000) } else { key }
  })

  List.filled_by(times.size, key => key).sorted_by(key => (times[key], -key))
}

test "README.md's rule for the fill leaves the leaves at least 85% full" {
  late_percent = each(2, 5, 8, 10, 15, 20, 30)
  var map = Keys.new(Options { fill_percent: 92 - late_percent })
  for key in keys_with_late_share(late_percent) { map.put(key, ()) }
  expect map.occupancy() >= 0.85
}

test "a new trend among old keys is packed too" {
  var map = Keys.new(Options { capacity: 10, fill_percent: 80 })
  for i in 0..100 { map.put(10_000 * i, ()) }
  for key in 425_000..425_800 { map.put(key, ()) }
  expect map.predictions().misses == 4 and map.predictions().moves == 1
  expect map.leaf_sizes().count(size => size != 8) <= 3
}

test "decreasing keys leave their leaves half full, however many older keys are below them" {
  var map = Keys.new()
  for key in 0..each(115, 0, 64, 90, 116, 128) { map.put(key, ()) }
  for key in reverse 1000..6000 { map.put(key, ()) }
  expect map.occupancy() > 0.49
  expect map.predictions().moves <= 1
}

// Each batch is a series of pages, and either the pages or the keys in them may rise or fall.
fn check_leaves_after_batches(seed: u32) {
  var rng = random.new(seed)
  options = Options {
    capacity: rng.between(4, 40),
    fill_percent: rng.between(1, 100),
    patience: rng.between(2, 5),
    trends: each(1, 3),
  }

  // A split in half may be off by one entry.
  enough = min(options.level(), (options.capacity - 1) / 2)
  var map = Keys.new(options)
  for _ in 0..8 {
    (start, page_size) = (rng.below(1_000_000), rng.between(1, options.capacity))
    (page_stride, key_stride) = (rng.between(-1000, 1000), rng.between(-5, 10))
    for page in 0..rng.below(12) {
      for i in 0..page_size { map.put(start + page * page_stride + i * key_stride, ()) }
      sizes = map.leaf_sizes()
      for at in 1..sizes.size { expect max(sizes[at - 1], sizes[at]) >= enough }
    }
  }
}

test "puts never leave two neighbors that are both below half and below the level" (seed: u32) {
  check_leaves_after_batches(seed)
}

test "leaves merge as their entries are removed" {
  var map = Keys.new(Options { capacity: 20, fill_percent: 100 })
  for key in 0..2000 { map.put(key, ()) }
  for key in 0..2000 {
    if key % 20 != 0 { map.remove(key) }
  }

  expect map.size == 100 and map.leaf_sizes().size <= 20
  while map.pop_first() is not none {}
  expect map.leaf_sizes() == [0]
}
