// The map gives the same answer to every call as the plain version, down to its leaves' sizes.
import nearsorted { NearSortedMap, Options, Scan }
import random
import ../bench/event_log { Feed }
import ../bench/streams { Stream }
import ./plain { PlainMap }

// The map and the plain version, which are given the same calls.
type Twins { fast: NearSortedMap<Int, Int>, slow: PlainMap, puts: Int = 0 }

fn Twins.new(options: Options) -> Twins {
  Twins { fast: NearSortedMap.new(options), slow: PlainMap.new(options) }
}

fn Twins.put(edit self, key: Int) {
  @puts += 1
  expect @fast.expects(key) == @slow.expects(key)
  expect @fast.put(key, @puts) == @slow.put(key, @puts)
  expect @fast.predictions() == @slow.predictions and @fast.disorder() == @slow.disorder
  expect @fast.remembered_count() == @slow.remembered_count()
}

fn Twins.get(self, key: Int) { expect @fast.get(key) == @slow.get(key) }

fn Twins.remove(edit self, key: Int) { expect @fast.remove(key) == @slow.remove(key) }

fn Twins.remove_range(edit self, low: Int?, high: Int?) {
  ceilings = @slow.leaves.filter_map(leaf => leaf.ceiling)
  expect @fast.remove_range(low, high) == @slow.remove_range(low, high)
  expect @fast.predictions() == @slow.predictions and @fast.disorder() == @slow.disorder
  expect @fast.leaf_sizes() == @slow.leaves.map(leaf => leaf.entries.size)
  expect @fast.remembered_count() == @slow.remembered_count()
  for key in ceilings.flat_map(it => [it, it + 1]) {
    expect @fast.expects(key) == @slow.expects(key)
  }
}

fn Twins.pop_first(edit self) {
  expect @fast.pop_first().map(entry => (entry.key, entry.value)) == @slow.pop_first()
}

fn pairs_of(entries: Scan<Int, Int>) -> List<(Int, Int)> {
  entries.map(entry => (entry.key, entry.value))
}

fn Twins.check(self, low: Int, high: Int) {
  expect @fast.leaf_sizes() == @slow.leaves.map(leaf => leaf.entries.size)
  expect @fast.remembered_count() == @slow.remembered_count()
  entries = @slow.entries()
  expect @fast.size == entries.size and pairs_of(@fast.iter()) == entries
  expect @fast.first()?.key == entries.first()?.0 and @fast.last()?.key == entries.last()?.0

  inside = entries.filter(entry => low <= entry.0 < high)
  expect pairs_of(@fast.iter().at_least(low).less_than(high)) == inside
  expect pairs_of(@fast.iter().at_least(low).less_than(high).descending()) == inside.reversed()
}

// Puts the keys, with lookups, edits and expiry among them.
fn check_log(options: Options, keys: [Int], limit: Size) {
  var twins = Twins.new(options), rng = random.new(1)
  for at, key in keys {
    twins.put(key)
    if twins.fast.size > limit { twins.pop_first() }
    earlier = keys[at - rng.below(min(at + 1, if at % 3 == 0 { limit } else { 200 }))]
    match rng.below(40) {
      0 => twins.put(earlier)
      1 => twins.remove(earlier)
      2..=9 => twins.get(earlier + rng.below(2))
      else => {}
    }

    if at % 500 == 499 { twins.check(earlier, key) }
  }
}

test "it matches the plain version on the event log's feeds" {
  feed = each(Feed.all)
  check_log(Options { capacity: each(16, 128) }, List.filled_by(12_000, i => feed.key(i)), 6000)
}

test "it matches the plain version on each kind of stream" {
  check_log(Options { capacity: each(5, 48) }, each(Stream.all).keys(2000), 1000)
}

test "it matches the plain version on each kind of stream, with several trends" {
  check_log(Options { capacity: each(5, 48), trends: 3 }, each(Stream.all).keys(1500), 800)
}

// Bursts of one kind of call, near a key that wanders, reach states that single calls seldom do.
fn check_bursts(seed: Int, trends: Int = 1) {
  var rng = random.new(seed), now = 0
  capacity = if rng.chance(0.8) { rng.between(4, 10) } else { rng.between(11, 80) }
  (patience, fill_percent) = (rng.between(2, 5), rng.between(1, 100))
  var twins = Twins.new(Options { capacity, patience, fill_percent, trends })
  for _ in 0..60 {
    least = twins.fast.first()?.key else now
    var key = match rng.below(4) {
      0 => least + rng.between(-20, 40)
      1 => rng.between(min(least, now), now + 100)
      else => now
    }

    (kind, stride, spread) = (rng.below(10), rng.between(-2, 6), 1 << rng.below(8))
    for _ in 0..rng.below(4 * capacity) {
      key += stride
      near = key - rng.below(spread)
      if kind < 7 { twins.put(near) }
      if kind == 7 or kind == 8 { twins.remove(near) }
      if kind == 9 or rng.below(8) < kind - 3 { twins.pop_first() }
      twins.get(least + rng.below(30))
    }

    now = max(now, key)
    twins.check(least + rng.between(-5, 30), rng.between(min(least, now), now))
  }
}

test "it matches the plain version over generated bursts of calls" (seed: u32) {
  check_bursts(seed)
}

test "it matches the plain version over a fixed set of bursts" { check_bursts(each(0..40)) }

test "it matches the plain version over bursts of calls, with several trends" (seed: u32) {
  check_bursts(seed, 2 + seed % 4)
}

// Sources take turns at different rates, pause, jump, overtake one another and have their latest
// keys removed. A patience of more than twice the trends makes a streak drop some times.
fn check_sources(seed: Int) {
  var rng = random.new(seed)
  options = Options {
    capacity: rng.between(4, 16),
    patience: rng.between(2, if rng.chance(0.7) { 4 } else { 16 }),
    fill_percent: rng.between(1, 100),
    trends: if rng.chance(0.9) { rng.between(2, 5) } else { 64 },
  }

  var twins = Twins.new(options), fronts = List.filled_by(rng.between(2, 7), _ => rng.below(3000))
  for _ in 0..20 {
    rates = fronts.map(_ => rng.below(4) * rng.below(3))
    pops = rng.below(3) * rng.below(3)
    for _ in 0..rng.below(8) {
      for at, rate in rates {
        for _ in 0..rng.below(rate + 1) {
          fronts[at] += rng.between(0, 6)
          twins.put(if rng.chance(0.9) { fronts[at] } else { fronts[at] + rng.between(-200, 50) })
        }
      }

      for _ in 0..pops { twins.pop_first() }
    }

    at = rng.below(fronts.size)
    if rng.chance(0.4) {
      doomed = twins.fast.iter().at_most(fronts[at] + 20).descending().map(entry => entry.key)
      for key in doomed.first_items(rng.below(40)) { twins.remove(key) }
    }

    if rng.chance(0.2) { fronts[at] = rng.below(3000) }
    twins.check(fronts[at] - 50, fronts[at] + 50)
  }
}

test "it matches the plain version with generated sources" (seed: u32) { check_sources(seed) }

test "it matches the plain version with a fixed set of sources" { check_sources(each(0..100)) }

// Sources rise, with strays and pops, and lose ranges of every length. Some are behind a source,
// some have its latest keys, and some have no limit or limits that cross.
fn check_ranges(seed: Int) {
  var rng = random.new(seed)
  var twins = Twins.new(Options {
    capacity: if rng.chance(0.7) { rng.between(4, 10) } else { rng.between(11, 40) },
    patience: rng.between(2, if rng.chance(0.8) { 4 } else { 12 }),
    fill_percent: rng.between(1, 100),
    trends: rng.between(1, 5),
  })

  var fronts = List.filled_by(rng.between(1, 5), _ => rng.below(3000))
  for _ in 0..30 {
    for _ in 0..rng.below(12) {
      at = rng.below(fronts.size)
      for _ in 0..rng.below(1 << rng.below(6)) {
        fronts[at] += rng.between(1, 4)
        twins.put(if rng.chance(0.95) { fronts[at] } else { fronts[at] + rng.between(-200, 50) })
      }

      if rng.chance(0.2) { twins.pop_first() }
    }

    high = fronts[rng.below(fronts.size)] + 8 - rng.below(1 << rng.below(9))
    low = high + 2 - rng.below(1 << rng.below(11))
    twins.remove_range(
      if rng.chance(0.95) { low } else { none },
      if rng.chance(0.95) { high } else { none },
    )

    twins.check(low - 20, high + 20)
  }
}

test "it matches the plain version with generated ranges" (seed: u32) { check_ranges(seed) }

test "it matches the plain version with a fixed set of ranges" { check_ranges(each(0..100)) }

test "it matches the plain version when a neighbor merges with a leaf that has a batch" {
  var twins = Twins.new(Options { capacity: 20, fill_percent: 20, patience: 2 })
  for key in 0..6000 by 100 { twins.put(key) }
  for key in 1201..=1208 { twins.put(key) }

  // The last leaf merges with the one before it, and any other with the one after it.
  if each(false, true) {
    for hundreds in reverse 16..60 { twins.remove(100 * hundreds) }
  } else {
    for hundreds in 0..12 { twins.remove(100 * hundreds) }
  }

  for key in 1209..1240 {
    twins.put(key)
    twins.check(0, 2000)
  }
}

test "it matches the plain version when a range shrinks the leaf after one that's being popped" {
  var twins = Twins.new(Options { capacity: 20, fill_percent: 50 })
  for key in 0..100 { twins.put(key) }
  twins.pop_first()
  twins.remove_range(12, 19)
  for _ in 0..12 {
    twins.pop_first()
    twins.check(0, 100)
  }
}

test "it matches the plain version when a straggler follows a range in each source's leaf" {
  var twins = Twins.new(Options { capacity: 64, trends: 3 })
  count = each(200, 220, 240)
  for serial in 0..count {
    for source in 0..3 { twins.put(10_000 * source + 10 * serial) }
  }

  for source in 0..3 {
    newest = 10_000 * source + 10 * (count - 1)
    twins.remove_range(newest - 100, newest - 20)
    twins.put(newest - 355)
    twins.check(newest - 400, newest)
  }
}
