import random
import ./landings { Landings }
import ./span { Span }
import ./tests/checked { CheckedMap }

test "put returns the value that it replaces, and get lends the value itself" {
  var map = NearSortedMap<Text, Int>.new()
  expect map.is_empty() and map.get("a") is none
  expect map.put("a", 1) is none and map.put("a", 2) == 1
  if edit map.get("a") is some(value) { value += 10 }
  expect map.get("a") == 12 and map.has("a") and not map.has("b") and map.size == 1
}

test "the least and greatest keys are ordinary keys" {
  var map = NearSortedMap<Int, Int>.new(Options { capacity: 4 })
  keys = [Int.max_value(), 0, Int.min_value(), -1, 1, Int.max_value() - 1]
  for at, key in keys { map.put(key, at) }
  for at, key in keys { expect map.get(key) == at }
}

// Checks that the leaves cover every key once, and that the links and the index agree with them.
fn check_structure(map: NearSortedMap<Int, Int>) {
  tree = map.tree
  var previous: Place? = none, floor: Int? = none, next: Place? = tree.first()
  var has_current = false, bookmarks = 0
  while next is some(place) {
    here = List.filled_by(tree.size_of(place), slot => tree.entry(place, slot)?.key)
    span = Span<Int> { floor, ceiling: tree.ceiling_of(place) }
    expect tree.previous(place) == previous and tree.floor_of(place) == floor
    expect here.size <= map.options.capacity and (here.size > 0 or map.is_empty())
    expect place.at < map.options.capacity
    expect here.all(key => key is some(it) and span.covers(it))
    expect (span.ceiling is none) == (place == tree.last())
    if span.floor is some(low) { expect tree.find(low + 1) == place }
    if span.ceiling is some(high) { expect tree.find(high) == place }
    if place == tree.current {
      expect tree.current_span == span
      has_current = true
    } else if map.others.list.get(bookmarks) is some(it) and it.place == place {
      expect it.span == span and is_within(it.trend.landings, here.size)
      bookmarks += 1
    }

    (previous, floor, next) = (place, span.ceiling, tree.next(place))
  }

  expect previous == tree.last() and has_current and map.leaf_sizes().sum() == map.size
  expect is_within(map.trend.landings, tree.size_of(tree.current))
  expect map.remembered_count() == bookmarks + 1 and bookmarks < map.options.trends
}

fn is_within(landings: Landings, size: Size) -> Bool {
  max(landings.newest, max(landings.second, landings.passed)) <= size
}

type Checked = CheckedMap<Int, Int>

fn negated(number: Int) -> Int { -number }

fn check_all(checked: Checked) {
  checked.check()
  check_structure(checked.map)
  for entry in checked.map.iter() { checked.get(entry.key + 1) }
}

type Count = Int where 1 <= it <= 30
type Stride = Int where -3 <= it <= 3

type Step =
  | put(u8)
  | put_many(u8, Stride, Count)
  | remove_many(u8, Stride, Count)
  | pop_first(Count)

fn take_step(edit checked: Checked, step: Step) {
  match step {
    :put(key) => checked.put(key)
    :put_many(start, stride, count) => for i in 0..count { checked.put(start + i * stride) }
    :remove_many(start, stride, count) => for i in 0..count { checked.remove(start + i * stride) }
    :pop_first(count) => for _ in 0..count { checked.pop_first() }
  }
}

// Small leaves give a deep tree from a few keys.
type SmallCapacity = Int where 4 <= it <= 12
type SmallPatience = Int where 2 <= it <= 5
data SmallOptions { capacity: SmallCapacity, patience: SmallPatience, fill_percent: Percent }

fn SmallOptions.options(self, trends: Trends) -> Options {
  Options { capacity: @capacity, patience: @patience, fill_percent: @fill_percent, trends }
}

test "it agrees with a standard Map" (small: SmallOptions, steps: List<Step>) {
  var checked = Checked.new(small.options(each(1, 3)), negated)
  for step in steps {
    take_step(edit checked, step)
    check_all(checked)
  }
}

// Generated lists of steps are short, and don't reach a deep tree or fill a default leaf.
test "it agrees with a standard Map over thousands of calls" {
  (seed, trends) = each((0, 1), (1, 1), (2, 1), (3, 2), (4, 64))
  var checked = Checked.new(Options { capacity: each(4, 7, 128), trends }, negated)
  var rng = random.new(seed)
  for round in 1..=4000 {
    start = rng.below(8000)
    stride = rng.between(-3, 3)

    // The map grows for the first half of the rounds, and then shrinks.
    if rng.chance(if round <= 2000 { 0.9 } else { 0.2 }) {
      for i in 0..rng.below(12) { checked.put(start + i * stride) }
    } else {
      for i in 0..rng.below(40) { checked.remove(start + i * stride) }
    }

    if round % 250 == 0 { check_all(checked) }
  }
}

fn keys_of(entries: Scan<Int, Int>) -> List<Int> { entries.map(entry => entry.key) }

fn map_of(keys: [Int], options: Options) -> NearSortedMap<Int, Int> {
  var map = NearSortedMap<Int, Int>.new(options)
  for key in keys { map.put(key, -key) }
  map
}

test "contents and order are the same for every order of arrival" (seed: u32, small: SmallOptions) {
  sorted = List.filled_by(150, i => 3 * i)
  var keys = copy sorted, rng = random.new(seed)
  rng.shuffle(edit keys[rng.below(keys.size)..])
  map = map_of(keys, small.options(each(1, 3)))
  expect keys_of(map.iter()) == sorted and map.iter().all(entry => entry.value == -entry.key)
}

test "a scan gives exactly the keys in its range, for every pair of limits" {
  keys = List.filled_by(each(0, 1, 14), i => 2 * i)
  map = map_of(keys, Options { capacity: 4 })
  for low in -1..=28 {
    for high in -1..=28 {
      closed = keys.filter(key => low <= key <= high)
      open = keys.filter(key => low < key < high)
      expect keys_of(map.iter().at_least(low).at_most(high)) == closed
      expect keys_of(map.iter().less_than(high).greater_than(low)) == open
      expect keys_of(map.iter().descending().at_most(high).at_least(low)) == closed.reversed()
      expect keys_of(map.iter().greater_than(low).less_than(high).descending()) == open.reversed()
    }
  }
}

test "a looser limit doesn't widen a scan, or bring back what it has read" {
  map = map_of(List.filled_by(20, i => i), Options { capacity: 4 })
  var entries = map.iter().at_least(5).less_than(9)
  expect entries.next()?.key == 5
  expect keys_of(entries.at_least(0).at_most(19)) == [6, 7, 8]
}

fn ratio_of(keys: [Int]) -> F64 { map_of(keys, Options {}).disorder().ratio() }

test "disorder runs from 0 for sorted keys to 1 for reversed ones" {
  var keys = List.filled_by(2000, i => i), rng = random.new(1)
  expect ratio_of([]) == 0.0 and ratio_of([7]) == 0.0
  expect ratio_of(keys) == 0.0 and ratio_of(keys.reversed()) == 1.0
  rng.shuffle(edit keys)
  expect 0.45 < ratio_of(keys) < 0.55
}

test "a stray makes one descent, and a repeated key makes none" {
  expect ratio_of([1, 2, each(-999, 999), 3, 4]) == 0.25
  expect ratio_of([1, 2, 1, 3]) == 0.0
}

test "a leaf that's being popped can be read and changed like any other" {
  var checked = Checked.new(Options { capacity: 10, fill_percent: 100 }, negated)
  for key in 0..70 by 2 { checked.put(key) }
  for _ in 0..each(1..=10) { checked.pop_first() }
  check_all(checked)

  key = each(-1..=22)
  rest = keys_of(checked.map.iter())
  expect keys_of(checked.map.iter().greater_than(key)) == rest.filter(it => it > key)
  expect keys_of(checked.map.iter().less_than(key).descending())
    == rest.filter(it => it < key).reversed()
  match each(0, 1, 2) {
    0 => checked.put(key)
    1 => checked.remove(key)
    else => checked.edit_in_place(key)
  }

  check_all(checked)
  checked.pop_first()
  check_all(checked)
}

test "a scan that's partly read can be narrowed or reversed" {
  var map = map_of(List.filled_by(15, i => i), Options { capacity: 4 })
  for _ in 0..each(0, 1) { map.pop_first() }
  is_descending = each(false, true)
  var entries = if is_descending { map.iter().descending() } else { map.iter() }
  var rest = keys_of(entries)
  for _ in 0..each(0..=16) {
    expect entries.next()?.key == rest.first()
    if not rest.is_empty() { rest.remove(0) }
  }

  expect keys_of(entries.descending()) == rest.sorted().reversed()
  for limit in -1..=15 {
    expect keys_of(entries.at_least(limit)) == rest.filter(key => key >= limit)
    expect keys_of(entries.at_most(limit)) == rest.filter(key => key <= limit)
  }
}

// No answer would change without these, so only the times would show that they'd been lost.
test "keys in order are added as a batch, and the first leaf is turned around to be popped" {
  var map = NearSortedMap<Int, Int>.new(Options { capacity: 20 })
  for i in 0..each(0, 3) { map.put(1000 + i, 0) }
  for key in 0..50 { map.put(key, 0) }
  expect map.untold().size > 0 and map.untold().last()?.key == 49
  map.pop_first()
  expect map.tree.front_size() == 17
}

test "the trend keeps its place when a removal merges its leaf with the one before" {
  var map = map_of(List.filled_by(22, i => i), Options { capacity: 20, fill_percent: 90 })
  expect map.leaf_sizes() == [18, 4]
  for key in 0..12 { map.remove(key) }
  expect map.leaf_sizes() == [10]
  Landings { newest, second, passed } = map.trend.landings
  expect (newest, second, passed) == (10, 9, 9)
}
