import random

test "put returns the value that it replaces, and get lends the value itself" {
  var map = NearSortedMap<Text, Int>.new()
  expect map.is_empty() and map.get("a") is none
  expect map.put("a", 1) is none and map.put("a", 2) == 1
  if edit map.get("a") is some(value) { value += 10 }
  expect map.get("a") == 12 and map.has("a") and not map.has("b") and map.size == 1
}

test "the least and greatest keys are ordinary keys" {
  var map = NearSortedMap<Int, Int>.new(Options { capacity: 4 })
  keys = [Int.max_value(), 0, Int.min_value(), -1, 1, Int.max_value() - 1]
  for at, key in keys { map.put(key, at) }
  for at, key in keys { expect map.get(key) == at }
}

// Checks that the leaves cover every key once, and that the links and the index agree with them.
fn check_structure(map: NearSortedMap<Int, Int>) {
  var previous: LeafId? = none, floor: Int? = none, at: LeafId? = map.tree.first
  while at is some(id) {
    here = map.tree.leaf(id)
    expect map.tree.previous(id) == previous and here.floor == floor
    expect here.size() <= map.options.capacity and (here.size() > 0 or map.is_empty())
    expect (here.ceiling is none) == (id == map.tree.last)
    if here.floor is some(low) { expect map.tree.find(low + 1) == id }
    if here.ceiling is some(high) { expect map.tree.find(high) == id }
    (previous, floor, at) = (id, here.ceiling, map.tree.next(id))
  }

  expect previous == map.tree.last and map.leaf_sizes().sum() == map.size
}

// The model is a plain Map, which knows nothing of order or of leaves.
type Pair { map: NearSortedMap<Int, Int>, model: Map<Int, Int> = Map(), puts: Int = 0 }

fn Pair.put(edit self, key: Int) {
  @puts += 1
  expect @map.put(key, @puts) == @model.get(key)
  @model[key] = @puts
}

fn Pair.check(self) {
  check_structure(@map)
  expect @map.size == @model.size
  for key, value in @model {
    expect @map.get(key) == value and @map.get(key + 1) == @model.get(key + 1)
  }
}

type Count = Int where 1 <= it <= 30
type Stride = Int where -3 <= it <= 3
type Step = put(u8) | put_run(u8, Stride, Count)

fn Pair.take_step(edit self, step: Step) {
  match step {
    :put(key) => @put(key)
    :put_run(start, stride, count) => for i in 0..count { @put(start + i * stride) }
  }
}

// Small leaves give a deep tree from a few keys.
data SmallOptions { capacity: Int } where 4 <= capacity <= 12

fn SmallOptions.options(self) -> Options { Options { capacity: @capacity } }

test "it agrees with a plain Map" (small: SmallOptions, steps: List<Step>) {
  var pair = Pair { map: NearSortedMap.new(small.options()) }
  for step in steps {
    pair.take_step(step)
    pair.check()
  }
}

// Generated lists of steps are short, and don't reach a deep tree or fill a default leaf.
test "it agrees with a plain Map over a long run" {
  var pair = Pair { map: NearSortedMap.new(Options { capacity: each(4, 7, 128) }) }
  var rng = random.new(each(0..3))
  for round in 1..=2000 {
    start = rng.below(8000)
    stride = rng.between(-3, 3)
    for i in 0..rng.below(12) { pair.put(start + i * stride) }
    if round % 250 == 0 { pair.check() }
  }
}
