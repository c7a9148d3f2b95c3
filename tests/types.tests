// The map works with any type of key that has an order, and any type of value.
import nearsorted { Disorder, NearSortedMap, Options }
import random

test "keys can be text" {
  var map = NearSortedMap<Text, Int>.new(Options { capacity: 4 })
  for n in 0..40 { map.put("INV-{n.zero_pad(3)}", n) }
  map.put("", -1)
  expect map.remove("INV-012") == 12 and map.first()?.key == ""
  expect map.iter().at_least("INV-01").less_than("INV-014").map(it => it.value) == [10, 11, 13]
}

test "a pair as the key keeps events that share a timestamp" {
  var map = NearSortedMap<(Moment, Int), Text>.new()
  (earlier, later) = (Moment.epoch(), Moment.epoch() + 1s)
  map.put((later, 1), "b")
  map.put((earlier, 2), "a")
  map.put((later, 3), "c")
  expect map.iter().map(it => it.value) == ["a", "b", "c"]
}

unique type Ticket { number: Int }

test "values don't have to be copyable" {
  var map = NearSortedMap<Int, Ticket>.new(Options { capacity: 4 })
  for number in 0..40 { expect map.put(number, Ticket { number }) is none }
  for number in 0..40 { expect map.remove(number)?.number == number }
}

test "the largest options allocate nothing in advance" {
  options = Options { capacity: 1 << 56, fill_percent: 100, patience: 1 << 56, trends: each(1, 64) }
  var map = NearSortedMap<Int, Int>.new(options)
  for key in [2, 3, 1] { map.put(key, key) }
  expect map.leaf_sizes() == [3] and options.level() == 1 << 56
}

// This can't be copied, and owns memory, so a slip in moving one shows up as a wrong label.
unique type Parcel { label: Text }

// The model is a plain Map, which is sorted whenever the order matters.
type Pair<K: Key + Ordered + Copy + Owned> {
  map: NearSortedMap<K, Parcel>,
  model: Map<K, Text> = Map(),
  arrivals: List<K> = [],
  labels: Int = 0,
}

fn Pair.new_label(edit self) -> Text {
  @labels += 1
  "a label that's too long to be stored in place, number {@labels}"
}

fn Pair.put(edit self, key: K) {
  label = @new_label()
  if not @model.has(key) { @arrivals.push(key) }
  expect @map.put(key, Parcel { label })?.label == @model.get(key)
  @model[key] = label
}

fn Pair.edit_in_place(edit self, key: K) {
  label = @new_label()
  expect @map.get(key)?.label == @model.get(key)
  if edit @map.get(key) is some(parcel) { (parcel.label, @model[key]) = (label, label) }
}

fn Pair.remove(edit self, key: K) { expect @map.remove(key)?.label == @model.swap_remove(key) }

fn Pair.remove_range(edit self, low: K, high: K) {
  size = @model.size
  @model.retain((key, _) => not low <= key < high)
  expect @map.remove_range(low, high) == size - @model.size
}

fn Pair.pop_first(edit self) {
  popped = @map.pop_first()
  expect popped?.key == @model.keys().min()
  if popped is some(entry) { expect entry.value.label == @model.swap_remove(entry.key) }
}

fn Pair.check(self, low: K, high: K) {
  keys = @model.keys().sorted()
  expect @map.size == keys.size and @map.iter().map(entry => entry.key) == keys
  expect @map.iter().all(entry => entry.value.label == @model[entry.key])
  expect @map.first()?.key == keys.first() and @map.last()?.key == keys.last()
  expect @map.iter().at_least(low).less_than(high).map(entry => entry.key)
    == keys.filter(key => low <= key < high)
  expect @map.iter().descending().greater_than(low).at_most(high).map(entry => entry.key)
    == keys.filter(key => low < key <= high).reversed()

  descents = List.filled_by(@arrivals.size, i => i > 0 and @arrivals[i] < @arrivals[i - 1])
  expect @map.disorder()
    == Disorder { arrivals: @arrivals.size, descents: descents.count(it => it) }
}

// A trend with strays, among bursts of calls on old keys, and then the map is emptied. With small
// leaves, that seals and unseals twigs, reverses leaves, and grows and shrinks the index.
fn check_against_model<K: Key + Ordered + Copy + Owned>(
  capacity: Int,
  seed: Int,
  key_for: fn(Int) -> K,
) {
  var pair = Pair<K> { map: NearSortedMap.new(Options { capacity, trends: each(1, 3) }) }
  var rng = random.new(seed), now = 0
  for _ in 0..20 {
    for _ in 0..rng.below(150) {
      now += 4
      pair.put(key_for(now))
      if rng.chance(0.1) { pair.put(key_for(now + rng.between(-200, 100))) }
    }

    (start, kind) = (rng.between(0, now), rng.below(4))
    for number in start..start + rng.below(100) {
      match kind {
        0 => pair.put(key_for(number))
        1 => pair.remove(key_for(number))
        2 => pair.pop_first()
        else => {}
      }

      pair.edit_in_place(key_for(if rng.chance(0.5) { number } else { rng.between(0, now + 100) }))
    }

    pair.check(key_for(start), key_for(rng.between(start, now)))
  }

  for _ in 0..4 {
    start = rng.between(0, now)
    pair.remove_range(key_for(start), key_for(start + rng.below(1 << rng.below(10))))
    pair.check(key_for(start - 50), key_for(start + 50))
  }

  for key in pair.arrivals.reversed() { pair.remove(key) }
  expect pair.map.leaf_sizes() == [0]
}

// Text doesn't sort as its numbers do, so this trend jumps back each time that it gains a digit.
fn invoice(number: Int) -> Text { "an invoice with a long name, number {number}" }

fn event(number: Int) -> (Moment, Text) {
  (Moment.from_ms(number.floor_div(16)), "sensor {number.floor_mod(16).hex(1)}")
}

data Version { major: Int, minor: Int }

Version is Ordered

fn version(number: Int) -> Version { Version { major: number / 10, minor: number % 10 } }

test "it agrees with a plain Map for other keys, and values that can't be copied" {
  capacity = each(4, 24, 128)
  match each(0..3) {
    0 => check_against_model(capacity, 1, invoice)
    1 => check_against_model(capacity, 2, event)
    else => check_against_model(capacity, 3, version)
  }
}

test "it agrees with a plain Map for text keys, over generated calls" (seed: u32) {
  check_against_model(4 + seed % 6, seed, invoice)
}
