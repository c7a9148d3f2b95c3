// The map works with any type of key that has an order, and any type of value.
import nearsorted { NearSortedMap, Options }
import random
import ./checked { CheckedMap }

test "keys can be text" {
  var map = NearSortedMap<Text, Int>.new(Options { capacity: 4 })
  for n in 0..40 { map.put("INV-{n.zero_pad(3)}", n) }
  map.put("", -1)
  expect map.remove("INV-012") == 12 and map.first()?.key == ""
  expect map.iter().at_least("INV-01").less_than("INV-014").map(it => it.value) == [10, 11, 13]
}

test "a pair as the key keeps events that share a timestamp" {
  var map = NearSortedMap<(Moment, Int), Text>.new()
  (earlier, later) = (Moment.epoch(), Moment.epoch() + 1s)
  map.put((later, 1), "b")
  map.put((earlier, 2), "a")
  map.put((later, 3), "c")
  expect map.iter().map(it => it.value) == ["a", "b", "c"]
}

unique type Ticket { number: Int }

test "values don't have to be copyable" {
  var map = NearSortedMap<Int, Ticket>.new(Options { capacity: 4 })
  for number in 0..40 { expect map.put(number, Ticket { number }) is none }
  for number in 0..40 { expect map.remove(number)?.number == number }
}

test "the largest options allocate nothing in advance" {
  options = Options { capacity: 1 << 56, fill_percent: 100, patience: 1 << 56, trends: each(1, 64) }
  var map = NearSortedMap<Int, Int>.new(options)
  for key in [2, 3, 1] { map.put(key, key) }
  expect map.leaf_sizes() == [3] and options.level() == 1 << 56
}

// This can't be copied, and owns memory, so a slip in moving one shows up as a wrong label.
unique type Parcel { label: Text }

Parcel is Shown {
  fn text(self) -> Text { @label }
}

fn parcel(number: Int) -> Parcel {
  Parcel { label: "a label that's too long to be stored in place, number {number}" }
}

// A trend with strays, among bursts of calls on old keys, and then the map is emptied. With small
// leaves, that seals and unseals twigs, reverses leaves, and grows and shrinks the index.
fn check_against_model<K: Key + Ordered + Copy + Owned>(
  capacity: Int,
  seed: Int,
  key_for: fn(Int) -> K,
) {
  var checked = CheckedMap<K, Parcel>.new(Options { capacity, trends: each(1, 3) }, parcel)
  var rng = random.new(seed), now = 0
  for _ in 0..20 {
    for _ in 0..rng.below(150) {
      now += 4
      checked.put(key_for(now))
      if rng.chance(0.1) { checked.put(key_for(now + rng.between(-200, 100))) }
    }

    (start, kind) = (rng.between(0, now), rng.below(4))
    for number in start..start + rng.below(100) {
      match kind {
        0 => checked.put(key_for(number))
        1 => checked.remove(key_for(number))
        2 => checked.pop_first()
        else => {}
      }

      checked.edit_in_place(
        key_for(if rng.chance(0.5) { number } else { rng.between(0, now + 100) })
      )
    }

    checked.check()
    checked.check_scans_between(key_for(start), key_for(rng.between(start, now)))
  }

  for _ in 0..4 {
    start = rng.between(0, now)
    checked.remove_range(key_for(start), key_for(start + rng.below(1 << rng.below(10))))
    checked.check()
    checked.check_scans_between(key_for(start - 50), key_for(start + 50))
  }

  for key in checked.arrivals.reversed() { checked.remove(key) }
  expect checked.map.leaf_sizes() == [0]
}

// Text doesn't sort as its numbers do, so this trend jumps back each time that it gains a digit.
fn invoice(number: Int) -> Text { "an invoice with a long name, number {number}" }

fn event(number: Int) -> (Moment, Text) {
  (Moment.from_ms(number.floor_div(16)), "sensor {number.floor_mod(16).hex(1)}")
}

data Version { major: Int, minor: Int }

Version is Ordered

fn version(number: Int) -> Version { Version { major: number / 10, minor: number % 10 } }

test "it agrees with a standard Map for other keys, and values that can't be copied" {
  capacity = each(4, 24, 128)
  match each(0..3) {
    0 => check_against_model(capacity, 1, invoice)
    1 => check_against_model(capacity, 2, event)
    else => check_against_model(capacity, 3, version)
  }
}

test "it agrees with a standard Map for text keys, over generated calls" (seed: u32) {
  check_against_model(4 + seed % 6, seed, invoice)
}
