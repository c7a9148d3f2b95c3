// The map works with any type of key that has an order, and any type of value.
import nearsorted { NearSortedMap, Options }

test "keys can be text" {
  var map = NearSortedMap<Text, Int>.new(Options { capacity: 4 })
  for n in 0..40 { map.put("INV-{n.zero_pad(3)}", n) }
  map.put("", -1)
  expect map.remove("INV-012") == 12 and map.first()?.key == ""
  expect map.iter().at_least("INV-01").less_than("INV-014").map(it => it.value) == [10, 11, 13]
}

test "a pair as the key keeps events that share a timestamp" {
  var map = NearSortedMap<(Moment, Int), Text>.new()
  (earlier, later) = (Moment.epoch(), Moment.epoch() + 1s)
  map.put((later, 1), "b")
  map.put((earlier, 2), "a")
  map.put((later, 3), "c")
  expect map.iter().map(it => it.value) == ["a", "b", "c"]
}

unique type Ticket { number: Int }

test "values don't have to be copyable" {
  var map = NearSortedMap<Int, Ticket>.new(Options { capacity: 4 })
  for number in 0..40 { expect map.put(number, Ticket { number }) is none }
  for number in 0..40 { expect map.remove(number)?.number == number }
}

test "the largest options allocate nothing in advance" {
  options = Options { capacity: 1 << 56, fill_percent: 100, patience: 1 << 56 }
  var map = NearSortedMap<Int, Int>.new(options)
  for key in [2, 3, 1] { map.put(key, key) }
  expect map.leaf_sizes() == [3] and options.level() == 1 << 56
}
