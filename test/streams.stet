// Puts each kind of stream through a built map with the default options, and checks its contents
// against a sorted list, along with how well it predicted and packed.
import nearsorted { NearSortedMap }
import ../bench/streams { Stream }

const key_count = 1_000_000

// The least percentage of hits, and the least percentage of the leaves' capacity in use.
table expected(stream: Stream) -> (Int, Int) {
  :sorted               => (100, 90)
  :batches or :jitter   => (99, 90)
  :wild                 => (98, 90)
  :stragglers or :early => (94, 90)
  :mixed                => (93, 90)
  :messy                => (74, 55)
  :reversed             => (100, 49)
  :shuffled             => (0, 65)
}

fn check(stream: Stream) {
  keys = stream.keys(key_count)
  var map = NearSortedMap<Int, Int>.new()
  for key in keys { map.put(key, -key) }

  var distinct = keys.sorted()
  distinct.dedup()
  if map.iter().map(entry => entry.key) != distinct { panic("{stream.title}: the scan is wrong") }

  (least_hits, least_full) = expected(stream)
  if 100 * map.predictions().hits < least_hits * map.size { panic("{stream.title}: too few hits") }
  if 100.0 * map.occupancy() < F64(least_full) { panic("{stream.title}: the leaves are too empty") }

  for key in distinct {
    if map.remove(key) != -key { panic("{stream.title}: the value of {key} is wrong") }
  }

  if map.leaf_sizes() != [0] { panic("{stream.title}: leaves are left over") }
}

fn main() {
  for stream in Stream.all { check(stream) }
}
