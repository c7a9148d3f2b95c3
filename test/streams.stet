// Puts each kind of stream through a built map, with one trend and with several, and checks its
// contents against a sorted list, along with how well it predicted and packed.
import nearsorted { NearSortedMap, Options, Trends }
import ../bench/streams { Stream }

const key_count = 1_000_000

// The least percentage of hits, and the least percentage of the leaves' capacity in use.
table expected(stream: Stream, trends: Trends) -> (Int, Int) {
  :sorted               | _ => (100, 90)
  :batches or :jitter   | _ => (99, 90)
  :wild                 | _ => (98, 90)
  :stragglers or :early | _ => (94, 90)
  :mixed                | _ => (93, 90)
  :messy                | _ => (74, 55)
  :reversed             | _ => (100, 49)
  :shuffled             | _ => (0, 65)
  :devices              | 1 => (12, 50)
  :devices              | _ => (99, 90)
  :lagging              | 1 => (0, 90)
  :lagging              | _ => (95, 90)
}

fn check(stream: Stream, trends: Trends) {
  title = "{stream.title}, following {trends}"
  keys = stream.keys(key_count)
  var map = NearSortedMap<Int, Int>.new(Options { trends })
  for key in keys { map.put(key, -key) }

  var distinct = keys.sorted()
  distinct.dedup()
  if map.iter().map(entry => entry.key) != distinct { panic("{title}: the scan is wrong") }

  (least_hits, least_full) = expected(stream, trends)
  if 100 * map.predictions().hits < least_hits * map.size { panic("{title}: too few hits") }
  if 100.0 * map.occupancy() < F64(least_full) { panic("{title}: the leaves are too empty") }

  for key in distinct {
    if map.remove(key) != -key { panic("{title}: the value of {key} is wrong") }
  }

  if map.leaf_sizes() != [0] { panic("{title}: leaves are left over") }
}

fn main() {
  for stream in Stream.all {
    for trends in [1, 8, 64] { check(stream, trends) }
  }
}
