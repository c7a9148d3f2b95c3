// Removes ranges from a built map with a million keys, and checks what's left against a list.
import nearsorted { NearSortedMap, Options }
import ../bench/streams { Stream }

const key_count = 1_000_000

fn check(stream: Stream, options: Options) {
  title = "{stream.title}, following {options.trends}"
  var keys = stream.keys(key_count), map = NearSortedMap<Int, Int>.new(options)
  for key in keys { map.put(key, -key) }
  keys.sort()
  keys.dedup()

  // These are so many that they'd take minutes if each one visited all the leaves.
  var kept = List<Int>()
  for group in keys.chunks(5) {
    kept.extend(group.last_items(if group.size == 5 { 3 } else { group.size }))
    if group.size == 5 and map.remove_range(group[0], group[2]) != 2 {
      panic("{title}: a short range's count is wrong")
    }
  }

  (start, end) = (kept.size / 10, kept.size / 2)
  if map.remove_range(kept[start], kept[end]) != end - start {
    panic("{title}: a long range's count is wrong")
  }

  kept.remove_range(start, end)
  if map.iter().map(entry => entry.key) != kept { panic("{title}: the scan is wrong") }
  if kept.any(key => map.get(key) != -key) { panic("{title}: a value is wrong") }
  if map.remove_range() != kept.size or map.leaf_sizes() != [0] {
    panic("{title}: entries are left over")
  }
}

fn main() {
  for stream in Stream.all { check(stream, Options { trends: 8 }) }
  check(:sorted, Options { capacity: 4 })
  check(:devices, Options { capacity: 4, trends: 64 })
}
