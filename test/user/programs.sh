# Programs that a user might write. Each takes a key's type, a value's type, a key and a value.

# Puts a key, and claims that it then has a value.
one_put() {
  cat <<END
import local/nearsorted { NearSortedMap, Options }

fn store(edit readings: NearSortedMap<$1, $2>, key: $1, value: $2) {
  claim if (old readings).is_valid() { readings.value_of(key) is not none }

  readings.put(key, value)
}

fn main() {
  var readings = NearSortedMap<$1, $2>.new(Options { trends: 8 })
  store(edit readings, $3, $4)
  Console.print("{readings.size}")
}
END
}

# Repeats all that the map promises of a put and of each kind of removal.
every_promise() {
  cat <<END
import local/nearsorted { Entry, NearSortedMap, Options }

type Readings = NearSortedMap<$1, $2>

fn store(edit map: Readings, key: $1, value: $2) -> $2? {
  spec was = old map
  spec entry = Entry<$1, $2> { key, value }

  claim if was.is_valid() { map.is_valid() and identical(map.value_of(key), some(value)) }
  claim if was.is_valid() { identical(result, was.value_of(key)) }
  claim if was.is_valid() { map.is_changed(was, key, value) }
  claim if was.is_valid() { map.has_counted(was, key) and map.has_followed(was, entry) }
  claim if was.is_valid() and map.options.trends == 1 { map.has_predicted(was, entry) }
  claim if was.is_valid() and was.is_packed() and was.is_below(key) { map.is_packed() }

  map.put(key, value)
}

fn discard(edit map: Readings, key: $1) -> $2? {
  spec was = old map

  claim if was.is_valid() { map.value_of(key) is none }
  claim if was.is_valid() { identical(result, was.value_of(key)) }
  claim if was.is_valid() { map.is_changed(was, key, none) }
  claim if was.is_valid() {
    map.has_counts_of(was) and map.has_passed_on(was, key) and map.has_kept_hits(was)
  }

  map.remove(key)
}

fn expire(edit map: Readings, limit: $1, key: $1) -> Size {
  spec was = old map

  claim if was.is_valid() and key < limit { map.value_of(key) is none }
  claim if was.is_valid() { map.has_lost_range(was, none, limit) and map.size == was.size - result }
  claim if was.is_valid() { result == was.count_in_range(none, limit) }
  claim if was.is_valid() { map.has_counts_of(was) and map.remembers_survivors(was) }

  map.remove_range(less_than: limit)
}

fn pop(edit map: Readings) -> Entry<$1, $2>? {
  spec was = old map

  claim if was.is_valid() and result is not none { map.size == was.size - 1 }
  claim if was.is_valid() { map.has_popped(was, result) }
  claim if was.is_valid() { map.has_counts_of(was) and map.has_kept_hits(was) }

  map.pop_first()
}

fn main() {
  var map = Readings.new(Options { trends: 8 })
  _ = store(edit map, $3, $4)
  _ = discard(edit map, $3)
  _ = expire(edit map, $3, $3)
  _ = pop(edit map)
  Console.print("{map.size}")
}
END
}
