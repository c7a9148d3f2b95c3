# Programs that a user might write. Each takes a key's type, a value's type, a key and a value.

# Puts a key, and claims that it then has a value.
one_put() {
  cat <<END
import local/nearsorted { NearSortedMap, Options }

fn store(edit readings: NearSortedMap<$1, $2>, key: $1, value: $2) {
  claim if (old readings).is_valid() { readings.value_of(key) is not none }

  readings.put(key, value)
}

fn main() {
  var readings = NearSortedMap<$1, $2>.new(Options { trends: 8 })
  store(edit readings, $3, $4)
  Console.print("{readings.size}")
}
END
}
