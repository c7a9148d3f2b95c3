#!/usr/bin/env bash
# A user's claim that has nothing to do with the map mustn't wait for the map's proofs.
source test/user/project.sh

# Prints the processor time of a program's first proof, in milliseconds.
time_to_prove() {
  new_project
  local TIMEFORMAT=%3U
  { time stet prove > ../log 2>&1; } 2> ../time || fail "$(cat ../log)"
  echo $((10#$(tr -dc 0-9 < ../time)))
}

# Compares a program with the same one without its claim, so the machine's speed doesn't matter. The
# map's proofs would take many times as long.
check() {
  local program with without
  program="$(cat)

fn larger(a: Int, b: Int) -> Int {
  claim result >= a and result >= b

  if a < b { b } else { a }
}"

  with=$(time_to_prove <<< "$program")
  without=$(grep -v '^  claim' <<< "$program" | time_to_prove)
  ((with <= 2 * without)) || fail "$1: $with ms with the claim, and $without ms without it"
}

check "one put" <<'END'
import local/nearsorted { NearSortedMap, Options }

fn main() {
  var map = NearSortedMap<Int, Int>.new(Options { trends: 8 })
  map.put(1, 2)
  Console.print("{larger(map.size, 2)}")
}
END

# Any call could bring the proofs in, as it does if it can reach a type's claim or a proved require.
check "every call" <<'END'
import local/nearsorted { NearSortedMap, Options }

fn main() {
  var map = NearSortedMap<(Int, Text), F64>.new(Options { trends: 8 })
  key: (Int, Text) = (1, "a")
  limit: (Int, Text) = (2, "b")
  map.put(key, 0.5)
  if edit map.get(key) is some(value) { value = 1.5 }
  for entry in map.iter().at_least(key).less_than(limit) { Console.print("{entry.value}") }
  Console.print("{map.iter().greater_than(key).at_most(limit).descending().count()}")
  Console.print("{map.has(key)} {map.is_empty()} {map.first() is none} {map.last() is none}")
  Console.print("{map.disorder().ratio()} {map.predictions().hits} {map.expects(key)}")
  Console.print("{map.leaf_sizes()} {map.occupancy()} {map.options.level()}")
  map.remove(key)
  map.pop_first()
  map.remove_range(key, limit)
  Console.print("{larger(map.size, map.remembered_count())}")
}
END
