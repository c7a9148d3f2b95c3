// Helpers for the tests that only care about a map's keys.
import nearsorted { NearSortedMap, Options, Trends }

pub type Keys = NearSortedMap<Int, ()>

pub fn put_all(edit map: Keys, keys: [Int]) {
  for key in keys { map.put(key, ()) }
}

pub fn misses_and_moves(map: Keys) -> (Int, Int) {
  (map.predictions().misses, map.predictions().moves)
}

// Returns a map that was given 10, 20, 30 and so on up to 810, and then some more keys.
pub fn start(more: [Int] = [], trends: Trends = 2) -> Keys {
  var map = Keys.new(Options { capacity: 16, fill_percent: 50, patience: 3, trends })
  for key in 10..=810 by 10 { map.put(key, ()) }
  put_all(edit map, more)
  map
}
