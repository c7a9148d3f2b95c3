// A map whose every answer is checked against a standard Map, which knows nothing of order or of
// leaves.
import nearsorted { Disorder, NearSortedMap, Options }

pub type CheckedMap<K: Key + Ordered + Copy + Owned, V: Shown + Owned> {
  pub readonly map: NearSortedMap<K, V>,
  pub readonly arrivals: List<K> = [],

  // The model keeps each value's text, since the value itself may not be copyable.
  model: Map<K, Text> = Map(),
  value_for: fn(Int) -> V,
  value_count: Int = 0,
}

// The function has to make a different value from each number.
pub fn CheckedMap.new(options: Options, take value_for: fn(Int) -> V) -> CheckedMap<K, V> {
  CheckedMap { map: NearSortedMap.new(options), value_for }
}

pub fn CheckedMap.put(edit self, key: K) {
  (value, expected) = (@new_value(), copy @model.get(key))
  if expected is none { @arrivals.push(key) }
  @model[key] = "{value}"
  expect @map.put(key, value).map(it => "{it}") == expected
}

pub fn CheckedMap.get(self, key: K) {
  expect (@map.get(key) is not none) == @model.has(key)
  if @map.get(key) is some(value) { expect "{value}" == @model[key] }
}

pub fn CheckedMap.edit_in_place(edit self, key: K) {
  @get(key)
  value = @new_value()
  if edit @map.get(key) is some(found) {
    @model[key] = "{value}"
    found = value
  }
}

pub fn CheckedMap.remove(edit self, key: K) {
  expect @map.remove(key).map(it => "{it}") == @model.swap_remove(key)
}

pub fn CheckedMap.remove_range(edit self, low: K, high: K) {
  size = @model.size
  @model.retain((key, _) => not low <= key < high)
  expect @map.remove_range(low, high) == size - @model.size
}

pub fn CheckedMap.pop_first(edit self) {
  popped = @map.pop_first()
  expect popped?.key == @model.keys().min()
  if popped is some(entry) { expect "{entry.value}" == @model.swap_remove(entry.key) }
}

// Checks all of the entries and the counts.
pub fn CheckedMap.check(self) {
  keys = @model.keys().sorted()
  expect @map.size == keys.size
  for key in keys { @get(key) }

  expect @map.iter().map(entry => entry.key) == keys
  expect @map.iter().descending().map(entry => entry.key) == keys.reversed()
  expect @map.iter().all(entry => "{entry.value}" == @model[entry.key])
  expect @map.iter().descending().all(entry => "{entry.value}" == @model[entry.key])
  expect @map.first()?.key == keys.first() and @map.last()?.key == keys.last()

  var descents = 0
  for i in 1..@arrivals.size {
    if @arrivals[i] < @arrivals[i - 1] { descents += 1 }
  }

  expect @map.disorder() == Disorder { arrivals: @arrivals.size, descents }
  expect @map.predictions().hits + @map.predictions().misses == @arrivals.size
}

pub fn CheckedMap.check_scans_between(self, low: K, high: K) {
  keys = @model.keys().sorted()
  expect @map.iter().at_least(low).less_than(high).map(entry => entry.key)
    == keys.filter(key => low <= key < high)
  expect @map.iter().descending().greater_than(low).at_most(high).map(entry => entry.key)
    == keys.filter(key => low < key <= high).reversed()
}

fn CheckedMap.new_value(edit self) -> V {
  @value_count += 1
  @value_for(@value_count)
}
