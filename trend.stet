// Tells a stray from a new trend, and so says when the remembered leaf should move.
//
// It sees only where keys land, and never the keys, so it works for any type that has an order.
import ./landings { Landings }

// A patience of 1 would follow every stray.
pub type Patience = Size where it >= 2

// The most leaves that a map remembers at once.
pub type Trends = Int where 1 <= it <= 64

// How well a map has predicted where its new keys would land.
pub data Predictions {
  hits: Size = 0,    // New keys that landed in a remembered leaf.
  misses: Size = 0,  // New keys that took a search from the top of the tree.
  moves: Size = 0,   // Times that a streak was taken for a new trend.
}

pub type Trend {
  pub readonly patience: Patience,
  pub landings: Landings = Landings.new(0),
  pub readonly streak: Size = 0,  // How many misses in a row have landed together.
  pub readonly misses: Size = 0,
  pub readonly moves: Size = 0,
} where streak < patience

pub fn Trend.new(patience: Patience) -> Trend {
  claim result.patience == patience and result.streak == 0

  Trend { patience }
}

// Records that a new key landed in the remembered leaf.
pub inline fn Trend.hit(edit self, slot: Size) {
  claim @streak == 0 and @patience == old @patience

  @streak = 0
  @landings.record(slot)
}

// Records that some new keys landed in the remembered leaf one after another, starting at a slot.
pub inline fn Trend.hit_batch(edit self, start: Size, count: Size) {
  require count >= 1

  claim @streak == 0 and @patience == old @patience

  @streak = 0
  @landings.record_batch(start, count)
}

// Records that a new key landed in another leaf, which may be near to that of the last miss.
// Returns whether the remembered leaf should move there.
pub fn Trend.miss(edit self, slot: Size, is_near_last_miss: Bool) -> Bool {
  spec together = if is_near_last_miss { old @streak + 1 } else { 1 }

  claim result == (together == @patience) and @patience == old @patience
  claim if result { @streak == 0 } else { @landings == old @landings and @streak == together }

  @misses += 1
  @streak = if is_near_last_miss { @streak + 1 } else { 1 }
  if @streak < @patience { return false }
  @moves += 1
  @streak = 0
  @landings = Landings.new(slot + 1)
  true
}

// Counts a miss in a map that follows several trends, which keeps its streaks elsewhere.
pub fn Trend.count_miss(edit self, is_move: Bool) {
  @misses += 1
  @moves += Int(is_move)
}
