// Remembers the leaf where new keys are landing, and tells a stray from a new trend.
//
// It sees only where keys land, and never the keys, so it works for any type that has an order.
import ./landings { Landings }
import ./tree { LeafId }

// A patience of 1 would follow every stray.
pub type Patience = Size where it >= 2

// How well a map has predicted where its new keys would land.
pub data Predictions {
  hits: Size = 0,    // New keys that landed in the remembered leaf.
  misses: Size = 0,  // New keys that took a search from the top of the tree.
  moves: Size = 0,   // Times that a run of misses was taken for a new trend.
}

pub type Trend {
  pub readonly patience: Patience,
  pub readonly leaf: LeafId,
  pub readonly landings: Landings = Landings.new(0),
  pub readonly streak: Size = 0,   // How many misses in a row have landed together.
  pub readonly last_miss: LeafId,  // Where the latest of those landed, if there are any.
  pub readonly predictions: Predictions = Predictions {},
}
  claim @streak < @patience

pub fn Trend.new(leaf: LeafId, patience: Patience) -> Trend {
  claim result.leaf == leaf and result.patience == patience and result.streak == 0

  Trend { patience, leaf, last_miss: leaf }
}

// Records that a new key landed in the remembered leaf.
pub fn Trend.hit(edit self, slot: Size) {
  claim @leaf == old @leaf and @streak == 0 and @patience == old @patience

  @predictions.hits += 1
  @streak = 0
  @landings.record(slot)
}

// Records that a new key landed in another leaf, which may be near to that of the last miss.
pub fn Trend.miss(edit self, leaf: LeafId, slot: Size, is_near_last_miss: Bool) {
  spec together = if is_near_last_miss { old @streak + 1 } else { 1 }

  claim @last_miss == leaf and @patience == old @patience
  claim if together == @patience {
    @leaf == leaf and @streak == 0
  } else {
    @leaf == old @leaf and @landings == old @landings and @streak == together
  }

  @predictions.misses += 1
  @last_miss = leaf
  @streak = if is_near_last_miss { @streak + 1 } else { 1 }
  if @streak == @patience {
    @predictions.moves += 1
    @streak = 0
    @leaf = leaf
    @landings = Landings.new(slot + 1)
  }
}

// Records that the remembered leaf gave its first few entries to the leaf before it.
pub fn Trend.shed(edit self, count: Size) {
  claim @leaf == old @leaf

  @landings.shed(count)
}

// Records that the remembered leaf split, and that the trend continues in its lower part.
pub fn Trend.keep_lower(edit self, lower: LeafId, count: Size) {
  @leaf = lower
  @landings.keep(count)
}

// Records that the last miss is now in another leaf, since its own has split.
pub fn Trend.relocate_last_miss(edit self, leaf: LeafId) { @last_miss = leaf }

// Records that an entry was removed from some leaf.
pub fn Trend.removed(edit self, leaf: LeafId, slot: Size) {
  claim @leaf == old @leaf

  if leaf == @leaf { @landings.forget(slot) }
}

// Records that a leaf, which had this many entries, was merged into the one after it.
pub fn Trend.merged(edit self, lower: LeafId, count: Size, upper: LeafId) {
  claim @leaf == if old @leaf == lower { upper } else { old @leaf }

  if @leaf == upper { @landings.gain(count) }
  if @leaf == lower { @leaf = upper }
  if @last_miss == lower { @last_miss = upper }
}
