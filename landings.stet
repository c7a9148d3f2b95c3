// Where keys have been landing in a remembered leaf, and where that says it should split.
import ./focus { Marks }

// Each field is a slot in that leaf, and follows its place as entries come and go. A place that has
// left the leaf is kept at the nearer end.
pub type Landings {
  pub readonly newest: Int,  // Just after the last key to land, where the next one is expected.
  pub readonly second: Int,  // Just after the key before that.

  // How far the trend has come. It moves only as far as two keys in a row agree, so no single stray
  // can drag it along.
  pub readonly passed: Int,
}

// How to make room in a remembered leaf.
pub type Split =
  | top_up(Size)      // Move this many entries to the leaf before it.
  | pack(Size)        // Move this many entries to a new leaf before it.
  | keep_lower(Size)  // Keep this many entries, and leave the rest in a leaf ahead of the trend.

// Starts with a trend that's expected to continue at this slot.
pub fn Landings.new(slot: Size) -> Landings {
  Landings { newest: slot, second: slot, passed: slot }
}

// Records that a key was inserted at a slot.
pub fn Landings.record(edit self, slot: Size) {
  @second = @newest + Int(@newest > slot)
  @newest = slot + 1
  @passed = median(@passed + Int(@passed > slot), @second, @newest)
}

// Records that several keys were inserted one after another, starting at a slot.
pub inline fn Landings.record_batch(edit self, start: Size, count: Size) {
  // Three keys in order leave no trace of what came before them.
  if count >= 3 {
    end = start + count
    self = Landings { newest: end, second: end - 1, passed: end - 1 }
  } else {
    if count >= 1 { @record(start) }
    if count == 2 { @record(start + 1) }
  }
}

// Whether a key at this slot would be the third in a row to land just after the one before.
pub fn Landings.continues_at(self, slot: Size) -> Bool { (slot == @newest) & (slot == @second + 1) }

// Records that the leaf lost its first few entries.
pub fn Landings.shed(edit self, count: Size) { @adjust(slot => max(slot - count, 0)) }

// Records that the leaf lost all but its first few entries.
pub fn Landings.keep(edit self, count: Size) { @adjust(slot => min(slot, count)) }

// Records that one entry or more were removed, starting at a slot.
pub fn Landings.lose(edit self, start: Size, count: Size) {
  @adjust(slot => if slot > start { max(slot - count, start) } else { slot })
}

// Records that the leaf gained entries at its start.
pub fn Landings.gain(edit self, count: Size) { @adjust(slot => slot + count) }

// Decides how to make room in a leaf that has one entry too many. The level is the size that packed
// leaves should have. Previous and next are the sizes of its neighbors, where it has them.
pub fn Landings.plan(self, size: Size, level: Size, previous: Size?, next: Size?) -> Split {
  require 1 <= level < size and size >= 4

  // No leaf is left empty, or is packed past the level.
  claim match result {
    :top_up(count) => count >= 1 and previous is some(held) and held + count <= level
    :pack(count) => 1 <= count <= level
    :keep_lower(count) => 1 <= count < size
  }

  // The places after the last two keys stay, and so does half the leaf if the next one is sparse.
  claim match result {
    :top_up(count) | :pack(count) => count <= @passed
      and (@second <= 0 or count <= @second)
      and (count == 1 or count < @newest)
      and (2 * count <= size or (next else size) >= size / 2)
    :keep_lower(count) => size <= 2 * count and (@passed == 0 or max(@newest + 1, @second) < count)
  }

  // Keys that only increase pack a leaf exactly to the level.
  claim if min(@passed, @second) >= size - 1 and @newest == size and next is none {
    result == :pack(level) or result is :top_up(_)
  }

  // This rounds up so that even the smallest leaf keeps three entries. After a straggler, the trend
  // can be two entries in while `passed` is still 0.
  half = size.ceil_div(2)

  // The leaf is mostly keys that came early, which would otherwise be carried along forever.
  if @passed == 0 or max(@newest, @second) < half {
    // The last entry that's kept becomes the leaf's ceiling. If that were the very next one, a
    // single stray that came just early would cut the trend off.
    return :keep_lower(if @newest == half - 1 { half + 1 } else { half })
  }

  // Only entries that the trend has passed may leave, so a leaf may take several turns to fill.
  var movable = @passed

  // Two strays in a row can drag `passed` ahead of the trend, so the places after the last two keys
  // stay too. If the earlier key has left the leaf, keeping its place would make no room.
  if @second > 0 { movable = min(movable, @second) }

  // The newest key stays itself, unless it's the first, since falling keys go on just before it.
  movable = min(movable, max(@newest - 1, 1))

  // The trend may stop before it refills this leaf, so two sparse ones mustn't end up side by side.
  if next is some(held) and held < size / 2 { movable = min(movable, size / 2) }

  if previous is some(held) and held < level {
    :top_up(min(movable, level - held))
  } else {
    :pack(min(movable, level))
  }
}

fn Landings.adjust(edit self, moved: fn(Int) -> Int) {
  self = Landings { newest: moved(@newest), second: moved(@second), passed: moved(@passed) }
}

fn median(a: Int, b: Int, c: Int) -> Int { max(min(a, b), min(max(a, b), c)) }

pub spec fn Landings.marks(self) -> Marks {
  Marks { newest: @newest, second: @second, passed: @passed }
}
