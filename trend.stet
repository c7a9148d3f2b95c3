// What a map keeps about the keys that have been landing in its current leaf.
import ./landings { Landings }

pub data Trend { landings: Landings = Landings.new(0) }

// Records that a new key landed at a slot.
pub inline fn Trend.hit(edit self, slot: Size) { @landings.record(slot) }

// Records that some new keys landed one after another, starting at a slot.
pub inline fn Trend.hit_batch(edit self, start: Size, count: Size) {
  @landings.record_batch(start, count)
}
