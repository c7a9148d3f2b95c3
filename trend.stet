// What a map keeps about each remembered leaf: where its hits have been landing, and when the last
// one came. A time is the count of new keys that had arrived.
import ./focus { Trail }
import ./landings { Landings }

pub data Trend { landings: Landings, last_hit: Size }

// Starts a trend that's expected to continue at a slot. Its leaf counts as just hit.
pub fn Trend.new(slot: Size, now: Size) -> Trend {
  Trend { landings: Landings.new(slot), last_hit: now }
}

// Records that a new key landed at a slot.
pub inline fn Trend.hit(edit self, slot: Size, now: Size) {
  @landings.record(slot)
  @last_hit = now
}

// Records that some new keys landed one after another, starting at a slot.
pub inline fn Trend.hit_batch(edit self, start: Size, count: Size, now: Size) {
  require count >= 1

  @landings.record_batch(start, count)
  @last_hit = now
}

pub spec fn Trend.trail(self) -> Trail { Trail { marks: @landings.marks(), last_hit: @last_hit } }
