// The runs of misses that are under way in a map that follows several trends. The code calls one a
// streak, since a run there is of hits. A time is the count of new keys that had arrived.
import ./span { Span }
import ./trend { Patience, Trends }

// A streak waits for this many new keys, for each trend, before it's over.
const wait_per_trend = 16

pub type Streaks<K: Ordered + Copy + Owned> {
  pub readonly patience: Patience,
  pub readonly trends: Trends,
  list: List<Streak<K>> = [],  // In the order of their last misses. The first may be over.
}

type Streak<K: Ordered + Copy + Owned> {
  last_key: K,
  last_time: Size,
  length: Size = 1,

  // The time of the first of its latest misses, as many as the patience, and then the others.
  start: Size,
  later: Deque<Miss> = Deque(),
}

data Miss { number: Size, time: Size }  // A streak's first miss is number 1.

pub fn Streaks.new(patience: Patience, trends: Trends) -> Streaks<K> {
  Streaks { patience, trends }
}

// Records a miss, which lands together with the keys that are `nearby`. If its streak now has as
// many misses as the patience, returns when the latest so many began. That time is only good for
// comparing with the remembered leaves' last hits, which `was_hit_between` tells about.
pub fn Streaks.record(
  edit self,
  key: K,
  now: Size,
  nearby: Span<K>,
  was_hit_between: fn(Size, Size) -> Bool,
) -> Size? {
  // Each new key adds at most one streak, so this drops at least half of them.
  wait = wait_per_trend * @trends
  if @list.size >= 2 * wait { @list.retain(streak => streak.last_time >= now - wait) }

  at = @latest_in(nearby, now - wait) else {
    @list.push(Streak { last_key: key, last_time: now, start: now })
    return none
  }

  var streak = @list.remove(at)
  streak.add(key, now, @patience)
  if streak.later.size > 2 * @trends { streak.thin(was_hit_between) }
  start = if streak.length >= @patience { some(streak.start) } else { none }
  @list.push(streak)
  start
}

// Ends the streak that has the last miss.
pub fn Streaks.end_latest(edit self) { @list.pop() }

// Returns the position of the latest streak whose last miss was in a span, and no earlier than a
// time.
fn Streaks.latest_in(self, span: Span<K>, earliest: Int) -> Size? {
  for at, streak in reverse @list {
    if streak.last_time < earliest { break }

    // For scattered keys, each half of this test is a toss-up, so they share one branch.
    is_below = span.floor is some(low) and streak.last_key <= low
    is_above = span.ceiling is some(high) and high < streak.last_key
    if not (is_below | is_above) { return at }
  }

  none
}

fn Streak.add(edit self, key: K, now: Size, patience: Patience) {
  (@last_key, @last_time) = (key, now)
  @length += 1
  @later.push_back(Miss { number: @length, time: now })
  if @length - @later[0].number + 1 >= patience { @start = @later.remove(0).time }
}

// Keeps only the first miss after each remembered leaf's last hit, so that a great patience takes
// no more memory. `start` may then be too early, but never so early that such a hit comes between.
fn Streak.thin(edit self, was_hit_between: fn(Size, Size) -> Bool) {
  var previous = @start
  @later.retain(miss => was_hit_between(replace(edit previous, miss.time), miss.time))
}
