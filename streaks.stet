// The streaks of misses that are under way. A time is the count of new keys that had arrived.
import ./span { Span }

// A patience of 1 would follow every stray.
pub type Patience = Size where it >= 2

// The most leaves that a map remembers at once.
pub type Trends = Int where 1 <= it <= 64

// With several trends, a streak waits for this many new keys for each, before it's over.
const wait_per_trend = 16

pub type Streaks<K: Ordered + Copy + Owned> {
  pub readonly patience: Patience,
  pub readonly trends: Trends,

  // With one trend, any other new key breaks a streak, so there's only one, and a count will do.
  // With that streak in the list, putting shuffled Int keys took 20% more instructions.
  in_a_row: Size = 0,
  last_time: Size = 0,

  // With several, they're in the order of their last misses. The first may be over.
  list: List<Streak<K>> = [],
} where in_a_row < patience

type Streak<K: Ordered + Copy + Owned> {
  last_key: K,
  last_time: Size,
  length: Size = 1,

  // The time of the first of its latest misses, as many as the patience, and then the others.
  start: Size,
  later: Deque<Miss> = Deque(),

  times: ProofOnly<List<Size>>,  // When each of its misses came. Only the proofs have this.
}

data Miss { number: Size, time: Size }  // A streak's first miss is number 1.

pub fn Streaks.new(patience: Patience, trends: Trends) -> Streaks<K> {
  claim result.patience == patience and result.trends == trends and result.is_valid_at(0)
  claim result.length_at(0) == 0

  Streaks { patience, trends }
}

// Returns the length of the one trend's streak, which is 0 if the last new key didn't add to it.
pub inline fn Streaks.in_a_row_at(self, now: Int) -> Size {
  claim result == @length_at(now)

  if @last_time == now { @in_a_row } else { 0 }
}

// With one trend, records a miss, which may have landed together with one just before it. Returns
// whether that makes as many as the patience, which ends the streak.
pub inline fn Streaks.record_in_a_row(edit self, now: Size, is_near_last_miss: Bool) -> Bool {
  spec was = old self
  spec together = if is_near_last_miss { was.length_at(now - 1) + 1 } else { 1 }

  claim @patience == was.patience and @trends == was.trends
  claim if was.is_valid_at(now) { @is_valid_at(now) }
  claim result == (together == @patience)
  claim @length_at(now) == if result { 0 } else { together }

  length = if is_near_last_miss { @in_a_row_at(now - 1) + 1 } else { 1 }
  @in_a_row = if length == @patience { 0 } else { length }
  @last_time = now
  length == @patience
}

// With several, records a miss, which lands together with the keys that are `nearby`. If its streak
// now has as many misses as the patience, returns when the latest so many began. That time is only
// good for comparing with the remembered leaves' last hits, which `was_hit_between` tells about.
pub fn Streaks.record(
  edit self,
  key: K,
  now: Size,
  nearby: Span<K>,
  was_hit_between: fn(Size, Size) -> Bool,
) -> Size? {
  spec was = old self
  spec earlier = was.times_before(now, nearby)
  spec is_ready = was.is_valid_at(now)

  claim @patience == was.patience and @trends == was.trends
  claim if is_ready { @is_valid_at(now) }

  // The next miss that lands with this one continues its streak, if it comes in time.
  claim if is_ready {
    @list.last() is some(it)
      and it.last_key == key
      and it.last_time == now
      and it.times == earlier + [now]
  }

  claim if is_ready {
    if result is some(start) {
      earlier.size + 1 >= @patience and start <= earlier[earlier.size + 1 - @patience]
    } else {
      earlier.size + 1 < @patience
    }
  }

  wait = wait_per_trend * @trends
  at = @latest_in(nearby, now - wait) else {
    // Each new key adds at most one streak, so this drops at least half of them.
    if @list.size >= 2 * wait { @list.retain(streak => streak.last_time >= now - wait) }
    @list.push(Streak { last_key: key, last_time: now, start: now, times: proof_only([now]) })
    return none
  }

  var streak = @list.remove(at)
  streak.add(key, now, @patience)
  if streak.later.size > 2 * @trends { streak.thin(was_hit_between) }
  start = if streak.length >= @patience { some(streak.start) } else { none }
  @list.push(streak)
  start
}

// Ends the streak that has the last miss.
pub fn Streaks.end_latest(edit self) {
  claim @patience == old @patience and @trends == old @trends
  claim @last_time == old @last_time and if (old self).is_valid() { @is_valid() }
  claim identical(@list, (old @list)[..max((old @list).size - 1, 0)])

  @list.pop()
}

// Returns the position of the latest streak whose last miss was in a span, and no earlier than a
// time.
fn Streaks.latest_in(self, span: Span<K>, earliest: Int) -> Size? {
  claim if @is_valid() {
    result == @list.find_last_where(it => it.last_time >= earliest and span.covers(it.last_key))
  }

  for at, streak in reverse @list {
    if streak.last_time < earliest { break }

    // For scattered keys, each half of this test is a toss-up, so they share one branch.
    is_below = span.floor is some(low) and streak.last_key <= low
    is_above = span.ceiling is some(high) and high < streak.last_key
    if not (is_below | is_above) { return at }
  }

  none
}

fn Streak.add(edit self, key: K, now: Size, patience: Patience) {
  claim @last_key == key and @last_time == now and @times == old @times + [now]
  claim if (old self).is_valid(patience) and old @last_time <= now { @is_valid(patience) }

  @times = proof_only(@times + [now])
  (@last_key, @last_time) = (key, now)
  @length += 1
  @later.push_back(Miss { number: @length, time: now })
  if @length - @later[0].number + 1 >= patience { @start = @later.remove(0).time }
}

// Keeps only the first miss after each remembered leaf's last hit, so that a great patience takes
// no more memory. `start` may then be too early, but never so early that such a hit comes between.
fn Streak.thin(edit self, was_hit_between: fn(Size, Size) -> Bool) {
  claim identical(self, Streak { ..old self, later: @later })
  claim every miss in @later { (old @later).has(miss) }

  var previous = @start
  @later.retain(miss => was_hit_between(replace(edit previous, miss.time), miss.time))
}

// The claims are written in these terms, which are never compiled.

// Returns how many misses in a row have landed together, up to a time, if there's one trend.
pub spec fn Streaks.length_at(self, now: Int) -> Int {
  if now == @last_time { @in_a_row } else { 0 }
}

// Returns the times of the misses in the streak that a miss would continue, if there's one.
pub spec fn Streaks.times_before(self, now: Int, nearby: Span<K>) -> [Size] {
  opaque

  claim if @is_valid() {
    every time in result { @list.any(it => time <= it.last_time) }
  }

  at = @list.find_last_where(
    it => now - it.last_time <= 16 * @trends and nearby.covers(it.last_key)
  ) else return []
  @list[at].times
}

// Returns the times of the misses in the streak that was last added to.
pub spec fn Streaks.latest_times(self) -> [Size] {
  if @list.size == 0 { [] } else { @list[@list.size - 1].times }
}

pub spec fn Streaks.is_valid_at(self, now: Int) -> Bool {
  @is_valid() and @last_time <= now and every streak in @list { streak.last_time <= now }
}

spec fn Streaks.is_valid(self) -> Bool {
  opaque

  every i, streak in @list {
    streak.is_valid(@patience) and every j in 0..i { @list[j].last_time <= streak.last_time }
  }
}

// None of the times that it has kept is later than the misses that it stands for.
spec fn Streak.is_valid(self, patience: Int) -> Bool {
  @times.size == @length
    and @length >= 1
    and @start <= @last_time
    and (every i, time in @times {
      time <= @last_time and (i < @length - patience or @start <= time)
    })
    and every miss in @later {
      miss.time <= @last_time
        and every i, time in @times { i < miss.number - 1 or miss.time <= time }
    }
}
