import random

// Records a miss that lands together with the keys within 10 of it.
fn miss(edit streaks: Streaks<Int>, key: Int, now: Size, last_hits: [Size] = []) -> Size? {
  streaks.record(
    key,
    now,
    Span { floor: key - 11, ceiling: key + 10 },
    (from, to) => last_hits.any(hit => from < hit < to),
  )
}

test "a streak says when its latest misses began, once it has enough" {
  var streaks = Streaks<Int>.new(3, 2)
  starts = [(100, 1), (500, 2), (108, 5), (501, 6), (116, 9), (117, 10), (502, 11)].map(
    ((key, now)) => miss(edit streaks, key, now)
  )
  expect starts == [none, none, none, none, 1, 5, 2]
}

test "a streak waits 16 new keys for each trend, and no longer" {
  trends = each(2, 64)
  var streaks = Streaks<Int>.new(2, trends)
  _ = miss(edit streaks, 100, 1)
  extra = each(0, 1)
  expect (miss(edit streaks, 101, 1 + 16 * trends + extra) is none) == (extra == 1)
}

test "a miss between two streaks continues the later, and ending that leaves the other" {
  var streaks = Streaks<Int>.new(2, 2)
  (earlier, later) = each((90, 110), (110, 90))
  expect miss(edit streaks, earlier, 1) is none and miss(edit streaks, later, 2) is none
  expect miss(edit streaks, 100, 3) == 2
  streaks.end_latest()
  expect miss(edit streaks, 100, 4) == 1
}

test "old streaks are dropped" {
  var streaks = Streaks<Int>.new(2, 3)
  for now in 1..1000 {
    _ = miss(edit streaks, 100 * now, now)
    expect streaks.list.size <= 2 * 16 * 3
  }
}

// Some leaves are hit far more often than others, and the model keeps the time of every miss.
test "a long streak keeps few times, and still tells which leaves were hit during it" (seed: u32) {
  var rng = random.new(seed)
  (patience, trends) = (each(rng.between(2, 60), 1 << 56), rng.between(2, 5))
  var streaks = Streaks<Int>.new(patience, trends), times = List<Size>()
  var last_hits = List<Size>.filled(trends, 0), now = 0
  for _ in 0..300 {
    for at in 0..trends {
      now += 1
      if rng.below(1 << (2 * at)) == 0 { last_hits[at] = now }
    }

    now += 1
    times.push(now)
    start = miss(edit streaks, 0, now, last_hits)
    for hit in last_hits {
      expect (start is some(it) and hit < it) == (times.count(time => time > hit) >= patience)
    }

    expect streaks.list.size == 1 and streaks.list[0].later.size <= 2 * trends
  }
}
