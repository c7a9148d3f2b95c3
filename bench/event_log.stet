// An event log under three feeds, with the lookups, scans, edits and expiry that go with them.
import nearsorted { NearSortedMap }

pub table Feed | title: Str {
  increasing   | "increasing"
  strays       | "5% late, 0.1% wild"
  jitter       | "all up to 20 late, held-back runs"
}

// What a feed left behind. The checksum covers every answer that the map gave.
pub data Outcome { checksum: Int, size: Size, disorder: F64, occupancy: F64, elapsed: Duration }

const round_size = 1000  // The puts between one scan and the next.
const run_spacing = 1_000_000
const run_size = 10_000

// Timestamps are microseconds, about this far apart. They're even, so an odd key is always absent.
const tick = 1 << 14
const epoch = 1_800_000_000_000_000

// A number below the limit that looks random, and is the same each time for a position and a salt.
fn noise(position: Int, salt: Int, limit: Int) -> Int {
  var bits = u64.wrap(position * 16 + salt) *% 0x9e37_79b9_7f4a_7c15
  bits = (bits ^ (bits >> 32)) *% 0xd6e8_feb8_6659_fd93
  Int((bits ^ (bits >> 32)).mul_high(u64(limit)))
}

fn timestamp(place: Int, position: Int) -> Int {
  epoch + place * tick + 2 * noise(position, 0, tick / 2)
}

// The key that arrives at a position. Working it out again saves keeping the feed in memory.
pub fn Feed.key(self, position: Int) -> Int {
  match self {
    :increasing => timestamp(position, position)
    :strays => match noise(position, 1, 1000) {
      0 => timestamp(
        (2 * noise(position, 2, 2) - 1) * (1 << 30) + noise(position, 3, 1 << 29),
        position,
      )
      1..=50 => timestamp(position - 1 - noise(position, 2, 5000), position)
      else => timestamp(position, position)
    }
    :jitter => jittered_key(position)
  }
}

// Half of the held-back runs fill a gap that they left, and half fall among other keys.
fn jittered_key(position: Int) -> Int {
  run = position / (run_spacing + run_size)
  offset = position % (run_spacing + run_size)
  start = run * (run_spacing + run_size)
  gap = 100_000 + noise(run, 4, 800_000)
  if offset >= run_spacing {
    return timestamp(start + gap + offset - run_spacing, position)
  }

  skipped = if run % 2 == 0 and offset >= gap { run_size } else { 0 }
  timestamp(start + offset + skipped - noise(position, 1, 21), position)
}

// The keys for one round, which are worked out before the clock starts.
type Round { puts: List<Int>, lookups: List<Int>, edits: List<Int>, scan_start: Int }

// One of the last so many keys to have arrived.
fn Feed.past_key(self, now: Int, salt: Int, reach: Size) -> Int {
  @key(now - noise(now, salt, min(now + 1, reach)))
}

fn Feed.round(self, start: Size, limit: Size) -> Round {
  Round {
    puts: List.filled_by(round_size, i => @key(start + i)),
    lookups: List.filled_by(round_size / 10, i => {
      now = start + 10 * i + 9
      reach = if noise(now, 5, 5) == 0 { limit } else { 10_000 }
      @past_key(now, 6, reach) + Int(noise(now, 7, 10) == 0)
    }),

    // Replacements are at even positions and removals at odd ones, so no removed key comes back.
    edits: List.filled_by(round_size / 100, i => {
      now = start + 100 * i + 98
      @key(now - 2 * noise(now, 8, min(now / 2 + 1, 5000)) + i % 2)
    }),

    scan_start: start_of_scan(self, start + round_size - 1, limit),
  }
}

// A wild key would make an empty scan.
fn start_of_scan(feed: Feed, now: Int, limit: Size) -> Int {
  (if feed is :strays { Feed.increasing } else { feed }).past_key(now, 9, limit)
}

type EventLog { events: NearSortedMap<Int, Int>, limit: Size, checksum: Int = 0 }

fn EventLog.note(edit self, answer: Int) { @checksum = @checksum *% 3 +% answer }

fn EventLog.play(edit self, round: Round, number: Size) {
  for group, lookup in round.lookups {
    for at in 10 * group..10 * group + 10 {
      @events.put(round.puts[at], number * round_size + at)
      if @events.size > @limit { @note(@events.pop_first()?.value else -1) }
    }

    @note(@events.get(lookup) else -1)
    if group % 20 == 9 { @note(@events.put(round.edits[group / 10], group) else -1) }
    if group % 20 == 19 { @note(@events.remove(round.edits[group / 10]) else -1) }
  }

  range = @events.iter().at_least(round.scan_start).less_than(round.scan_start + 500 * tick)
  var total = 0
  if number % 4 == 3 {
    for entry in range.descending() { total = total *% 3 +% entry.value }
  } else {
    for entry in range { total = total *% 3 +% entry.value }
  }

  @note(total)
}

// Gives a new map this many keys, and keeps it to half as many.
pub fn Feed.run(self, count: Size) -> Outcome {
  var log = EventLog { events: NearSortedMap.new(), limit: count / 2 }, elapsed = 0s
  for number in 0..count / round_size {
    round = @round(number * round_size, log.limit)
    start = Clock.monotonic()
    log.play(round, number)
    elapsed += Clock.monotonic() - start
  }

  start = Clock.monotonic()
  var total = 0
  for entry in log.events.iter() { total = total *% 3 +% (entry.key ^ entry.value) }
  log.note(total)
  disorder = log.events.disorder().ratio()
  elapsed += Clock.monotonic() - start
  Outcome {
    checksum: log.checksum,
    size: log.events.size,
    disorder,
    occupancy: log.events.occupancy(),
    elapsed,
  }
}
