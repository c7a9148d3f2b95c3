// Times the map beside the standard SortedMap, on each kind of stream. Its one optional argument is
// the number of keys.
import nearsorted { NearSortedMap, Options, Trends }
import random
import sorted { SortedMap }
import unicode
import ./streams { Stream }

data Usage {}

Usage is Shown {
  fn text(self) -> Text {
    "the only argument is the number of keys, which is at least 1"
  }
}

fn key_count() -> Size {
  match Env.args() {
    [] => 5_000_000
    [text] if text.to_int() is some(count) and count >= 1 => Size.of(count) else fail Usage {}
    else => fail Usage {}
  }
}

fn nanoseconds_each(count: Size, work: fn()) -> Text {
  start = Clock.monotonic()
  work()
  ((Clock.monotonic() - start).float_seconds() * 1e9 / F64(count)).to_fixed(1)
}

fn percent(share: F64) -> Text { "{(100.0 * share).to_fixed(1)}%" }

// One trend, and then the right number, too few or too many.
table trends_to_try(stream: Stream) -> List<Trends> {
  :devices                            => [1, 4, 8, 64]
  :lagging                            => [1, 2, 64]
  :sorted or :stragglers or :shuffled => [1, 8, 64]
  else                                => [1]
}

fn measure(stream: Stream, trends: Trends, count: Size) -> List<Text> {
  keys = stream.keys(count)
  var ours = NearSortedMap<Int, Int>.new(Options { trends }), theirs = SortedMap<Int, Int>.new()
  our_put = nanoseconds_each(count, () => for at, key in keys { ours.put(key, at) })
  their_put = nanoseconds_each(count, () => for at, key in keys { _ = theirs.put(key, at) })

  // Comparing the sums keeps the compiler from dropping the reads.
  var rng = random.new(2), our_sum = 0, their_sum = 0
  probes = List.filled_by(min(count, 1_000_000), _ => keys[rng.below(count)])
  our_get = nanoseconds_each(
    probes.size,
    () => for key in probes { our_sum += ours.get(key) else panic("every probe was put") },
  )

  their_get = nanoseconds_each(
    probes.size,
    () => for key in probes {
      their_sum += theirs.get(key) else panic("every probe was put")
    },
  )

  our_scan = nanoseconds_each(count, () => for entry in ours.iter() { our_sum += entry.value })
  their_scan =
    nanoseconds_each(count, () => for entry in theirs.iter() { their_sum += entry.value })
  if our_sum != their_sum { panic("the two maps disagree") }

  [
    stream.title,
    "{trends}",
    percent(ours.disorder().ratio()),
    percent(F64(ours.predictions().hits) / F64(ours.size)),
    percent(ours.occupancy()),
    "{our_put} / {their_put}",
    "{our_get} / {their_get}",
    "{our_scan} / {their_scan}",
  ]
}

fn main() {
  count = key_count()
  Console.print("{count.with_commas()} keys. Times are in ns, for NearSortedMap / SortedMap.")
  var rows: List<List<Text>> = [
    ["stream", "trends", "disorder", "hits", "full", "put", "get", "scan"],
  ]
  for stream in Stream.all {
    for trends in trends_to_try(stream) { rows.push(measure(stream, trends, count)) }
  }

  Console.print(unicode.format_table(rows, [
    :left,
    :right,
    :right,
    :right,
    :right,
    :right,
    :right,
    :right,
  ]))
}
