// Times the event log. The answers go to standard output, so that two builds can be compared,
// and the times go to the log. To run only some feeds, give their names.
import ./event_log { Feed }

const key_count = 20_000_000

data Usage {}

Usage is Shown {
  fn text(self) -> Text { "the feeds are increasing, strays and jitter" }
}

fn main() {
  chosen = Env.args().map(name => Feed.from_name(name) else fail Usage {})
  var total = 0s
  for feed in Feed.all {
    if not (chosen.is_empty() or chosen.has(feed)) { continue }
    outcome = feed.run(key_count)
    total += outcome.elapsed
    Console.print(
      "{feed.title}: checksum {outcome.checksum}, {outcome.size} entries, "
        + "disorder {outcome.disorder.to_fixed(6)}, occupancy {outcome.occupancy.to_fixed(6)}"
    )

    Log.line("{feed.name}: {outcome.elapsed.ms()} ms")
  }

  Log.line("total: {total.ms()} ms")
}
