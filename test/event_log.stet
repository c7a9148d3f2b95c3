// Runs the event log at its full size. The expected answers are those of the map before it was
// tuned. The occupancy depends on where leaves split, so it was last recorded when that changed.
import ../bench/event_log { Feed }

// The checksum of every answer, and then the disorder and the occupancy at the end.
table expected(feed: Feed) -> (Int, Str, Str) {
  :increasing => (-6_223_445_267_246_512_144, "0.000000", "0.901824")
  :strays     => (6_530_401_594_914_738_348, "0.049640", "0.941152")
  :jitter     => (-1_588_271_946_253_029_453, "0.449161", "0.901761")
}

fn main() {
  for feed in Feed.all {
    outcome = feed.run(20_000_000)
    (checksum, disorder, occupancy) = expected(feed)
    if outcome.checksum != checksum { panic("{feed.title}: an answer is wrong") }
    if outcome.disorder.to_fixed(6) != disorder { panic("{feed.title}: the disorder is wrong") }
    if outcome.occupancy.to_fixed(6) != occupancy { panic("{feed.title}: the leaves differ") }
  }
}
