// Streams of keys with different kinds of disorder, for the benchmark and the tests.
import random

pub table Stream | title: Str {
  sorted         | "sorted"
  stragglers     | "5% late"
  early          | "5% early"
  wild           | "1% wild"
  mixed          | "5% late, 1% wild"
  jitter         | "all up to 20 late"
  messy          | "25% late or early"
  batches        | "sorted batches of 10,000"
  reversed       | "reversed"
  shuffled       | "shuffled"
  devices        | "eight sources"
  lagging        | "two sources, one lagging"
}

// In-order keys are this far apart, which leaves room for strays between them.
const step = 1000

pub fn Stream.keys(self, count: Size) -> List<Int> {
  var rng = random.new(1), batch_start = 0
  List.filled_by(count, i => {
    now = i * step
    anywhere = rng.below(1 << 50)
    offset = rng.below(5000 * step)
    if i % 10_000 == 0 { batch_start = anywhere }
    match self {
      :stragglers | :mixed if rng.chance(0.05) => now - offset
      :early if rng.chance(0.05) => now + offset
      :wild | :mixed if rng.chance(0.01) => anywhere
      :messy if rng.chance(0.25) => if rng.chance(0.5) { now - offset } else { now + offset }
      :sorted | :stragglers | :early | :wild | :mixed | :messy => now
      :jitter => now - rng.below(20 * step)
      :batches => batch_start + i % 10_000
      :reversed => -now
      :shuffled => anywhere
      :devices => i % 8 * (1 << 50) + now
      :lagging => if i % 2 == 0 { now + 5000 * step } else { now }
    }
  })
}
