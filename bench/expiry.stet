// Times the ways to expire old readings, in a map with five million from eight devices.
import nearsorted { NearSortedMap, Options }

type Readings = NearSortedMap<Int, Int>

const devices = 8
const readings_each = 625_000
const expired_each = 500_000

// With a pair as the key, `stet prove` would have to prove the whole map again for that type.
fn key_for(device: Int, serial: Int) -> Int { device * 1_000_000_000_000 + serial }

fn report(title: Str, count: Size, work: fn()) {
  start = Clock.monotonic()
  work()
  nanoseconds = (Clock.monotonic() - start).float_seconds() * 1e9 / F64(count)
  Console.print("{title.pad_end(40)}{nanoseconds.to_fixed(1).pad_start(6)} ns an entry")
}

fn filled() -> Readings {
  var readings = Readings.new(Options { trends: devices })
  for serial in 0..readings_each {
    for device in 0..devices { readings.put(key_for(device, serial), serial) }
  }

  readings
}

// The devices take turns to expire a batch of their oldest readings.
fn time_expiry(title: Str, batch: Size, expire: fn(edit Readings, Int, Int)) {
  var readings = filled()
  report("{title}, {batch.with_commas()} at a time", devices * expired_each, () => {
    for cutoff in batch..=expired_each by batch {
      for device in 0..devices { expire(edit readings, device, cutoff) }
    }
  })

  if readings.size != devices * (readings_each - expired_each) { panic("{title}: wrong size") }
}

fn main() {
  report("put", devices * readings_each, () => { _ = filled() })
  time_expiry("pop_first", 10_000, (edit readings, _, _) => {
    for _ in 0..10_000 { readings.pop_first() }
  })

  time_expiry("scan and remove", 10_000, (edit readings, device, cutoff) => {
    expired = readings.iter().at_least(key_for(device, 0)).less_than(key_for(device, cutoff))
    for key in expired.map(entry => entry.key) { readings.remove(key) }
  })

  for batch in [10_000, 100, 10, 1] {
    time_expiry("remove_range", batch, (edit readings, device, cutoff) => {
      readings.remove_range(key_for(device, 0), key_for(device, cutoff))
    })
  }
}
