# Reviews

## 2027-01-09, at 9026532
I found no wrong answer, lost entry or panic in the map. Both bugs are in using its proofs from
another project, which README.md promised at that commit: "If a claim of your own relies on these,
`stet prove` proves them again for your types, which takes a few minutes the first time. Otherwise
they cost you nothing."

### Bug 1: a user's true claim about `put` can't be proved, so their program can't be released
**Input.** Run `stet new user tool`, add the package as README.md says, remove the starter's other
sources and tests, and make this src/main.stet:

```stet
import local/nearsorted { NearSortedMap, Options }

fn store(edit readings: NearSortedMap<Int, Int>, key: Int, value: Int) {
  claim if (old readings).is_valid() { readings.value_of(key) is not none }

  readings.put(key, value)
}

fn main() {
  var readings = NearSortedMap<Int, Int>.new(Options { trends: 8 })
  store(edit readings, 1, 2)
  Console.print("{readings.size}")
}
```

**Right answer.** `stet prove` passes. The claim is a part of `put`'s own, and README.md said that
those are proved again for a user's types.

**What it did.** `stet prove --thorough` failed for five of the six pairs of types that I tried,
including Int and Int. Each time, the search reached its limit inside the package, with no
counterexample. I also ran `stet release` for the first two, and it refused both.

| Key | Value | What wasn't proved |
|-|-|-|
| `Int` | `Int` | `put_missed`, the step at nearsorted.stet:606 |
| `(Int, Int)` | `F64` | `split_remembered`, nearsorted.stet:856 and 865 |
| `(Int, Int)` | `Int` | the same |
| `Moment` | `Int` | `split_remembered`, nearsorted.stet:856, 865 and 866 |
| `Text` | `Int` | `Bookmarks.refresh`, bookmarks.stet:110 |
| `Int` | `Text` | Nothing. It passed. |

### Bug 2: a claim that doesn't rely on the map's still takes two minutes
**Input.** The same project, with this `store`, and a `main` that calls it:

```stet
fn store(edit readings: NearSortedMap<(Int, Int), F32>, key: (Int, Int), value: F32) -> Bool {
  claim result == (key.1 >= 0)

  if key.1 < 0 { return false }
  readings.put(key, value)
  readings.remove_range((key.0, 0), key)
  true
}
```

**Right answer.** It's proved in seconds. The claim says nothing of the map, and README.md said that
the map's claims then cost nothing.

**What it did.** The first `stet prove` spent 116 s on the map's claims, on four cores, and then
passed. Without the `claim` line, a whole release took 1 s. With F64 values, a release took 122 s.

README.md now warns of both. Take the warning out when they're fixed.

### What else I tried
- **Against the plain version:** 200,000 new random histories of puts, pops, removals and ranges,
  with capacities from 4 to 140, patience up to 200, up to 64 trends and up to 12 rising or falling
  sources. Every answer, count, scan and leaf size matched, and puts alone never left two sparse
  neighbors.
- **From another project:** both of README.md's examples; keys that are Text (empty, with a NUL, and
  not ASCII), Moment, Bool, u64, lists and records; values that are `none`; limits taken from the
  map itself; and a capacity and patience of 2^56.
- **Times:** a million keys under 125 mixes of capacity (4 to 16,384), fill, trends and devices, and
  100,000 short ranges in a map of 50 million. At worst, a long range took about 2.4 times as long
  as popping, with a capacity of 16.
- **Expiry:** eight devices that keep from none to 5,000 readings each, at several intervals, never
  missed more than 2% of their keys. Rolling back the newest keys and going on never missed.
- **The gap that NOTES.md names for wild values in a row** only cost some misses, and the leaves
  stayed 90% full. I found no named gap in the map's behavior that the owner needs to decide.
