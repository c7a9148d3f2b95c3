# Reviews

## 2027-01-09, at 9026532
I found no wrong answer, lost entry or panic in the map. Both bugs are in using its proofs from
another project, which README.md promised at that commit: "If a claim of your own relies on these,
`stet prove` proves them again for your types, which takes a few minutes the first time. Otherwise
they cost you nothing."

### Bug 1: a user's true claim about `put` can't be proved, so their program can't be released
**Input.** Run `stet new user tool`, add the package as README.md says, remove the starter's other
sources and tests, and make this src/main.stet:

```stet
import local/nearsorted { NearSortedMap, Options }

fn store(edit readings: NearSortedMap<Int, Int>, key: Int, value: Int) {
  claim if (old readings).is_valid() { readings.value_of(key) is not none }

  readings.put(key, value)
}

fn main() {
  var readings = NearSortedMap<Int, Int>.new(Options { trends: 8 })
  store(edit readings, 1, 2)
  Console.print("{readings.size}")
}
```

**Right answer.** `stet prove` passes. The claim is a part of `put`'s own, and README.md said that
those are proved again for a user's types.

**What it did.** `stet prove --thorough` failed for five of the six pairs of types that I tried,
including Int and Int. Each time, the search reached its limit inside the package, with no
counterexample. I also ran `stet release` for the first two, and it refused both.

| Key | Value | What wasn't proved |
|-|-|-|
| `Int` | `Int` | `put_missed`, the step at nearsorted.stet:606 |
| `(Int, Int)` | `F64` | `split_remembered`, nearsorted.stet:856 and 865 |
| `(Int, Int)` | `Int` | the same |
| `Moment` | `Int` | `split_remembered`, nearsorted.stet:856, 865 and 866 |
| `Text` | `Int` | `Bookmarks.refresh`, bookmarks.stet:110 |
| `Int` | `Text` | Nothing. It passed. |

### Bug 2: a claim that doesn't rely on the map's still takes two minutes
**Input.** The same project, with this `store`, and a `main` that calls it:

```stet
fn store(edit readings: NearSortedMap<(Int, Int), F32>, key: (Int, Int), value: F32) -> Bool {
  claim result == (key.1 >= 0)

  if key.1 < 0 { return false }
  readings.put(key, value)
  readings.remove_range((key.0, 0), key)
  true
}
```

**Right answer.** It's proved in seconds. The claim says nothing of the map, and README.md said that
the map's claims then cost nothing.

**What it did.** The first `stet prove` spent 116 s on the map's claims, on four cores, and then
passed. Without the `claim` line, a whole release took 1 s. With F64 values, a release took 122 s.

README.md now warns of both. Take the warning out when they're fixed.

### What else I tried
- **Against the plain version:** 200,000 new random histories of puts, pops, removals and ranges,
  with capacities from 4 to 140, patience up to 200, up to 64 trends and up to 12 rising or falling
  sources. Every answer, count, scan and leaf size matched, and puts alone never left two sparse
  neighbors.
- **From another project:** both of README.md's examples; keys that are Text (empty, with a NUL, and
  not ASCII), Moment, Bool, u64, lists and records; values that are `none`; limits taken from the
  map itself; and a capacity and patience of 2^56.
- **Times:** a million keys under 125 mixes of capacity (4 to 16,384), fill, trends and devices, and
  100,000 short ranges in a map of 50 million. At worst, a long range took about 2.4 times as long
  as popping, with a capacity of 16.
- **Expiry:** eight devices that keep from none to 5,000 readings each, at several intervals, never
  missed more than 2% of their keys. Rolling back the newest keys and going on never missed.
- **The gap that NOTES.md names for wild values in a row** only cost some misses, and the leaves
  stayed 90% full. I found no named gap in the map's behavior that the owner needs to decide.

## 2027-01-09, a second review, at a44d64a
I found no new bug. The code hasn't changed since the two above, and I didn't try them again.

### What I tried
The plain version shares the map's rules, so I checked against other things.

- **Large maps that own memory:** 164 million puts of `(Text, Int)` keys and Text values, among
  ranges, pops, removals, edits through `get`, copies of the map that were used later, and scans
  that were turned around halfway. Every answer matched a flat list's.
- **The rules, after 600,000 random histories:** a map that was emptied, by pops or by a range,
  packed increasing keys as a new one does. A new trend never missed more often than the patience.
  No stray cut a trend off just after a move, or after two hits.
- **Other feeds:** from 2 to 64 sources, in turns, bursts or at random, filled their leaves to 90%,
  with four misses for each extra source. Sources with their own strays, clocks that step back,
  bursts from the future, pages that come backward, and devices that are drained whole or come and
  go showed nothing that NOTES.md rules out.
- **Memory:** 200 million puts with expiry peaked under 14 MB, and filling and clearing twenty times
  took no more than filling once. Thinning old keys by ranges took about twice the entries' size.
- **Times with real keys:** the benchmark packs a pair into an Int. With `(Int, Int)`,
  `(Text, Int)` and Text keys, a long range still cost less an entry than popping.
- **Other callers:** the 68 tests in tests/ pass as JavaScript. The map works as a web page's state,
  shared by four tasks, and frozen, and with Decimal, i128 and `()` keys and 64 KB values. A library
  with no claims that wraps it was released for Python and for JavaScript, each in under 2 s.
- **For whoever fixes bug 1:** `stet prove deps` passes in a new project that has added the package
  and doesn't call it. It took 62 s.

### For the owner
Neither of these gives a wrong answer.

- **README.md's advice to lower `fill_percent` comes a little late.** It says to do so if more than
  a tenth of the keys are late. With the defaults and a million keys, of which some were up to 5,000
  places late, the leaves were 93% full with 6% late, 82% with 8%, and 67% with 10%. A fill of 80
  gave 86%, 87% and 89%. So the point to change is between 7% and 8%.
- **Rule 4 in NOTES.md doesn't hold for a trend that has had only one hit,** a case that README.md
  leaves out of what's proved. With the defaults, put 10,000, 10,010 and so on up to 11,270, and
  then 1, so that 2 is expected. Put the stray 11,005, and 2 no longer is. Going on from 2 to 999
  costs 4 misses and a move, against none without the stray. The 1 could fairly be called a stray
  itself, so I don't count this as a bug. Lone strays also cut off longer trends with a capacity of
  4, and very rarely 8, as NOTES.md warns. That cost at most 4 misses each time.
