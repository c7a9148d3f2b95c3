# nearsorted
An ordered map for keys that arrive almost in order, such as timestamps and serial numbers.

It's a B+ tree that remembers the leaf where keys are landing. A key that belongs there is a *hit*,
and takes no search from the top. One that doesn't is a *miss*. A single miss is taken for a stray,
and several in a row that land together for a new trend, which the map then follows. When the
remembered leaf is full, it splits behind the trend, so leaves end up packed and not half empty.
If your keys rise in several places at once, it can remember a leaf for each.

## Using it
In your project, run `stet add PATH/TO/THIS/FOLDER local/nearsorted`, and then:

```stet
import local/nearsorted { NearSortedMap }

fn main() {
  var events = NearSortedMap<Int, Text>.new()
  for time in [10, 20, 30, 15, 40] { events.put(time, "event at {time}") }

  Console.print(events.get(15) else "nothing")  // event at 15
  for entry in events.iter().at_least(15).less_than(40) {
    Console.print("{entry.key}")  // 15, then 20, then 30
  }

  Console.print("{events.disorder().ratio()}")  // 0.25
}
```

demo/main.stet shows the leaves as stragglers, a wild value and a new trend arrive. Build it with
`stet build demo/main.stet -o tmp/demo`.

A key can be any type that has `<` and can be a Map's key, such as Int, Moment, Text or a tuple. To
keep events that share a timestamp, use `(time, id)`.

| Call | What it does |
|-|-|
| `put(key, value)` | Sets a value, and returns the one that it replaces. |
| `get(key)`, `has(key)` | Finds a value, which you can change in place. |
| `remove(key)`, `pop_first()` | Takes out a key's value, or the entry with the least key. |
| `remove_range(at_least, less_than)` | Removes every entry from one key up to another, which isn't included, and returns how many. Either limit may be left out, as in `remove_range(less_than: 40)`. With neither, it empties the map. |
| `size`, `is_empty()`, `first()`, `last()` | Give the count of entries, and those at the ends. |
| `iter()` | Scans in order. Narrow it with `at_least`, `greater_than`, `less_than` and `at_most`, and start from the greatest key with `descending()`. |
| `disorder()` | Counts the new keys, and those that were less than the one just before. Its `ratio()` is 0 for sorted input, about 0.5 for shuffled and 1 for reversed. |
| `predictions()`, `expects(key)` | Count the hits, misses and moves so far, and say whether a key belongs in a remembered leaf. |
| `remembered_count()` | Gives the number of leaves that are remembered now. |
| `leaf_sizes()`, `occupancy()` | Show how full the leaves are. |

`new` can take options, as in `NearSortedMap<Int, Text>.new(Options { fill_percent: 100 })`.

| Option | Default | Meaning |
|-|-|-|
| `capacity` | 128 | The most entries in a leaf. At least 4. |
| `fill_percent` | 90 | How full the trend packs a leaf, from 1 to 100, rounded up to whole entries. The rest is room for stragglers, so choose 100 only if you expect none. See Choosing the fill. |
| `patience` | 4 | How many misses must land together to move a remembered leaf. With one trend, they must be in a row. At least 2. |
| `trends` | 1 | The most leaves to remember at once, from 1 to 64. |

## Choosing the fill
**Set `fill_percent` to 92 minus the percentage of your keys that are late.** So 10% late calls for
a fill of 82. Late keys go in the room above the fill, and split packed leaves if it's too small.

This is how full the leaves ended up after 300,000 keys, of which some were from 1 to 5,000 places
late. The other options were at their defaults.

| Keys that are late | 2% | 5% | 8% | 10% | 15% | 20% | 30% |
|-|-:|-:|-:|-:|-:|-:|-:|
| The rule's fill | 90 | 87 | 84 | 82 | 77 | 72 | 62 |
| Leaves filled, by the rule | 93% | 92% | 92% | 91% | 90% | 90% | 87% |
| Leaves filled, by default | 93% | 95% | 81% | 68% | 55% | 57% | 64% |

Don't count keys that are late by fewer places than the capacity. Most of those arrive before their
leaf is packed, so they need no room.

## Strays
A single stray never moves a remembered leaf, but it can split one. **Once two rising keys in a row
have hit one leaf, and your next key is expected there with no older key on the way, it's still
expected after any one stray.** That holds for every capacity.

It doesn't cover a trend that has had only one hit, or whose keys take turns with strays, since the
map can't tell which of them is the trend. A split may then leave the trend outside the remembered
leaf, and its keys miss until the map follows them again. No entry is lost.

Small leaves make that likelier. In 100,000 random trends of 300 keys, among lone strays that were
wild or up to five places late, this many were cut off at least once:

| Capacity | 4 | 5 | 6 | 8 | 11 | 12 or 16 |
|-|-:|-:|-:|-:|-:|-:|
| Trends cut off | 40% | 22% | 2% | 0.1% | 0.005% | none |

That was with fills from 50 to 100. It isn't ruled out for any capacity.

## Several sources
With keys such as `(device, serial number)`, or one feed lagging behind another, keys rise in
several places at once. `Options { trends: 8 }` follows up to eight of them, and packs each one's
leaves.

Above 1, a run of misses isn't broken by other keys, as long as each of its misses comes within 16
times `trends` new keys of the one before. Once it's as long as the patience, its leaf takes a free
place, or that of a leaf which had no hit during those misses. So if there are more busy sources
than trends, those being followed keep their leaves. NOTES.md has the exact rules.

**Choose the number of sources that are busy at the same time.** If you don't know it, try a high
number on real keys, and lower it for as long as `predictions()` shows about as many hits.
`remembered_count()` can overstate it, since an idle leaf keeps its place until another needs that.
A source with less than one new key in every 16 times `trends` isn't followed, so a rare one needs a
higher number.

**Too high a number makes misses slower,** since each looks through the recent runs of misses, of
which there can be 16 for each trend. Hits cost about the same. The memory that it takes depends on
the number, and not on how many keys there are.

These are from bench/main.stet, with five million Int keys. Times are in nanoseconds.

| Keys | `trends` | Hits | Leaves filled | Put |
|-|-:|-:|-:|-:|
| eight sources | 1 | 12.5% | 53% | 85 |
| | 4 | 50% | 64% | 66 |
| | 8 | 100% | 91% | 30 |
| | 64 | 100% | 91% | 30 |
| two sources, one lagging | 1 | 0.1% | 100% | 77 |
| | 2 | 97% | 91% | 30 |
| | 64 | 97% | 91% | 31 |
| sorted | 1 | 100% | 91% | 8 |
| | 64 | 100% | 91% | 8 |
| 5% late | 1 | 95% | 94% | 13 |
| | 8 | 95% | 94% | 16 |
| | 64 | 97% | 94% | 25 |
| shuffled | 1 | 0% | 70% | 360 |
| | 8 | 0.2% | 69% | 630 |
| | 64 | 1% | 69% | 1,800 |

They're from a slower run than those below, so only compare them with each other. The lagging feed
lands among the other's keys, so it still misses a few times at each leaf that it enters.

## Expiring old entries
`pop_first` only reaches the first source. To expire each device's readings, remove a range for each:

```stet
import local/nearsorted { NearSortedMap, Options }

fn main() {
  var readings = NearSortedMap<(Int, Int), F64>.new(Options { trends: 8 })
  for serial in 0..1000 {
    for device in 0..8 { readings.put((device, serial), 20.5) }
  }

  for device in 0..8 {
    expired = readings.remove_range(at_least: (device, 0), less_than: (device, 900))
    Console.print("device {device}: {expired}")  // 900 for each
  }
}
```

Neither limit has to be in the map. A remembered leaf that keeps an entry stays remembered, so its
device's next readings still hit. One that loses them all is forgotten, which frees its place. If
that would leave none, the leaf that takes over its keys is remembered.

These are from bench/expiry.stet (`stet build bench/expiry.stet -o tmp/expiry`), where eight devices
take turns to expire four million of their five million readings. It packs each key into an Int.

| Way | Entries at a time | Nanoseconds an entry |
|-|-:|-:|
| `remove_range` | 10,000 | 3 |
| | 100 | 5 |
| | 10 | 24 |
| | 1 | 200 |
| a scan, and then `remove` for each key | 10,000 | 78 |
| `pop_first`, from the first device on | 10,000 | 7 |

A call searches from the top for each leaf that it touches, and visits only those and the leaves
around them. With a capacity of 16 or less, a long range can take up to twice as long as popping.

## Speed
bench/load.stet (`stet build bench/load.stet -o tmp/load`) keeps an event log of up to 10 million
Int keys and values, with the default options. Each feed has 20 million puts, 10 million pops, 2
million lookups and 20,000 scans. It peaks at 163 MB, of which the entries themselves are 156 MB.
These times are from a machine where they vary by a third between runs.

| Feed | Time |
|-|-:|
| increasing | 0.4 s |
| 5% late, 0.1% wild | 0.5 s |
| all up to 20 late, with held-back runs | 0.8 s |

This is from bench/main.stet (`stet build bench/main.stet -o tmp/bench`), with five million Int
keys and one trend. Times are in nanoseconds, for this map and then the standard `SortedMap`.

| Keys | Hits | Leaves filled | Put | Get, at random |
|-|-:|-:|-:|-:|
| sorted | 100% | 91% | 4 / 5 | 250 / 700 |
| 5% late | 95% | 94% | 9 / 25 | 250 / 750 |
| 5% early | 95% | 90% | 16 / 78 | 260 / 790 |
| 1% wild | 99% | 90% | 6 / 67 | 260 / 780 |
| sorted batches of 10,000 | 100% | 90% | 8 / 88 | 280 / 790 |
| 25% late or early | 75% | 58% | 39 / 94 | 240 / 730 |
| reversed | 100% | 50% | 52 / 29 | 250 / 710 |
| shuffled | 0% | 70% | 320 / 750 | 270 / 780 |

Searches are tuned for keys that are quick to compare, and make more comparisons than a binary
search would. Leaves that the trend has left far behind are stored together, with no spare room. The
first `put` or removal among them separates about 64 of those leaves again, so to change an old
value, edit it through `get`.

## What's proved
These hold for a whole map with Int keys and values, with any options, after any calls. They're
about calls that return: that none panics or runs forever is only tested.
- **Contents.** `put`, `remove` and `pop_first` change just the one key, return what it had, and
  keep `size` right. `get` and `has` find exactly what's there. `first` and `pop_first` give the
  least key, and `last` the greatest. An edit through `get` changes no other key and no count, and
  leaves the same leaves remembered.
- **Ranges.** `remove_range` removes exactly the entries in its range, and returns how many there
  were. If there were none, it changes nothing. It counts as no hit, miss or move, keeps the runs of
  misses, and leaves the disorder alone. If a remembered leaf keeps an entry, every key that it
  expected still is.
- **Scans.** A scan gives every entry in its range once, in order, and nothing else. That still
  holds if it's narrowed or made descending when it's partly read.
- **Leaves.** Every key belongs in exactly one leaf, and each leaf's keys are in order between its
  floor and ceiling. No leaf is over capacity, or is empty unless the map is. `leaf_sizes` lists
  them.
- **Packing.** If a new map is only given increasing keys, none of them misses, and every leaf but
  the last is exactly at the level. For keys in any order, a remembered leaf that splits stays at
  least half full if the leaf after it is less than half full.
- **Remembered leaves.** There are from 1 to `trends` of them, all different. A key is expected
  exactly if it belongs in one, and then it's a hit if it's new. A hit may split its leaf, and then
  one of the parts is remembered. It's never a move, and every other remembered leaf stays so.
- **Strays.** A miss just after a hit never makes the map forget the leaf that was hit. With one
  trend, that leaf stays exactly as it was.
- **The key after a stray.** Say that two rising keys in a row hit one leaf, and the trend's next
  key is expected there, with no older key to pass on the way. Then it's still expected after any
  one stray, even one that splits the leaf. One hit is enough in place of two, if its key is still
  in the leaf and, with several trends, wasn't the least there.
- **New trends, following one.** The map moves to another leaf on exactly the set number of misses
  in a row that land together, and on no other put. That leaf has the last of them, or starts just
  after it. Increasing keys with no older key between them always land together. A split isn't a
  move, though one after two strays in a row can leave the trend outside the remembered leaf (see
  NOTES.md).
- **New trends, following several.** A miss continues the latest run on record that's near enough
  and recent enough. It changes which leaves are remembered only if that run then has at least the
  set number of misses. Its leaf then takes a free place. If there's none, it can only replace the
  leaf that has gone longest without a hit, and only if that had none during the run's latest
  misses. Two things are only tested: that the record neither loses nor invents a run, and that an
  idle leaf does give way. So with several trends, it isn't fully proved that a lone stray is never
  followed, or that a new trend always is.
- **Replacing, removing one key and popping.** These count as no hit, miss or move, and don't break
  a run of misses. They leave the same leaves remembered, except that a removal may merge one with a
  neighbor, and then the merged leaf is remembered. If both were, it counts once, and its last hit
  is no earlier than either's.
- **Disorder.** `disorder()` counts exactly the new keys, and those that were less than the new key
  before them, whatever the options.

The proofs cover the tuned code: runs of keys at a gap, the reversed first leaf, sealed twigs and
the index. The claims are on the methods in nearsorted.stet and scan.stet, and those about several
calls are in proved.stet. The lemmas are mostly in proofs/, and `stet doc tree.stet --code` prints a
file without its proofs.

## Relying on it in your own proofs
A claim of yours can repeat what the map promises, with no extra steps:

```stet
import local/nearsorted { NearSortedMap, Options }

fn store(edit readings: NearSortedMap<Int, Int>, key: Int, value: Int) {
  claim if (old readings).is_valid() { readings.value_of(key) is not none }

  readings.put(key, value)
}

fn main() {
  var readings = NearSortedMap<Int, Int>.new(Options { trends: 8 })
  store(edit readings, 1, 2)
  Console.print("{readings.size}")
}
```

A new map is valid, and every call keeps it so. `stet prove` proves the map's claims again for your
types. That's known to work for `put`, `remove`, `remove_range` and `pop_first` with these:

| Key | Value |
|-|-|
| `Int` | `Int` or `Text` |
| `Text` | `Int` |
| `Moment` | `Int` |
| `(Int, Int)` | `Int` or `F64` |

Other types may work too. If the prover gives up inside the package, try `stet prove --thorough`.

**When you wait.** A claim on a function that never calls the map doesn't wait for the map's proofs.
On four cores, such a program takes about 3 seconds the first time, as one with no claim does.

You do wait if a function has something to prove, such as a claim or a call's `proved require`, and
also puts or removes, itself or through a helper. That's so even if the claim isn't about the map,
so give such a claim a function of its own. It takes 12 to 25 seconds for each pair of types. The
results are cached, so editing your own code doesn't repeat it. You pay again for new types, for a
call of the map that you hadn't used, for a new version of this package or of Stet, and on a machine
with an empty cache.

**If you change this package,** run slow/user_types.sh from its top. It proves and releases a user's
program for each pair above, which takes about five minutes. The gate only tries `Int` and `Int`.

## What's only tested
- **Other types.** Text, tuples and records as keys, with values that can't be copied, are compared
  with a plain Map over thousands of calls (tests/types.tests).
- **Where leaves split, unless keys only increase, and when sparse ones merge.** Every answer, down
  to the leaves' sizes and the counts of hits, matches that of a plain version of the map
  (tests/plain.tests), on the benchmarks' streams and on generated bursts of calls. Rising and
  falling batches of keys never leave two sparse leaves side by side (tests/packing.tests).
- **Which of several trends are followed.** That a run is kept for as long as it may continue, that
  a move ends that run alone, and that a leaf which is idle enough does lose its place are compared
  with the plain version, on generated sources that pause, jump and overtake one another. The hits
  and the fill for eight sources and for a lagging one are in tests/trends.tests, and the bound on
  the runs' memory is in streaks.tests.
- **What a range does to the leaves.** That an emptied leaf is forgotten, which leaf takes over its
  keys, and which of those at the ends merge are in tests/ranges.tests, and are compared with the
  plain version on generated ranges.
- **Longer trends among strays.** After a steady trend's first stray, at any point in a leaf's
  filling, its next three keys hit. So does a whole trend whose oldest keys are being popped. Random
  trends among many lone strays hit too in the tests, with capacities from 8 to 40, but that isn't
  promised (see Strays).
- **What only affects speed:** that the index stays balanced, that twigs split, join and are sealed,
  and that runs and the reversed leaf are used.
- **`ratio()` and `occupancy()`,** and that an edit through `get` stores the new value.
- **The rule for choosing the fill** (tests/packing.tests).
- **Use from another project.** A true claim about a put is proved there and a false one isn't
  (test/user_claim.sh), and an unrelated one doesn't wait (test/unrelated_claim.sh).
- **Real sizes.** A million keys of each of the benchmark's streams go in and come out again, with
  1, 8 and 64 trends (test/streams.stet), and by short and long ranges (test/ranges.stet). The full
  event log gives the answers that it did before the map was tuned (test/event_log.stet).

The options' ranges, the helpers' `require` lines, and the indexes and sums that aren't proved to
fit are checked at run time.
