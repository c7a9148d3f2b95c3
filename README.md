# nearsorted
This is an ordered map for keys that arrive almost in order, such as timestamps and serial numbers.
Use it for an event log or for sensor readings, where a few keys come late and some are wild. It
adds such keys quickly, stores them tightly, and tells you how disordered they were.

## Using it
In your project, run `stet add PATH/TO/THIS/FOLDER local/nearsorted`. This program stores five
events, reads a range of them, and expires the oldest:

```stet
import local/nearsorted { NearSortedMap }

fn main() {
  var events = NearSortedMap<Int, Text>.new()
  for time in [10, 20, 30, 15, 40] { events.put(time, "event at {time}") }

  Console.print(events.get(15) else "nothing")  // event at 15
  for entry in events.iter().at_least(15).less_than(40) {
    Console.print("{entry.key}")  // 15, then 20, then 30
  }

  Console.print("{events.remove_range(less_than: 20)}")  // 2
  Console.print("{events.disorder().ratio()}")  // 0.25
}
```

A key can be any type that has `<` and can be a Map's key, such as Int, Moment, Text or a tuple. To
keep events that share a timestamp, use `(time, id)`.

The map keeps its entries in short sorted lists called *leaves*, and remembers the leaf where keys
are landing, which at first is its only one. A new key that belongs in a remembered leaf is a *hit*,
and needs no search from the top. Any other new key is a *miss*. Misses that land together make a
*streak*, and a long enough streak is taken for a new *trend*. The map then *moves*, which means
that it remembers the streak's leaf. demo/main.stet shows all of this happening.

| Call | What it does |
|-|-|
| `put(key, value)` | Sets a value, and returns the one that it replaces. |
| `get(key)`, `has(key)` | Finds a value. You can change it in place, which is quicker than a `put` for an old key. |
| `remove(key)`, `pop_first()` | Takes out a key's value, or the entry with the least key. |
| `remove_range(at_least, less_than)` | Removes every entry from one key up to another, which isn't included, and returns how many. Either limit may be left out, and neither has to be in the map. |
| `size`, `is_empty()`, `first()`, `last()` | Give the count of entries, and those at the ends. |
| `iter()` | Scans in order. Narrow it with `at_least`, `greater_than`, `less_than` and `at_most`, and start from the greatest key with `descending()`. |
| `disorder()` | Counts the new keys, and those that were less than the one just before. Its `ratio()` is 0 for sorted input, about 0.5 for shuffled and 1 for reversed. |
| `predictions()`, `expects(key)` | Count the hits, misses and moves so far, and say whether a key belongs in a remembered leaf. |
| `remembered_count()` | Gives the number of leaves that are remembered now. |
| `leaf_sizes()`, `occupancy()` | Show how full the leaves are. |

## Options
Import `Options` to pass some, as in `NearSortedMap<Int, Text>.new(Options { trends: 8 })`.

| Option | Default | Meaning |
|-|-|-|
| `capacity` | 128 | The most entries in a leaf. It's at least 4. |
| `fill_percent` | 90 | How full a trend packs its leaves, from 1 to 100. Rounded up to whole entries, that's the `level()`. |
| `patience` | 4 | How many misses a streak needs for a move. It's at least 2. With one trend, they must be in a row, and with several, other keys may come between them. |
| `trends` | 1 | The most leaves to remember at once, from 1 to 64. |

**Set `fill_percent` to 92 minus the percentage of your keys that are late.** Late keys go in the
room above the fill, and split packed leaves if it's too small. With 10% late, a fill of 82 left the
leaves 91% full, and the default left them 68% full. Don't count keys that are late by fewer places
than the capacity, since most of those arrive before their leaf is packed.

**Set `trends` to the number of sources that are busy at the same time,** if your keys rise in
several places, as `(device, serial number)` does. If you don't know the number, try a high one on
real keys, and lower it for as long as `predictions()` shows about as many hits.
`remembered_count()` can overstate it, since an idle leaf keeps its place until another needs that.
A source with less than one new key in every 16 times `trends` isn't followed. Too high a number
makes misses slower, up to five times at 64. To expire each source's old keys, call `remove_range`
for each, since `pop_first` only reaches the first.

**A single stray key never causes a move, but it can split a leaf.** Once two rising keys in a row
have hit one leaf, and your next key is expected there with no older key on the way, it's still
expected after any one stray. That doesn't cover a trend that has had only one hit, or whose keys
take turns with strays. Such a trend may miss until the map follows it again, though no entry is
lost. In random trials that happened to 40% of trends with a capacity of 4, to 0.1% with 8, and to
none with 12 or 16, but it isn't ruled out for any capacity.

## What's proved and what's only tested
These are proved for Int keys and values, with any options, after any calls that return.
- **Contents.** A put, a removal or a pop changes just the entries that it should, returns what it
  should, and keeps `size` right. `get`, `has`, `first` and `last` find exactly what's there.
- **Scans.** A scan gives every entry in its range once, in order, and nothing else, even if it's
  narrowed or reversed when it's partly read.
- **Leaves.** No leaf is over capacity, or is empty unless the map is. If a new map is only given
  increasing keys, none misses, and every leaf but the last is exactly at the level.
- **Remembered leaves.** There are from 1 to `trends` of them. A new key is a hit exactly if it was
  expected, and a hit is never a move. A miss just after a hit never makes the map forget the leaf
  that was hit, and the promise above about the key after a stray holds.
- **Moves.** With one trend, the map moves exactly when `patience` misses in a row have landed
  together. With several, it only moves for a streak that it has recorded as that long, and only
  replaces the leaf that has gone longest without a hit, if that had none during those misses.
- **Other calls.** Replacing, editing and removing count as no hit, miss or move, and break no
  streak. A remembered leaf that keeps an entry stays remembered.
- **Disorder.** `disorder()` counts exactly the new keys, and those that were less than the new key
  before them.

The rest is only tested, much of it against a slow, plain version of the map in tests/plain.tests.
- With several trends, it's only tested that streaks are recorded correctly, and that an idle leaf
  does give way. So it isn't fully proved there that a stray is never followed, or that a new trend
  always is.
- Where leaves split when keys don't only increase, when they merge, and which leaf takes over from
  one that a range has emptied are only tested. So is the advice on the fill.
- Other types of key and value, maps with millions of entries, `ratio()`, `occupancy()`, and that an
  edit through `get` stores the new value are only tested.
- It's only tested that no call panics or runs forever. Options, indexes and sums that aren't proved
  to fit are checked as the program runs.

## Relying on it in your own proofs
A claim of yours can repeat what the map promises, in the terms of terms.stet, with no extra steps.
A new map is valid, and every call keeps it so.

```stet
fn store(edit readings: NearSortedMap<Int, Int>, key: Int, value: Int) {
  claim if (old readings).is_valid() { readings.value_of(key) is not none }

  readings.put(key, value)
}
```

`stet prove` proves the map's claims again for your types. That's known to work for `put`, `remove`,
`remove_range` and `pop_first` with the types below. Others may work too, and if the prover gives up
inside the package, try `stet prove --thorough`.

| Key | Value |
|-|-|
| `Int` | `Int` or `Text` |
| `Text` or `Moment` | `Int` |
| `(Int, Int)` | `Int` or `F64` |

**A claim on a function that never calls the map doesn't wait for the map's proofs.** You do wait if
a function has something to prove and also puts or removes, itself or through a helper. That's so
even if its claim isn't about the map, so give such a claim a function of its own. The wait is up to
about half a minute on four cores, for each pair of types, and the results are cached. You wait
again for a call of the map that you hadn't used, for a new version of this package or of Stet, and
on a machine with an empty cache.

## Changing this package
NOTES.md has the exact rules. The public calls are in nearsorted.stet, and map/ has a file for each
job behind them. tree.stet holds the leaves, proofs/ has the lemmas, and proved.stet has the laws
about several calls. To read a file without its proofs, run `stet doc FILE --code`. To time a
change, build and run main.stet, load.stet and expiry.stet in bench/.
- **Give no type a claim about its every value, and no function a `proved require`.** A user with
  any claim at all would have to prove each one that their calls reach, and the whole map with it.
  Use a `where`, or `claim every method`. test/unrelated_claim.sh checks this.
- **Run slow/user_types.sh after any change to the map or its proofs.** It takes about five minutes,
  and proves a user's program for each pair of types above, where the gate only tries Int and Int.
  Users don't get proofs/found, so a proof that only just passes here may fail for them.
- **Prune with care.** `stet prove --prune` goes by Int keys alone, so it deletes steps that other
  keys need, unless they have a comment. Run that script afterward, and put back what it needs, with
  a comment.
