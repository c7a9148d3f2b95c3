# Notes
README.md says what a leaf, a hit, a miss, a streak and a move are.

## Rules that must always hold
1. I get back exactly what I put in and haven't removed, in order of key, whatever order the keys
   arrived in.
2. A scan gives me every entry in its range once, and nothing outside it.
3. If my keys only increase, every leaf but the last is filled to the level that I chose.
4. A single stray never moves a remembered leaf. Once two rising keys in a row have hit one leaf,
   and my next key is expected there with no older key on the way, it's still expected after any one
   stray. A miss that continues a streak isn't a single stray.
5. When the number of misses that I chose land together in a row, a remembered leaf moves to them.
   With several trends, it may do so sooner, if they continue an earlier streak.
6. The measure of disorder depends only on the order of my keys, and is zero exactly when no new
   key was less than the one before it.
7. A busy leaf is never taken from me: a leaf is forgotten only if it had no hit during the misses
   that replaced it, or if I removed a range that had all of its entries. A miss that continues no
   streak never changes which leaves are remembered.
8. The map remembers at least one leaf, never more than I chose, and none of them twice.
9. When I remove a range, exactly the entries in it go, and the count that I'm given is how many.
10. A remembered leaf that keeps an entry when I remove a range stays remembered, so every key that
    it expected still is.
11. A claim on a function of mine that never calls the map doesn't wait for the map's proofs.
12. A claim of mine that repeats what the map promises of a put or a removal is proved in my own
    project, for the types that README.md lists.

## Other rules
### Hits and misses
- Only the put of a new key is a hit or a miss, adds to a streak or breaks one, makes a move, or
  counts toward disorder. A key that's removed and put again is new.
- Misses land together when each lands in the same leaf as the one before it, or in a leaf next to
  that one. So a streak may drift across several leaves, and a move is to where its last miss
  landed.

### Streaks, with more than one trend
- A miss continues a streak if it lands together with that streak's last miss, and comes at most 16
  times `trends` new keys later. If it could continue several, it continues the one with the latest
  miss. Otherwise it starts a streak.
- Whenever a miss leaves its streak with at least `patience` misses, its leaf is remembered if
  there's a free place. If there isn't, it replaces the leaf that has gone longest without a hit,
  provided that has had none since the first of the streak's latest `patience` misses. Either is one
  move, and ends that streak alone. Otherwise the streak goes on. For this rule only, a leaf counts
  as hit at the moment that it becomes remembered.
- The memory that follows trends doesn't grow with the number of keys, whatever the patience.

### Splits
- A leaf fills to its capacity before it splits, so the last may hold more than the level.
- A remembered leaf splits behind its own trend, and just the part where that continues stays
  remembered. Sources that share a leaf are one trend until a split parts them.
- Such a split stops before the newest key, and goes no further than the key before that, unless it
  couldn't make room otherwise. A later split tops the packed leaf up. If that leaf is remembered
  too, it stays so and covers more keys, and it doesn't count as hit.
- A leaf that isn't remembered splits in half. So does a remembered one when it's mostly keys ahead
  of the trend, which is why decreasing keys leave their leaves half full. That one keeps one more
  entry if it would otherwise end at the very next key, which may be a stray.
- If the leaf after a remembered one is less than half full, a split takes at most half of the
  remembered one. So puts never leave two neighbors that are both below the level and below half,
  give or take an entry.
- A trend that's passing among older keys misses when it goes past the end of its leaf, and a stray
  may bring that on sooner.
- If two rising streams take strict turns in one leaf, a split follows the one that last had two
  keys in a row there, or else the lower. Lone stragglers that happen to rise can look like such a
  stream.
- If two wild values in a row land in a remembered leaf and the second splits it, they're taken for
  the trend jumping ahead, whatever the patience. The trend may then miss the set number of times.

### Removals and scans
- A leaf that has lost entries merges with the next leaf, or else with the one before, if it's empty
  or the two fit in half a leaf. If either was remembered, the result is. If both were, it counts
  once, and has the trend and the last hit of the one that was hit later.
- A range first throws away the leaves that it empties, and forgets them. Their keys go to the next
  leaf that's left, or to the one before if there's none, which keeps any trend and last hit of its
  own. Then each end that lost only some entries has its turn to merge, the lower first, even if the
  two have just become one.
- If a range empties every remembered leaf, the leaf that takes over their keys is remembered
  instead, with the last hit of the one that had the greatest keys.
- Limits that cross, or have no entry between them, give an empty scan or remove nothing. Narrowing
  a scan never widens it.
