# Notes

## Open questions
There are none.

## Rules that must always hold
These hold with any number of trends.

1. I get back exactly what I put in and haven't removed, in order of key, whatever order the keys
   arrived in.
2. A scan gives me every entry in its range once, and nothing outside it.
3. If my keys only increase, every leaf but the last is filled to the level that I chose.
4. A single stray never moves a remembered leaf. Once two rising keys in a row have hit one leaf,
   and my next key is expected there with no older key on the way, it's still expected after any one
   stray. A miss that continues a run isn't a single stray.
5. When the number of misses that I chose land together in a row, a remembered leaf moves to them.
   With several trends, it may do so sooner, if they continue an earlier run.
6. The measure of disorder depends only on the order of my keys, and is zero exactly when no new
   key was less than the one before it.
7. A busy leaf is never taken from me: a leaf is forgotten only if it had no hit during the misses
   that replaced it, or if I removed a range that had all of its entries. A miss that continues no
   run never changes which leaves are remembered.
8. The map never remembers more leaves than I chose, or none.
9. When I remove a range, exactly the entries in it go, and the count that I'm given is how many.
10. A remembered leaf that keeps an entry when I remove a range stays remembered, so every key that
    it expected still is.
11. A claim of mine that has nothing to do with the map doesn't wait for the map's proofs.
12. A claim of mine that repeats what the map promises of a put or a removal is proved in my own
    project, for the types that README.md lists.

## Other rules
- Misses land "together" when each lands in the same leaf as the one before it, or in a leaf next to
  that one. So a run may drift across several leaves, and the map moves to where its last miss
  landed.
- If a stray splits a remembered leaf, the part where the trend continues stays remembered.
- A trend is safe from a stray only as far as the next older key. One that's passing among older
  keys may reach the end of its leaf, and miss, sooner than it would have.
- If two rising streams take strict turns in one leaf, a split follows the one that last had two
  keys in a row there, or else the lower. A few lone stragglers that happen to rise can look like
  such a stream, and cost the trend its leaf. The smaller the capacity, the likelier that is.
- If two wild values in a row land in a remembered leaf and the second splits it, they're taken for
  the trend jumping ahead, whatever the patience. The trend may then miss the set number of times.
- Only a new key is an arrival. Replacing a value isn't a hit or a miss, doesn't break a run of
  misses, and doesn't count toward disorder. A key that's removed and put again is new.
- Lookups and scans never move a remembered leaf. A removal that merges it with a neighbor leaves
  the merged leaf remembered.
- The last leaf fills to its capacity before it splits, so it may hold more than the level.
- A full leaf that isn't remembered splits in half. So does a remembered one when it's
  mostly keys ahead of the trend, which is why decreasing keys leave their leaves half full.
  It keeps one more entry if it would otherwise end at the very next key, which may be a stray.
- When a split packs entries behind the trend, it stops before the newest key, and goes no further
  than the key before that, unless it couldn't make room otherwise. A later split tops the leaf up.
- If the leaf after a remembered one is less than half full, a split takes at most half of the
  remembered one. So puts never leave two neighbors that are both below the level and below half,
  give or take an entry.
- When the trend runs past the end of its leaf into the next, those keys are misses like any others.
  With one trend, another isn't followed, however long it is, while hits keep breaking its runs.
- After a removal, a leaf merges with a neighbor if it's empty, or if the two fit in half a leaf.
- A leaf that loses all its entries to a range is thrown away, and is forgotten if it was
  remembered, which isn't a move. Once those are gone, a leaf that lost only some merges as it would
  after any removal. If the leaves at both ends lost some, the lower merges first. The upper then
  has its turn, even if the two have just become one.
- The keys of a leaf that's thrown away go to the next that's left, or to the one before if there's
  none. If that's remembered, it expects those keys too, and keeps its own trend and last hit.
- If a range empties every remembered leaf, the leaf that takes over their keys is remembered
  instead. That isn't a move, and it has the last hit of the one with the greatest keys.
- Removing a range counts as no hit or miss, breaks no run of misses, and leaves the disorder alone.
  If the range holds no entry, or its limits are equal or cross, nothing changes.
- Narrowing a scan never widens it. Limits that cross give an empty scan.

### With more than one trend
- A key that belongs in any remembered leaf is expected. Those leaves are all different, and a new
  map remembers its only leaf.
- Hits, and misses elsewhere, don't break a run. A miss continues a run if it lands together with
  that run's last miss, and comes at most 16 times `trends` new keys later. If it could continue
  several, it continues the one with the latest miss. Otherwise it starts a run.
- Whenever a miss leaves its run with at least `patience` misses, its leaf is remembered if there's
  a free place. If there isn't, it replaces the leaf that has gone longest without a hit, provided
  that has had none since the first of the run's latest `patience` misses. Either is one move, and
  ends that run alone. Otherwise nothing changes, and the run goes on.
- For that rule only, a leaf counts as hit at the moment that it becomes remembered.
- Each remembered leaf splits behind its own trend, and just one part stays remembered. Sources that
  share a leaf are one trend until a split parts them.
- A split may top up the leaf before it even if that's remembered too. That leaf stays remembered
  and covers more keys, and it doesn't count as hit.
- If two remembered leaves merge, the result counts once, with the later of their last hits. The
  trend of the one that was hit later says where it splits.
- The memory that follows trends doesn't grow with the number of keys, whatever the patience.
