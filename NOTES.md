# Notes

## Open questions
SPEC.md is a brief, so these are decisions that the owner may want to change.

- **When do misses land "together"?** When each lands in the same leaf as the one before it, or in
  a leaf next to that one. Otherwise a new trend that straddled two leaves would go unnoticed.
  So a run may drift across several leaves, and the map moves to wherever its last miss landed.
- **What if a stray lands in the remembered leaf, and that leaf is full?** It has to split. We take
  "never moves" to mean that the part where the trend continues is the one that stays remembered.
- **How far ahead is a trend safe from a stray?** Only as far as the next older key. A split that a
  stray causes has to end the remembered leaf somewhere, so a trend that's passing among older keys
  may reach that end, and miss, sooner than it would have.
- **What if two rising streams take strict turns in one leaf?** The map only compares keys, so it
  can't tell which is the stray. If it has to choose, it follows the one that last had two keys in a
  row there, or else the lower, since wild values tend to be ahead of the trend. With a capacity of
  about 8 or less, a few rising stragglers can look like such a stream, and cost the trend its leaf.
- **Should the trend survive two wild values in a row?** If both land in the remembered leaf and the
  second splits it, we take them for the trend jumping ahead, whatever the patience. If they weren't,
  the trend may miss the set number of times before the map moves back.
- **Which measure of disorder?** The share of new keys that were smaller than the new key just
  before them. It takes constant memory, and one wild value doesn't make all later keys look late.

## Rules that must always hold
1. I get back exactly what I put in and haven't removed, in order of key, whatever order the keys
   arrived in.
2. A scan gives me every entry in its range once, and nothing outside it.
3. If my keys only increase, every leaf but the last is filled to the level that I chose.
4. A single stray never moves the remembered leaf, so my next key in order still needs no search.
5. When the number of misses that I chose land together in a row, the remembered leaf moves to them.
6. The measure of disorder depends only on the order of my keys, and is zero exactly when no new
   key was less than the one before it.

## Other rules
- Only a new key is an arrival. Replacing a value isn't a hit or a miss, doesn't break a run of
  misses, and doesn't count toward disorder. A key that's removed and put again is new.
- Lookups and scans never move the remembered leaf. A removal only does by merging it with a
  neighbor, and then the merged leaf is remembered.
- The last leaf fills to its capacity before it splits, so it may hold more than the level.
- A full leaf that isn't the remembered one splits in half. So does the remembered one when it's
  mostly keys ahead of the trend, which is why decreasing keys leave their leaves half full.
  It keeps one more entry if it would otherwise end at the very next key, which may be a stray.
- When a split packs entries behind the trend, it stops before the newest key, and goes no further
  than the key before that, unless it couldn't make room otherwise. A later split tops the leaf up.
- If the leaf after the remembered one is less than half full, a split takes at most half of the
  remembered one. So puts never leave two neighbors that are both below the level and below half,
  give or take an entry.
- When the trend runs past the end of its leaf into the next, those keys are misses like any others.
  A trend isn't followed, however long it is, while hits keep breaking its runs of misses.
- After a removal, a leaf merges with a neighbor if it's empty, or if the two fit in half a leaf.
- Narrowing a scan never widens it. Limits that cross give an empty scan.
