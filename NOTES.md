# Notes

## Open questions
SPEC.md is a brief, so these are decisions that the owner may want to change.

- **When do misses land "together"?** When each lands in the same leaf as the one before it, or in
  a leaf next to that one. Otherwise a new trend that straddled two leaves would go unnoticed.
- **What if a stray lands in the remembered leaf, and that leaf is full?** It has to split. We take
  "never moves" to mean that the part where the trend continues is the one that stays remembered.
- **Which measure of disorder?** The share of new keys that were smaller than the new key just
  before them. It takes constant memory, and one wild value doesn't make all later keys look late.

## Rules that must always hold
1. I get back exactly what I put in and haven't removed, in order of key, whatever order the keys
   arrived in.
2. A scan gives me every entry in its range once, and nothing outside it.
3. If my keys only increase, every leaf but the last is filled to the level that I chose.
4. A single stray never moves the remembered leaf, so my next key in order still needs no search.
5. When the number of misses that I chose land together in a row, the remembered leaf moves to them.
6. The measure of disorder depends only on the order of my keys, and is zero exactly when no new
   key was less than the one before it.
