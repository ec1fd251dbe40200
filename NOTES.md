# Notes

## Open questions
- **Does everyone walk the same distances?** The spec gives one distance between two desks, so
  someone who can't use stairs is scored like anyone else. Their needs only decide which desks they
  may have.
- **Do moves that access needs force count toward the limit?** They do here, since the spec says that
  the limit is never exceeded. If the needs can't be met within it, no plan is printed.
- **Can someone arrive with no desk?** Not here. The spec speaks of improving a plan, so everyone
  starts with a desk of their own.
- **Does every swap have to be scored again at every step?** Not here. The SIMD product scores them
  all at the start. After that a swap is scored again only if its saving may have changed and a bound
  says that it could be the best, so the search takes the same swaps as if they all were.

## Rules that must always hold
1. Everyone gets exactly one desk, and nobody shares one.
2. Everyone's desk meets all of their stated access needs.
3. Fixed people stay put.
4. No more people move than the limit allows.
5. Each predicted saving equals a plain recalculation exactly.
6. The moves can be carried out in the printed order: nobody is sent to a desk that's still taken,
   and they end in the printed plan.
7. Nobody moves for nothing: leaving out a chain or a ring of moves, or swapping one person back,
   would add walking or leave a need unmet.

## Other rules
- Needs come before walking. If meeting them adds walking, the report says "Walking added".
  Otherwise the new plan never has more walking than the old one.
- A fixed person whose desk doesn't meet their needs is a contradiction, and no plan is printed.
- Someone counts as moved once, if they end at another desk, even if they have to wait on the way.
- In a ring of moves, one person clears their desk and waits, even if a spare desk is free. Only one
  person waits at a time.
- The same files, options and seed always give the same plan.
- Names of people, desks and places match exactly, apart from spaces of any kind around them.
  Headings, features, needs and `yes` or `no` ignore ASCII case. Blank rows are skipped.
- In the printed tables, a control character in a name is shown as U+FFFD and an invisible direction
  mark is left out, so two names that differ only in those look the same.
- Every desk has to be reachable from every other. A route may lead past another desk.
- So that every saving is exact in 32 bits, no walk between desks may be over 100,000 km, and nor may
  one person's trips, in both directions, times the longest walk, which counts as at least 0.1 m. An
  office beyond that is refused.
