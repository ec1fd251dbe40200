# Notes

## Open questions
- **Does everyone walk the same distances?** The spec gives one distance between two desks, so
  someone who can't use stairs is scored like anyone else. Their needs only decide which desks they
  may have.
- **Do moves that access needs force count toward the limit?** They do here, since the spec says that
  the limit is never exceeded. If the needs can't be met within it, no plan is printed.
- **Can someone arrive with no desk?** Not here. The spec speaks of improving a plan, so everyone
  starts with a desk of their own.

## Rules that must always hold
1. Everyone gets exactly one desk, and nobody shares one.
2. Everyone's desk meets all of their stated access needs.
3. Fixed people stay put.
4. No more people move than the limit allows.
5. Each predicted saving equals a plain recalculation exactly.
6. The moves can be carried out in the printed order: nobody is sent to a desk that's still taken,
   and they end in the printed plan.
7. Nobody moves for nothing.
