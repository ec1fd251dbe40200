# Notes

## Open questions
None.

## Rules that must always hold
*Staff* are people who are neither new nor leaving. In rules 1 to 4, "everyone" and "people" leave
out leavers.

1. Everyone gets exactly one desk, and nobody shares one. No leaver keeps a desk.
2. Everyone's desk meets all of their stated access needs.
3. Fixed people stay put.
4. No more people move than the limit allows. Seating a newcomer isn't a move, and nor is leaving.
5. Each predicted saving equals a plain recalculation exactly.
6. The moves can be carried out in the printed order: nobody is sent to a desk that's still taken,
   even by a leaver, and they end in the printed plan.
7. Nobody moves for nothing: leaving out a chain or a ring of moves, or swapping one person back,
   would add to the walking in all, leave a need unmet or leave someone at a closed desk. A newcomer
   who has a mover's old desk trades with them in a swap back, and gets the free desk that the chain
   began with if it's left out.
8. No plan is printed from a floor plan in which only one row names some place that isn't a desk.
9. In a printed plan, no two desks and no two people have the same printed name, and no name prints
   as nothing.
10. No newcomer could lower the walking in all by taking a suitable open desk that the plan leaves
    empty, or by a trade with another newcomer that meets both their needs.
11. No printed plan has anyone at a closed desk, and no step sends anyone to one.
12. No plan is printed from a file in which a cell runs over more than one line.
13. U+200B, U+200E, U+200F, U+061C and U+FEFF in a heading, feature or need never change the report,
    and nor do commas in place of semicolons between labels.
14. If a plan leaves two or more moves unused, no two colleagues could lower the walking in all by
    both going to suitable open desks that it leaves empty. Colleagues have at least one trip between
    them, and may be newcomers. Rule 3 still binds them.

## Other rules
- Everyone is scored by the same distances, even someone who can't use stairs. Needs only decide
  which desks they may have.
- Everyone but a newcomer starts with a desk of their own, which goes for leavers too.
- A leaver's needs and `fixed` bind nothing. Their rows are checked as usual, but their trips count in
  no total and toward no limit.
- A newcomer who is fixed or leaving is refused. Only an empty `desk`, or one of spaces, makes a
  newcomer.
- More people than open desks, not counting leavers, is reported after any complaint about a file,
  and before any about needs or someone's closed desk. It says "open desks" if any desk is closed.
- Moves that needs or closed desks force count toward the limit. If they don't fit within it, no plan
  is printed. The message mentions closed desks if any of the staff sit at one.
- Needs and closed desks come before walking. If they add walking, the report says "Walking added".
  The search lowers the walking in all, so the staff's may also rise if newcomers save more.
  Otherwise the new plan never has more walking than the old one.
- The note beside "Walking added" mentions newcomers if there are any, and closed desks if any of the
  staff sit at one, whatever added the walking.
- A fixed person whose desk is closed, or doesn't meet their needs, is a contradiction, and no plan is
  printed. If it's both, the message says that it's closed.
- If only closed desks meet someone's needs, the message says that no open desk does.
- Someone counts as moved once, if they end at another desk, even if they have to wait on the way.
- In a ring of moves, one person clears their desk and waits, even if a spare desk is free. Only one
  person waits at a time.
- Every swap is scored at the start, and needn't be scored again unless it could be the best.
- A good plan is enough. These are its limits, as is the time that widespread needs take (README.md).
  - If needs and closed desks use up the whole limit, who makes way is settled by pricing each move as
    if nobody else moved, apart from whoever it turns out. That's poor when several colleagues move at
    once, and in an office of thousands the prices are rounded too coarsely to tell close choices
    apart. Newcomers are priced as if they sat at the empty desks where they're first put.
  - Beyond rule 14, a move that changes no walking is never tried, even if it would free a desk for
    someone whose needs rule out a plain swap.
  - With fewer than two moves unused, no pair is tried, even if they're new or have already moved.
  - Unless there's a newcomer or a pair then moves, the search isn't run again after idle moves are
    taken back, so now and then one more swap would save a little.
- The same files, options and seed always give the same plan.
- A link to a file outside the office's folder is refused.
- Names of people, desks and places match exactly, apart from spaces of any kind around them.
  Headings, features, needs and `yes` or `no` ignore ASCII case. Blank rows are skipped.
- For rule 8, a row from a place to itself is one row. Of several such places, the message gives the
  earliest row's, `from` before `to`. It comes after any complaint about a malformed row, and before
  one that desks are cut off or too far apart.
- For rule 9, the message gives the later name and its line. A desk may print like a person. A name
  that prints as nothing gets the message for an empty one.
- For rule 12, a lone CR within quotes ends a line too, and a quote that's never closed gets the same
  message. It comes after any complaint about an earlier row, and before any about that row's values
  or its number of cells.
- For rule 13, a mark outside a cell's quotes isn't in the cell, and is refused as a space there is.
- Every desk has to be reachable from every other, even if it's closed. A route may lead past another
  desk, and a closed one counts toward the longest walk.
- So that every saving is exact in 32 bits, no walk between desks may be over 100,000 km, and nor may
  one person's trips, in both directions, times the longest walk, which counts as at least 0.1 m. An
  office beyond that is refused.
