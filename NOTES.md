# Notes

## Open questions
None.

## Rules that must always hold
*Staff* are people who are neither new nor leaving. In rules 1 to 4, "everyone" and "people" leave
out leavers.

1. Everyone gets exactly one desk, and nobody shares one. No leaver keeps a desk.
2. Everyone's desk meets all of their stated access needs.
3. Fixed people stay put.
4. No more people move than the limit allows, counting those whom needs or closed desks force to.
   Someone counts once if they end at another desk, even if they have to wait on the way. Seating a
   newcomer isn't a move, and nor is leaving.
5. Each predicted saving equals a plain recalculation exactly.
6. The moves can be carried out in the printed order: nobody is sent to a desk that's still taken,
   even by a leaver, only one person waits at a time, and they end in the printed plan.
7. Nobody moves for nothing: leaving out a chain or a ring of moves, or swapping one person back,
   would add to the walking in all, leave a need unmet or leave someone at a closed desk. A newcomer
   who has a mover's old desk trades with them in a swap back, and gets the free desk that the chain
   began with if it's left out.
8. No plan is printed from a floor plan in which only one row names some place that isn't a desk. A
   row from a place to itself is one row.
9. In a printed plan, no two desks and no two people have the same printed name, and no name prints
   as nothing. A desk may print like a person.
10. No newcomer could lower the walking in all by taking a suitable open desk that the plan leaves
    empty, or by a trade with another newcomer that meets both their needs.
11. No printed plan has anyone at a closed desk, and no step sends anyone to one.
12. No plan is printed from a file in which a cell runs over more than one line. A lone CR within
    quotes ends a line too, and a quote that's never closed gets the same message.
13. U+200B, U+200E, U+200F, U+061C and U+FEFF in a heading, feature or need never change the report,
    and nor do commas in place of semicolons between labels. A mark outside a cell's quotes isn't in
    the cell, and is refused as a space there is.
14. If a plan leaves two or more moves unused, no two colleagues could lower the walking in all by
    both going to suitable open desks that it leaves empty. Colleagues have at least one trip between
    them, and may be newcomers. Rule 3 still binds them.

## Other rules
**Reading the files**
- A link to a file outside the office's folder is refused.
- Names of people, desks and places match exactly, apart from spaces of any kind around them.
  Headings, features, needs and `yes` or `no` ignore ASCII case.
- Blank rows are skipped, even if they have one of rule 13's marks as a feature or a need.
- Everyone but a newcomer starts with a desk of their own, which goes for leavers too. Only an empty
  `desk`, or one of spaces, makes a newcomer.
- A leaver's rows have to be valid, but their needs and `fixed` bind nothing.
- A route may lead past another desk. A closed desk has to be reachable too, and counts toward the
  longest walk. For the limit on trips, that walk counts as at least 0.1 m.

**Complaints**
- Only the first complaint is printed, in this order:
  1. A file that can't be read.
  2. A mistake in desks.csv, people.csv, trips.csv and then walkways.csv. Within a file the earliest
     row comes first, and within a row, a cell that breaks rule 12. Of two names that break rule 9,
     the later is the mistake, and one that prints as nothing gets the message for an empty one.
  3. The earliest place that breaks rule 8, `from` before `to`.
  4. Desks that are cut off or too far apart, and then someone with too many trips.
  5. More people than open desks, not counting leavers. It says "open desks" if any desk is closed.
  6. The first person who can have no desk, with the first reason that applies: they're fixed at a
     closed desk, they're fixed at one that doesn't meet their needs, only closed desks meet their
     needs, or no desk does.
  7. Too few suitable desks to go round, and then too low a limit for the moves that are forced.
- The complaint about too low a limit, and the note beside "Walking added", mention closed desks if
  any of the staff sit at one. The note mentions newcomers if there are any. Neither goes by the cause.

**The plan**
- If the staff's walking rises, the report says "Walking added" in place of "Walking saved".
- In a ring of moves, one person clears their desk and waits, even if a spare desk is free.
- The same files, options and seed always give the same plan.
- A good plan is enough. These are its limits, beyond those in README.md.
  - Who makes way for a need or a closed desk is settled by pricing each move as if nobody else moved,
    apart from whoever it turns out. That's poor when several colleagues move at once, and in an
    office of thousands the prices are rounded too coarsely to tell close choices apart. Newcomers are
    priced as if they sat at the empty desks where they're first put.
  - Beyond rule 14, a move that changes no walking is never tried, even if it would free a desk for
    someone whose needs rule out a plain swap.
  - With fewer than two moves unused, no pair is tried, even if they're new or have already moved.
  - Unless there's a newcomer or a pair then moves, the search isn't run again after idle moves are
    taken back, so now and then one more swap would save a little.
