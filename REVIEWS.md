# Reviews

## 2027-01-08, after closed desks (e083d71)
One bug, which is about time. No run broke a rule, gave a wrong total or panicked.

### Bug: a large office with a coarse floor plan takes minutes
The input has 10,000 desks in two buildings 100 m apart, each desk a nominal 10 m from its building's
door, and 8,000 people who work in pairs. Nobody is new or has needs, and no desk is closed.

```python
import os, random
os.makedirs("two", exist_ok=True)
def w(name, *rows): open(f"two/{name}.csv", "w").write("\n".join(rows) + "\n")
seats = random.Random(1).sample(range(10000), 8000)
w("desks", "desk,features", *(f"D{d}," for d in range(10000)))
w("walkways", "from,to,metres", "B0,B1,100", *(f"D{d},B{d // 5000},10" for d in range(10000)))
w("people", "person,desk,needs,fixed", *(f"P{p},D{d},," for p, d in enumerate(seats)))
w("trips", "person,colleague,trips", *(f"P{p},P{p + 1},5" for p in range(0, 8000, 2)))
```

- **Right:** a plan in a few seconds. README.md gives 0.8 s for 10,000 desks, and none of its slow
  cases applies. The same people, trips and limit take 0.3 s in pods of five, and 1.7 s on 40 floors
  that are described as coarsely.
- **Seen:** `seating two --moves 2000` is silent for 146 s on four idle cores, and then prints a plan
  with 400,000.0 m of walking, the least possible. With `--patience 1` it takes 140 s.
- It takes 45 s if the pairs' trips vary from 1 to 20, and 7 s if the desks' walkways vary from 5 to
  50 m. test/tower.py's 10,000 desks, with `--moves 1000`, go from 0.15 s to 22 s on this floor plan.

### For the owner to decide
README.md or NOTES.md names each of these gaps, so they aren't counted as bugs. In 1 and 2, pods G and
U are 50 m apart, and every desk is 1 m from its pod.

1. **A team of three can stay split beside empty desks, with moves to spare.** There are desks G1 to
   G3 and U1 to U3, and U3 is closed. Ann is at G1, Bob at U1 and Cy at U3, with 5 trips between each
   two. With `--moves 9`, Cy goes to U2 and the walking stays at 530 m. Bob and Cy at G2 and G3 would
   make it 30 m. Five seeds, and `--patience 100000`, all gave 530 m. NOTES.md accepts that a move
   that changes no walking is never tried, but its example has access needs, and this takes none.
2. **Clearing a closed desk can turn out the wrong person.** G1, G2 and U1 are `quiet`, U2 isn't, and
   G2 is closed. Ann is at U1, Bob at G1, and Cy, who needs `quiet`, at G2. The only trips are Ann's
   10 to Cy. With `--moves 2` or 3, Bob is sent to U2 and Cy to G1, for 520 m. Ann to U2 and Cy to U1
   would make it 20 m, also in two moves.
3. **A `closed` heading can be misspelled invisibly.** With U+200B or U+200E after it, or U+FEFF
   before it in a later column, it looks right but closes nothing. The plan leaves someone at the desk,
   with exit 0. The report never says how many desks it took as closed.
4. **A fixed person at a closed desk stops the whole plan,** with exit 1 and a clear message. That's
   the open question in NOTES.md.

### What was tried
- 30,328 random offices of up to 90 desks against a separate model, mixing closed desks, newcomers,
  leavers, needs, fixed people, ties and trips at the 32-bit limit. The exit codes and the fewest moves
  all agreed, and all 23,170 plans had legal desks, a workable order, true totals and the right note.
- 74,246 offices of up to 8 desks, one or two of them closed, against every seating. All but 157 plans
  were the best possible. The worst that I saw had 51 times the least walking.
- About 110 offices of 5,000 or 10,000 desks: a floor, half the tower or every other desk closed,
  grids, coarse floor plans, equal trips, one person whom everyone visits, and many newcomers. Only
  those in two coarse buildings took over 10 s.
- Odd `closed` cells and headings, byte-order marks, line ends and line numbers, forms of numbers,
  control characters in names, empty, doubled and cut files, quoted cells that look like rows across
  trips.csv's batches, links, the options' limits and a full disk.

## 2027-01-08, a second look at the same code (8c68899)
No new bug. The code hasn't changed, so the bug and the four gaps above still stand.

### For the owner to decide
The documents allow each of these, so they aren't counted as bugs. 3 to 5 are changes to example/.

1. **Two pairs can stay apart beside many empty desks, whatever the seed.** Pods G and U are 50 m
   apart, with desks G1 to G50 and U1 to U50. Odd desks are 1 m from their pod, and even ones 2 m.
   Ann is at G2, Bob at G7, Cy at U2 and Dee at U6. The trips are `Bob,Ann,10`, `Cy,Dee,10` and
   `Bob,Dee,5`, for 335 m. Cy at G1 and Dee at G3 would make it 60 m, in two moves. `--moves 2` gives
   310 m, and 3, 4 or 9 give 300 m. So do 20 seeds and `--patience 100000`, which are README.md's
   remedies. It's like gap 1 above, but takes no closed desk and no team of three.
2. **Allowing one more move can give a much worse plan.** Take that office with only G1 to G10 and U1
   to U9, and add Eve, who has no trips, at U8. `--moves 3` gives 50 m, and `--moves 4` gives 300 m.
   One more move added walking in 770 of 38,900 random offices, once from 61 m to 2,066 m. More
   patience cured the seven that I tried, but README.md only says that one more move may help.
3. **Features that are separated by a comma count as one, and someone moves for nothing.** Give U2
   the features `"standing, quiet"`, or put them on two lines of the cell. With `--moves 1`, Gus, who
   needs `standing`, is moved off that standing desk, and 425.5 m is added "to meet access needs".
   README.md shows the semicolon only in an example, and the report doesn't say which need was unmet.
4. **Listing each walkway in both directions defeats the check for misspelled places.** Add a lift as
   `ground east,lift,3` and `Lift,upper east,3`, each with its reverse. The lift is lost with exit 0,
   and `Walking before` is 4,485 m where it should be 2,651 m. README.md names the gap.
5. **Ditto marks in a column of notes swallow a row.** Add a `notes` column to trips.csv, with `"` on
   lines 3 and 4. That's a valid quoted cell, so Ben's trips to Jun are dropped with exit 0, and
   `Walking before` is 4,199 m where it should be 4,485 m.

### For whoever fixes the slow case above
Coarse floors are also slow when nearly everyone may move. I tried floors of 250 desks, each desk the
same distance from its landing, where everyone visits three of 20 people. With no limit on moves,
5,000 desks mostly took 6 to 14 s, though one such office took 76 s and 89 s in two runs. 10,000 took
37 s, against 13 s in pods. With `--moves 500`, 5,000 desks take about a second.

### What was tried
- 50,601 random offices of up to 40 desks. Each of the 38,900 plans had legal desks and a true total,
  and stayed the same when leavers were put at all the empty desks. Whoever "would go without" was
  always part of a real shortage, and "takes --moves N or more" always gave the least N that runs.
- One more swap would have bettered 8 of those plans, by at most 3.3%, so NOTES.md's "a little" held.
- About 200 runs on offices of 1,000 to 80,000 desks: lines, rings, campuses, tables of all distances,
  shuffled rows, two-way rows, reporting trees, departments, no limit on moves, most people fixed, and
  needs that are scarce, unique or can't be met. Only coarse floors took over 15 s. 80,000 desks took
  2 s and 1.4 GB.
- Offices built from a known best plan. Newcomers always got the best seating, and scattered teams got
  at least 98% of the possible saving.
- The same output on one to four cores, odd folder names, options in any order, and a named pipe.
- Files as spreadsheets and editors write them: UTF-16, Latin-1, semicolons, tabs, bare CRs, stray
  quotes, decimal commas, a row of totals and two files joined. Each was refused with exit 2.
