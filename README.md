# Who Sits Near Whom

`seating` improves an office seating plan so that people walk less to reach their colleagues, while
moving no more people than you allow. It prints the new plan, an order for the moves and the walking
saved.

    stet build -o tmp/seating
    tmp/seating example --moves 5

After a list of everyone's desks, that prints:

    Order of moves
    1.  Ben   clears U4 and waits
    2.  Hana  moves from G3 to U4
    3.  Jun   moves from G6 to G3
    4.  Esme  moves from U1 to G6
    5.  Dev   moves from G2 to U1
    6.  Ben   moves in at G2

    Walking before  4,485.0 m
    Walking after     421.0 m
    Walking saved   4,064.0 m  90.6%
    People moved            5  of at most 5

The search finds a good plan, which may not be the best there is. It stops after 2,000 steps that
find nothing better. Raise `--patience` to look for longer, or change `--seed` to look elsewhere.
If access needs and closed desks use up the whole limit, it can't choose other people to move, so one
move more may give a much better plan.

**A higher limit can also give a worse plan,** since the search takes another path. If it does, raise
`--patience` or try a few values of `--seed`. Or just use the plan from the lower limit, which keeps
within the higher one too.

It exits with 1 if there are too few open desks, a fixed person's desk is closed, or it can't meet the
access needs and clear the closed desks within the limit. It exits with 2 for a wrong option or file,
and 3 if the output couldn't be written.

## Newcomers and leavers
In people.csv, leave a newcomer's `desk` blank, and put `yes` in a `leaving` column for a leaver. Say
that Dev leaves the example, and Lena joins, with `Lena,Ada,20` added to trips.csv:

    person,desk,needs,fixed,leaving
    Ada,G1,,yes,
    Dev,G2,,,yes
    Lena,,step-free,,
    …

With `--moves 2`, the plan leaves Dev out, has the row `Lena  G3  new`, and goes on:

    Order of moves
    1.  Dev   clears G2 and leaves
    2.  Ben   moves from U4 to G2
    3.  Hana  moves from G3 to U4
    4.  Lena  starts at G3

    Walking before  3,817.5 m
    Walking after   1,680.0 m
    Walking saved   2,137.5 m  56.0%
    Newcomers add      70.0 m
    Walking in all  1,750.0 m
    People moved            2  of at most 2

Neither leaving nor starting is a move, so `--moves 0` still chooses the newcomers' desks. A leaver's
trips count for nothing, and can stay in trips.csv. The first three totals are for trips between
people who are neither new nor leaving. It's the walking in all that the search lowers, so it may add
to theirs if newcomers save more.

## Closed desks
To take a desk out of use, put `yes` in a `closed` column of desks.csv:

    desk,features,closed
    G1,step-free,
    G2,step-free,yes
    …

A closed desk is given to nobody. Whoever sits there gets an open one, even if that adds walking, and
that counts toward `--moves` like any other move. If they're fixed, no plan is printed until you
clear their `fixed`. A leaver clears a closed desk as usual.

The desk stays on the floor plan, so keep its walkways. Routes may lead past it, and `Walking before`
counts from where people sit now.

## Describing an office
An office is a folder of four CSV files, as in [example/](example). Each needs all of its columns,
apart from `closed` and `leaving`, once each and in any order, and may have others. **So a misspelled
`closed` or `leaving` heading is taken for some other column,** and then no desk is closed, or nobody
leaves, with no complaint.

| File | Columns | |
|-|-|-|
| desks.csv | `desk`, `features`, `closed` | Features are any labels, with semicolons or commas between them, such as `step-free; quiet` or `"step-free, quiet"`. `closed` is `yes`, `no` or blank. List empty and closed desks too. |
| walkways.csv | `from`, `to`, `metres` | A two-way link between desks or any other places that you name, with at most one decimal place. A staircase or a lift is a walkway between floors. People take the shortest route. |
| people.csv | `person`, `desk`, `needs`, `fixed`, `leaving` | Where each person sits now, and the features that their desk must have, written in the same way. `fixed` and `leaving` are `yes`, `no` or blank. A newcomer has no desk, and can't be either. |
| trips.csv | `person`, `colleague`, `trips` | How many times the person walks to that colleague, say in a week. Rows for the same two people add up. |

Walking is the sum of trips times the distance between the two desks, one way.

**No cell may run over more than one line,** not even a heading or a note, since two stray quotation
marks, such as ditto marks, would swallow the rows between them. Such a file is refused, and the
message gives the line where the cell begins.

A place that isn't a desk has to be named by at least two rows of walkways.csv, so that `lift` in one
row and `Lift` in another can't lose a route. That refuses a true dead end too, so leave its row out.
A misspelling that two rows share can go unnoticed, as it does if its walkway is listed both ways.

Headings, features and needs are read as if the invisible marks U+200B, U+200E, U+200F, U+061C and
U+FEFF weren't there.

The plan leaves the invisible marks U+200E, U+200F and U+061C out of a name, and shows a control
character as U+FFFD. Two desks, or two people, are refused if their names would be printed as the
same text, apart from spaces around them, and so is a name that would be printed as nothing.
Otherwise such a name is fine, and the other files have to spell it exactly. Printed texts that differ
but look alike, such as a Latin and a Greek `A`, aren't caught. Nor is a name that's only a zero-width
space, U+200B, which is accepted and looks like a blank.

## How it works
Newcomers are first put at empty desks, one at a time, near the colleagues who already have one. Then
anyone whose desk is closed or doesn't meet their needs is reseated, with the fewest moves possible. A
SIMD matrix product of trips and distances then gives the saving for every possible swap, including moves
to empty desks, and each desk keeps its best. A tabu search takes good swaps and avoids undoing
recent ones. After each, a coarser product bounds the savings that have changed, and any that could
now be the best are worked out again. Next, it takes back moves that gain nothing. While two
or more moves are left, it sends any two colleagues who would save walking to the best two empty desks.
If it moved such a pair, or there are newcomers, it goes round again until nothing helps.

| On four cores | Moves | Time | Memory |
|-|-|-|-|
| 5,000 desks in pods on 20 floors, from test/tower.py | 500 | 0.06 s | 11 MB |
| The same, with 250 newcomers and 250 leavers | 500 | 0.1 s | 15 MB |
| The same tower, with 250 scattered desks closed | 500 | 0.09 s | 15 MB |
| The same tower, with moves to spare | 5,000 | 0.5 s | 14 MB |
| 2,000 desks in such a tower, where everyone is new | 0 | 0.15 s | 6 MB |
| 2,000 desks, from test/large.py | 200 | 0.07 s | 9 MB |
| The same, where everyone is new | 0 | 0.7 s | 22 MB |
| 10,000 desks, from test/large.py | 1,000 | 0.8 s | 42 MB |
| The same, with 500 scattered desks closed | 1,000 | 2.2 s | 61 MB |
| 10,000 desks in two buildings, with people in pairs, from test/coarse.py | 2,000 | 0.6 s | 10 MB |
| The same, with teams of 4 to 14 | 1,000 | 0.2 s | 11 MB |
| 5,000 desks, none of them in a pod | 500 | 0.3 s | 74 MB |
| 1,000 desks, where everyone works with everyone | 100 | 2 s | 25 MB |

A desk is in a pod if it has just one walkway. Memory grows with the square of the number of pods,
counting any other desk as a pod of its own. It's much slower if many people have needs: 10,000
desks take about 14 s if everyone is kept to a zone, and a minute if half the staff need half the
desks and anyone may move. Where everyone is new, 10,000 desks take 6 s and up to 400 MB, 5,000 take
about 40 s if everyone is kept to a zone away from their team, and 1,000 take 20 s if everyone works
with everyone. With moves to spare, trying the pairs adds up to about 2 s for 10,000 desks, and 10 s
for 40,000.

src/main.counts guides the optimizer. After changing the search, take it again with
`stet build --profile`, on a tower and a few other offices.

## What's sure
The proofs begin with the people, desks, walkways and trips as they were read, and end with the
cells of the printed tables. They cover every run that prints a plan. The rules are numbered as in
NOTES.md, and the lemmas are in src/proofs/.

**Proved**

| | Claims on |
|-|-|
| Rules 1 to 4. Everyone who isn't leaving has a desk of their own that meets their needs, fixed people stay put, and no more people move than the limit allows. The checks that see to this refuse no plan or swap that keeps these rules and rule 11. | `Plan` |
| The distance between two desks is the length of the shortest route along the walkways. | `Distances` |
| The plain recalculation is all the walking before less all the walking after, counting each row of trips once, along its shortest route. | walking.stet |
| Rule 5. The saving predicted for each swap that the search picks is exactly that difference, and so is their sum for its plan, and the saving by which a pair's desks are chosen. | `Savings.best`, `improve`, pairs.stet |
| In any office that's accepted, no distance, saving or bound that's used is wrong through wrapping in 32 bits. | `cost_fits`, and the vector code |
| The search's shortcuts never hide a better swap. Of the allowed swaps that would leave the same number of people moved, none saves more than the one that it picks. That leaves out swaps that are banned for undoing a recent one, and those that change no walking and send nobody back. | `Savings.best` |
| No one allowed swap would improve the plan that the search ends with. That isn't proved of the printed plan, since moves that gain nothing are taken back afterward. And several swaps together may still save much more. | `improve` |
| Rule 6. In the order of moves, every leaver goes first, nobody is sent to a desk that's still taken, only one person waits at a time, and everyone ends at their desk in the plan. | `steps` |
| Rule 7. Leaving out any chain or ring of moves, or swapping anyone back, would add to the walking in all, leave a need unmet or leave someone at a closed desk. If nobody is new and everyone had an open desk that met their needs already, the plan adds no walking. | `new_plan` |
| Rule 8. No plan is printed if a place that isn't a desk has just one walkway, and the check for that refuses no other floor plan. Telling which names are the same place is only tested. | `main`, `find_lone_place` |
| Rule 9. No plan is printed if two desks, or two people, leavers included, have names that print as the same text, or if any name prints as nothing. Working out how a name will print is only tested. | `main`, `Names` |
| Rule 10. No newcomer could lower the walking in all by taking a suitable open desk that's left empty, or by a trade with another newcomer that meets both their needs. | `new_plan` |
| Rule 11. No printed plan has anyone at a closed desk, and no step sends anyone to one. | `Plan`, `main`, `Report` |
| Rule 14. If the plan leaves two or more moves unused, no two colleagues could lower the walking in all by both going to suitable open desks that it leaves empty, unless one of them is fixed. Three or more might, and so might two who took other people's desks. | `new_plan` |
| The printed desks, order of moves, walking totals and number moved are all true of one plan, made for the limit that was asked for. | `main`, `Report` |

**Checked on every run.** If one of these fails, the program stops without printing a plan.
- The desks chosen to meet needs or clear closed desks, each swap that's taken and each pair's move
  keep rules 1 to 4 and 11.
- The grouping of pods in blocks leaves none out and keeps each desk at its own, and no distance is
  stored in too few bits.
- Each swap that the search takes, and their sum, equals the plain recalculation, though that's also proved.

**Only tested.**
- Reading the files, apart from rules 8 and 9. That includes rules 12 and 13, on cells of several
  lines, invisible marks and commas. It also includes taking each cell from the right column, telling
  which desks are closed and who is new or leaving, dropping the leavers' trips, and refusing nothing
  without cause.
- That a run ends, and doesn't stop at one of those checks or an overflow.
- That needs are met and closed desks cleared whenever they can be, and with the fewest moves. That
  takes in all of assignment.stet, and its 64-bit wrapping sums.
- That newcomers start after all the moves, in their order in people.csv.
- How good the plan is: where newcomers are first put, who makes way for a need or a closed desk, how
  a saving is weighed against the moves that it takes, how ties are broken, and which swaps are
  banned. The tests compare the plans with those of a plain search that scores every swap at every
  step, and in small offices with every seating. Where over 64 swaps tie, the two searches may take
  different ones.
- Laying the cells out in columns, the percentage saved, the note beside added walking, and the error
  messages.

src/report.tests checks the whole output for generated offices against a separate calculation, up to
the 32-bit limit, with and without newcomers, leavers and closed desks. test/large.py does that for
2,000 desks, test/turnover.sh for large offices where people join and leave, and test/closed.sh for
ones with closed desks. test/coarse.py limits the time for large offices with coarse floor plans.
