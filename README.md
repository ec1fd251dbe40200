# Who Sits Near Whom

`seating` improves an office seating plan so that people walk less to reach their colleagues, while
moving no more people than you allow. Everyone gets a desk that meets their access needs, and anyone
whom you mark as fixed stays put. It prints the new plan, an order for the moves and the walking saved.

## Running it
These commands build the program, and run it on the office in the folder [example/](example), letting
at most five people move:

    stet build -o tmp/seating
    tmp/seating example --moves 5

After a list of everyone's desks, that prints:

    Order of moves
    1.  Ben   clears U4 and waits
    2.  Hana  moves from G3 to U4
    3.  Jun   moves from G6 to G3
    4.  Esme  moves from U1 to G6
    5.  Dev   moves from G2 to U1
    6.  Ben   moves in at G2

    Walking before  4,485.0 m
    Walking after     421.0 m
    Walking saved   4,064.0 m  90.6%
    People moved            5  of at most 5

Walking is the number of trips between each two people times the distance between their desks, one
way, all added up.

## Describing your office
An office is a folder of four CSV files, so start with a copy of example/. Save each as UTF-8, with
commas between the cells. Each file needs all of the columns below, once each and in any order, and
may have others.

**desks.csv** lists every desk, including the empty ones. Features are any labels that you like, with
semicolons or commas between them, as in `step-free; quiet` or `"step-free, quiet"`.

    desk,features
    G1,step-free
    G3,step-free; standing
    U1,

**walkways.csv** is the floor plan. Each row is a two-way link between desks or any other places that
you name, and its length has at most one decimal place. A staircase or a lift is a walkway between
floors. Every desk has to be reachable from every other. Everyone is assumed to take the shortest
route, even someone who can't use stairs.

    from,to,metres
    G1,ground west,1.5
    ground west,foot of stairs,6
    foot of stairs,top of stairs,20

**people.csv** says where each person sits now. Their needs are the features that their desk must
have, written in the same way, and are met even if that adds walking. `fixed` is `yes`, `no` or blank.

    person,desk,needs,fixed
    Ada,G1,,yes
    Cleo,G4,step-free,

**trips.csv** says how many times a person walks to a colleague, say in a week. Rows for the same two
people add up.

    person,colleague,trips
    Ada,Ben,12
    Ben,Ada,9

### Mistakes to watch for
- **No cell may run over more than one line,** not even a heading or a note, since two stray quotation
  marks, such as ditto marks, would swallow the rows between them. Such a file is refused, and the
  message gives the line where the cell begins.
- A place that isn't a desk has to be named by at least two rows of walkways.csv, so that `lift` in one
  row and `Lift` in another can't lose a route. That refuses a true dead end too, so leave its row out.
  A misspelling that two rows share can go unnoticed, as it does if its walkway is listed both ways.
- A misspelled feature counts as another one, so someone who needs it may be moved. The report doesn't
  say why anyone moves.
- Headings, features and needs are read as if the invisible marks U+200B, U+200E, U+200F, U+061C and
  U+FEFF weren't there.
- The plan leaves the invisible marks U+200E, U+200F and U+061C out of a name, and shows a control
  character as U+FFFD. Two desks, or two people, are refused if their names would be printed as the
  same text, apart from spaces around them, and so is a name that would be printed as nothing.
  Otherwise such a name is fine, and the other files have to spell it exactly.
- Names that differ but look alike, such as a Latin and a Greek `A`, aren't caught. Nor is a name
  that's only a zero-width space, U+200B, which is accepted and looks like a blank.
- An office is refused if its longest walk between two desks is over 100,000 km, or if anyone's trips,
  in both directions, times that walk come to more than that.

## Newcomers, leavers and closed desks
Leavers and closed desks each take a column that you can otherwise leave out, and that holds `yes`,
`no` or a blank. **So a misspelled `leaving` or `closed` heading is taken for some other column,** and
then nobody leaves, or no desk is closed, with no complaint. The report doesn't say which desks it took
to be closed.

### Newcomers and leavers
In people.csv, leave a newcomer's `desk` blank, and put `yes` in a `leaving` column for a leaver. A
newcomer can't be fixed or leaving. Say that Dev leaves the example, and Lena joins. Add `Lena,Ada,20`
to trips.csv, and change people.csv to this:

    person,desk,needs,fixed,leaving
    Ada,G1,,yes,
    Ben,U4,,,
    Cleo,G4,step-free,,
    Dev,G2,,,yes
    Esme,U1,,,
    Femi,G5,,,
    Gus,U2,standing,,
    Hana,G3,,,
    Ivo,U5,quiet,,
    Jun,G6,,,
    Kit,U3,,,
    Lena,,step-free,,

With `--moves 2`, the plan leaves Dev out, has the row `Lena  G3  new`, and goes on:

    Order of moves
    1.  Dev   clears G2 and leaves
    2.  Ben   moves from U4 to G2
    3.  Hana  moves from G3 to U4
    4.  Lena  starts at G3

    Walking before  3,817.5 m
    Walking after   1,680.0 m
    Walking saved   2,137.5 m  56.0%
    Newcomers add      70.0 m
    Walking in all  1,750.0 m
    People moved            2  of at most 2

Neither leaving nor starting is a move, so `--moves 0` still chooses the newcomers' desks. A leaver's
trips count for nothing, and can stay in trips.csv. The first three totals are for trips between
people who are neither new nor leaving. It's the walking in all that the search lowers, so it may add
to theirs if newcomers save more.

### Closed desks
To take a desk out of use, put `yes` in a `closed` column of desks.csv:

    desk,features,closed
    G1,step-free,
    G2,step-free,yes

A closed desk is given to nobody. Whoever sits there gets an open one, even if that adds walking, and
that counts toward `--moves` like any other move. If they're fixed, no plan is printed until you
clear their `fixed`. A leaver clears a closed desk as usual.

The desk stays on the floor plan, so keep its walkways. Routes may lead past it, and `Walking before`
counts from where people sit now.

## If there's no plan
The program says why, and exits with one of these codes.

| Code | Meaning |
|-|-|
| 1 | There are too few open desks, a fixed person's desk is closed, or the access needs can't be met and the closed desks cleared within the limit on moves. |
| 2 | An option or a file is wrong. |
| 3 | The output couldn't be written. |

## Getting a better plan
The search usually finds a good plan, but it may not be the best there is, and now and then it's far
from it. It stops after 2,000 steps that find nothing better. Raise `--patience` to look for longer, or
change `--seed` to look elsewhere.

- **A higher limit can give a worse plan,** since the search takes another path. If it does, raise
  `--patience` or try a few values of `--seed`. Or just use the plan from the lower limit, which keeps
  within the higher one too.
- If access needs and closed desks use up the whole limit, it can't choose other people to move, so one
  move more may give a much better plan.
- Even with moves to spare, it can turn out the wrong person to meet a need or clear a closed desk,
  where another choice would save much more walking.
- It can leave a team split, whatever the seed, if several of them would have to move at once to save
  anything. It does try moving two colleagues to empty desks together, but only while two moves are
  left.

## Time and memory
Most offices take a few seconds at most. A desk is in a *pod* if it has just one walkway.

| On four cores | Moves | Time | Memory |
|-|-|-|-|
| 5,000 desks in pods on 20 floors | 500 | 0.06 s | 11 MB |
| The same, with 250 newcomers and 250 leavers | 500 | 0.1 s | 15 MB |
| The same tower, with 250 scattered desks closed | 500 | 0.09 s | 15 MB |
| The same tower, with moves to spare | 5,000 | 0.5 s | 14 MB |
| 2,000 desks in such a tower, where everyone is new | 0 | 0.15 s | 6 MB |
| 2,000 desks in a grid of pods | 200 | 0.07 s | 9 MB |
| The same, where everyone is new | 0 | 0.7 s | 22 MB |
| 10,000 desks in a grid of pods | 1,000 | 0.8 s | 42 MB |
| The same, with 500 scattered desks closed | 1,000 | 2.2 s | 61 MB |
| 10,000 desks in two buildings, with people in pairs | 2,000 | 0.6 s | 10 MB |
| The same, with teams of 4 to 14 | 1,000 | 0.2 s | 11 MB |
| 5,000 desks, none of them in a pod | 500 | 0.3 s | 74 MB |
| 1,000 desks, where everyone works with everyone | 100 | 2 s | 25 MB |

Memory grows with the square of the number of pods, counting any other desk as a pod of its own, so
80,000 desks in pods take about 1.4 GB. With moves to spare, trying pairs of colleagues adds up to
about 2 s for 10,000 desks, and 10 s for 40,000.

It's much slower if many people have needs or are new, and it prints nothing while it works.
- If everyone is kept to a zone, 10,000 desks take about 14 s. With no limit on moves as well, 5,000
  desks have been reported to take over 40 s.
- If half the staff need half the desks and anyone may move, 10,000 desks take a minute.
- Where everyone is new, 10,000 desks take 6 s and up to 400 MB, 5,000 take about 40 s if everyone is
  kept to a zone away from their team, and 1,000 take 20 s if everyone works with everyone.

## What's proved and what's only tested
The compiler proves what follows for every run that prints a plan. The proofs begin with the people,
desks, walkways and trips as they were read, and end with the cells of the printed tables.

- Everyone who isn't leaving has an open desk of their own that meets their needs. Fixed people stay
  put, and no more people move than you allowed.
- The moves can be carried out in the printed order. Leavers go first, nobody is sent to a desk that's
  closed or still taken, only one person waits at a time, and everyone ends at their desk in the plan.
- The walking totals and the number moved are true of the printed plan. They count each row of trips
  once, along its shortest route.
- The saving that's predicted for each swap that's taken, and for each pair of colleagues who move
  together, equals a plain recalculation exactly, in any office that's accepted.
- Nobody moves for nothing. Swapping anyone back, or leaving out a whole chain or ring of people who
  take each other's desks, would add to the walking in all, leave a need unmet or leave someone at a
  closed desk.
- If nobody is new, and everyone already has an open desk that meets their needs, the plan adds no
  walking.
- No newcomer could lower the walking in all by taking a suitable open desk that's left empty, or by a
  trade with another newcomer that meets both their needs.
- If two or more moves are unused, no two colleagues could lower the walking in all by both going to
  suitable open desks that are left empty, unless one of them is fixed. Three or more might, and so
  might two who took other people's desks.
- No plan is printed if a place that isn't a desk has just one walkway. Telling which names are the
  same place is only tested.
- No plan is printed if two desks, or two people, leavers included, have names that print as the same
  text, or if any name prints as nothing. Working out how a name will print is only tested.

Some of the program's own work is checked on every run instead, such as that the desks and swaps that
it proposes keep the rules, and that its table of distances leaves out no desk and has room for every
distance. If a check failed, it would stop without printing a plan.

The rest is only tested.
- The files are read correctly, and none is refused without cause. That includes finding the columns,
  refusing cells of several lines, reading invisible marks and commas, telling which desks are closed
  and who is new or leaving, and dropping the leavers' trips.
- A run ends, and doesn't stop at one of those checks or at a number that's too large.
- Needs are met and closed desks cleared whenever they can be, and with the fewest moves.
- Newcomers start after all the moves, in their order in people.csv.
- The plan is a good one. The tests compare the search with a slow, plain one, and in small offices
  with every possible seating.
- The columns line up, and the percentage saved, the note beside added walking and the error messages
  are right.

## For programmers
NOTES.md has the exact rules. src/reading.stet reads an office, src/planner.stet makes a plan that
src/plan.stet holds to the rules, and src/report.stet words it. src/no_plan.stet has the reasons why
there may be none. The planner has four stages:

1. It pencils newcomers in at empty desks near their colleagues (newcomers.stet).
2. It meets needs and clears closed desks with the fewest moves (access.stet). assignment.stet does the
   hard part, and is only tested, as are its 64-bit wrapping sums.
3. A SIMD matrix product scores every swap, and a tabu search takes good ones without undoing recent
   ones (search.stet). A swap is only scored again if it could be the best (savings.stet). It's proved
   that this hides no better swap among those that the search considers, that no 32-bit wrapping makes
   a result wrong, and that no one allowed swap would improve the plan at this stage.
4. It takes back moves that gain nothing, and moves pairs to empty desks (pairs.stet). It only
   searches again if a pair moved or a newcomer could gain, so one swap may still improve the printed
   plan.

`stet prove --thorough` proves the claims, whose lemmas are in src/proofs/. `stet test --thorough
--scripts` runs the tests, and the scripts in test/, which check large offices and made most of those
in the table above. src/main.counts guides the optimizer, so after changing the search or the reader,
take it again with `stet build --profile`, on test/tower.py's office and a few others.
