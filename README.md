# Who Sits Near Whom

`seating` improves an office seating plan so that people walk less to reach their colleagues, while
moving no more people than you allow. It prints the new plan, an order for the moves and the walking
saved.

    stet build -o tmp/seating
    tmp/seating example --moves 5

After a list of everyone's desks, that prints:

    Order of moves
    1.  Ben   clears U4 and waits
    2.  Hana  moves from G3 to U4
    3.  Jun   moves from G6 to G3
    4.  Esme  moves from U1 to G6
    5.  Dev   moves from G2 to U1
    6.  Ben   moves in at G2

    Walking before  4,485.0 m
    Walking after     421.0 m
    Walking saved   4,064.0 m  90.6%
    People moved            5  of at most 5

The search finds a good plan, which may not be the best there is. It stops after 2,000 steps that
find nothing better. Raise `--patience` to look for longer, or change `--seed` to look elsewhere.

It exits with 1 if the access needs can't be met within the limit, 2 for a wrong option or file, and
3 if the output couldn't be written.

## Describing an office
An office is a folder of four CSV files, as in [example/](example). Each needs all of its columns,
in any order, and may have others.

| File | Columns | |
|-|-|-|
| desks.csv | `desk`, `features` | Features are any labels, such as `step-free; quiet`. List empty desks too. |
| walkways.csv | `from`, `to`, `metres` | A two-way link between desks or any other places that you name, with at most one decimal place. A staircase or a lift is a walkway between floors. People take the shortest route. |
| people.csv | `person`, `desk`, `needs`, `fixed` | Where each person sits now, and the features that their desk must have. `fixed` is `yes`, `no` or blank. |
| trips.csv | `person`, `colleague`, `trips` | How many times the person walks to that colleague, say in a week. Rows for the same two people add up. |

Walking is the sum of trips times the distance between the two desks, one way.

## How it works
Anyone whose desk doesn't meet their needs is reseated first, with the fewest moves possible. A SIMD
matrix product of trips and distances then gives the saving for every possible swap, including moves
to empty desks, and each desk keeps its best. A tabu search takes good swaps and avoids undoing
recent ones. After each, a coarser product bounds the savings that have changed, and any that could
now be the best are worked out again. Last, it takes back moves that gain nothing.

| On four cores | Moves | Time | Memory |
|-|-|-|-|
| 5,000 desks in pods on 20 floors, from test/tower.py | 500 | 0.06 s | 11 MB |
| 2,000 desks, from test/large.py | 200 | 0.07 s | 9 MB |
| 10,000 desks, from test/large.py | 1,000 | 0.8 s | 42 MB |
| 5,000 desks, none of them in a pod | 500 | 0.3 s | 74 MB |
| 1,000 desks, where everyone works with everyone | 100 | 2 s | 25 MB |

A desk is in a pod if it has just one walkway. Memory grows with the square of the number of pods,
counting any other desk as a pod of its own.

src/main.counts guides the optimizer. After changing the search, take it again with
`stet build --profile`, on a tower and a few other offices.

## What's sure
**Proved.** No plan can be made or changed so as to break these rules: everyone has exactly one desk
of their own, it meets all their needs, fixed people stay put, and the number moved is within the
limit. The checks that see to this refuse no plan or swap that keeps the rules. The search itself
isn't proved, so what it proposes goes through those checks on every run.

**Checked on every run.** The predicted saving of each swap that's taken, and their sum, must equal a
plain recalculation, or the program stops without printing a plan.

**Only tested.** Reading the files, the shortest routes, the savings and bounds of swaps that aren't
taken, that needs are met whenever they can be and with the fewest moves, how good the plan is, that
nobody moves for nothing, the order of moves, and the printing. The tests compare the plans with
those of a plain search that scores every swap at every step. test/large.py checks the whole output
for 2,000 desks against a separate calculation.
