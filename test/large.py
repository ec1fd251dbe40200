#!/usr/bin/env python3
"""Runs the built program, $PROGRAM, on a large office, and checks all that it prints.

Run it in an empty folder.
"""
import argparse
import os
import random
import re
import subprocess
import time

from office_files import write

DEFAULTS = dict(desks=2000, moves=200, colleagues=16, newcomers=0, leavers=0, closed=0)

parser = argparse.ArgumentParser(description=__doc__)
for option, default in DEFAULTS.items():
    parser.add_argument(f"--{option}", type=int, default=default, metavar="N")
options = parser.parse_args()
desk_count, limit = options.desks, options.moves
rng = random.Random(1)

# A floor is a grid of 10 by 5 pods of four desks, with a staircase at each end of its first row.
# Lengths are in tenths of a metre.
TO_POD, AISLE, STAIRS = 15, 50, 200


def pod(desk):
    return desk // 200, desk // 4 % 10, desk // 40 % 5


def distance(a, b):
    (floor_a, x_a, y_a), (floor_b, x_b, y_b) = pod(a), pod(b)
    if floor_a == floor_b:
        return 2 * TO_POD + AISLE * (abs(x_a - x_b) + abs(y_a - y_b))
    aisles = y_a + y_b + min(x_a + x_b, 18 - x_a - x_b)
    return 2 * TO_POD + AISLE * aisles + STAIRS * abs(floor_a - floor_b)


def walkways():
    for desk in range(desk_count):
        yield f"D{desk}", pod(desk), TO_POD
    for floor in range(pod(desk_count - 1)[0] + 1):
        for x in range(10):
            for y in range(5):
                if x > 0:
                    yield (floor, x - 1, y), (floor, x, y), AISLE
                if y > 0:
                    yield (floor, x, y - 1), (floor, x, y), AISLE
        if floor > 0:
            for x in (0, 9):
                yield (floor - 1, x, 0), (floor, x, 0), STAIRS


features = [
    {name for name, has in [("step-free", desk < 400), ("standing", desk % 5 == 0)] if has}
    for desk in range(desk_count)
]

# Teams of ten once sat together, but have drifted apart. One desk in twenty is empty.
desks = list(range(desk_count))
for a in rng.sample(range(desk_count), desk_count // 5):
    b = rng.randrange(desk_count)
    desks[a], desks[b] = desks[b], desks[a]
first = desks[: desk_count * 19 // 20]
people = range(len(first))
fixed = {p for p in people if rng.random() < 0.03}
needs = [{name for name in sorted(features[first[p]]) if rng.random() < 0.2} for p in people]
for p in rng.sample(sorted(set(people) - fixed), min(limit, desk_count) // 20):
    needs[p].add("step-free")

trips = []
for p in people:
    for _ in range(options.colleagues):
        in_team = rng.random() < 12 / max(options.colleagues, 16)
        q = p // 10 * 10 + rng.randrange(10) if in_team else rng.choice(people)
        if q != p and q in people:
            trips.append((p, q, rng.randint(1, 10 if in_team else 2)))

chosen = rng.sample(people, options.newcomers + options.leavers)
newcomers, leavers = set(chosen[:options.newcomers]), set(chosen[options.newcomers:])
closed = range(desk_count - options.closed, desk_count)  # From the top floor down.
fixed -= newcomers | {p for p in people if first[p] in closed}
remaining = [p for p in people if p not in leavers]
staff = set(remaining) - newcomers


def row_for(p):
    desk = "" if p in newcomers else f"D{first[p]}"
    return f"P{p}", desk, ";".join(needs[p]), "yes" * (p in fixed), "yes" * (p in leavers)


def desk_row(d):
    return f"D{d}", ";".join(features[d]), "yes" * (d in closed)


write("office", "desks", "desk features closed", map(desk_row, range(desk_count)))
write("office", "walkways", "from to metres", ((a, b, length / 10) for a, b, length in walkways()))
write("office", "trips", "person colleague trips", ((f"P{p}", f"P{q}", n) for p, q, n in trips))
write("office", "people", "person desk needs fixed leaving", map(row_for, people))

started = time.monotonic()
command = [os.environ["PROGRAM"], "office", "--moves", str(limit)]
output = subprocess.run(command, check=True, stdout=subprocess.PIPE, text=True).stdout
seconds = time.monotonic() - started
seating, order, summary = output.split("\n\n")

rows = re.findall(r"^P(\d+) +D(\d+)", seating, re.MULTILINE)
assert [int(p) for p, _ in rows] == remaining, "everyone but the leavers is listed once"
new = {int(p): int(desk) for p, desk in rows}
moved = sum(new[p] != first[p] for p in staff)
assert len(set(new.values())) == len(new), "nobody shares a desk"
assert all(needs[p] <= features[new[p]] for p in remaining), "every need is met"
assert all(new[p] == first[p] for p in fixed - leavers), "fixed people stay put"
assert not any(desk in closed for desk in new.values()), "nobody has a closed desk"
assert moved <= limit, "the limit is kept"

occupant = {first[p]: p for p in staff | leavers}
for line in order.splitlines()[1:]:
    p = int(re.search(r"P(\d+)", line)[1])
    if left := re.search(r"(?:from|clears) D(\d+)", line):
        assert occupant.pop(int(left[1])) == p, line
    if taken := re.search(r"(?:to|at) D(\d+)", line):
        assert int(taken[1]) not in closed, line
        assert occupant.setdefault(int(taken[1]), p) == p, line
assert occupant == {new[p]: p for p in remaining}, "the moves end in the plan"


def walking(desk_of, among):
    return sum(n * distance(desk_of[p], desk_of[q]) for p, q, n in trips if {p, q} <= among)


before, after, in_all = walking(first, staff), walking(new, staff), walking(new, staff | newcomers)
printed = [int(re.search(r"\d+", line)[0]) for line in re.sub(r"[,.]", "", summary).splitlines()]
with_newcomers = [in_all - after, in_all] if newcomers else []
assert printed == [before, after, abs(before - after), *with_newcomers, moved], summary
assert ("Walking added" in summary) == (after > before), summary
assert after <= before or closed, "only closed desks add walking to this office"
if vars(options) == DEFAULTS:
    assert after < 0.8 * before, "the plan is a good deal better"

# With many more, no seating is much better.
if newcomers and options.colleagues == DEFAULTS["colleagues"]:
    assert in_all < 0.8 * walking(first, staff | newcomers), "the newcomers are seated well"

saved = 1 - after / before if before else 0
print(f"{desk_count} desks, {moved} moved, {saved:.2%} saved, in {seconds:.2f} s")
