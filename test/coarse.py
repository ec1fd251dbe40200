#!/usr/bin/env python3
"""Times the built program, $PROGRAM, on large offices where thousands of swaps save the same."""
import os
import random
import re
import subprocess
import time

from office_files import write

DESKS, PEOPLE = 10000, 8000
SECONDS = 15  # Each run takes about a tenth of this, or less.


def pairs(rng):
    return [(p, p + 1, 5) for p in range(0, PEOPLE, 2)]


def teams(rng):
    trips, start = [], 0
    while team := range(PEOPLE)[start : start + rng.randint(4, 14)]:
        start = team.stop
        trips += [(p, q, rng.randint(1, 20)) for p in team for q in team if p < q]
    return trips


def teams_with_visits(rng):
    visits = [(p, q, 1) for p in range(PEOPLE) for q in rng.sample(range(PEOPLE), 4) if p != q]
    return teams(rng) + visits


def help_desks(rng):
    return [(p, q, rng.randint(1, 5)) for p in range(20, PEOPLE) for q in rng.sample(range(20), 3)]


def plan(work, limit, buildings=2, spurs=(10,), in_order=False):
    """Returns the metres of walking in the plan for a row of buildings that are 100 m apart.

    The desks take turns to be each of `spurs` from their door. If people sit `in_order`, most
    colleagues are together already, so that the search soon runs out of swaps that save anything.
    """
    rng = random.Random(1)
    seats = rng.sample(range(DESKS), PEOPLE)
    if in_order:
        seats.sort()
    trips = work(rng)
    door = [desk * buildings // DESKS for desk in range(DESKS)]
    spur = [spurs[desk % len(spurs)] for desk in range(DESKS)]
    ways = [(f"B{b - 1}", f"B{b}", 100) for b in range(1, buildings)]
    ways += [(f"D{d}", f"B{door[d]}", spur[d]) for d in range(DESKS)]

    def distance(a, b):
        return spur[a] + 100 * abs(door[a] - door[b]) + spur[b]

    write("office", "desks", "desk features", ((f"D{d}", "") for d in range(DESKS)))
    write("office", "walkways", "from to metres", ways)
    people = ((f"P{p}", f"D{d}", "", "") for p, d in enumerate(seats))
    write("office", "people", "person desk needs fixed", people)
    write("office", "trips", "person colleague trips", ((f"P{p}", f"P{q}", n) for p, q, n in trips))

    started = time.monotonic()
    command = [os.environ["PROGRAM"], "office", "--moves", str(limit)]
    output = subprocess.check_output(command, text=True, timeout=SECONDS)
    print(f"{work.__name__} in {buildings}, --moves {limit}: {time.monotonic() - started:.2f} s")

    new = [int(desk) for desk in re.findall(r"^P\d+ +D(\d+)", output, re.MULTILINE)]
    assert len(set(new)) == PEOPLE, "everyone has their own desk"
    metres = sum(n * distance(new[p], new[q]) for p, q, n in trips)
    assert re.search(rf"Walking after +{metres:,}\.0 m", output), "the total is true"

    # A pair who only work with each other are stranded if two empty desks are nearer than theirs.
    if work is pairs and sum(a != b for a, b in zip(seats, new)) + 2 <= limit:
        empty = sorted(set(range(DESKS)) - set(new), key=lambda desk: (door[desk], spur[desk]))
        nearest = min(map(distance, empty, empty[1:]))
        assert all(distance(new[p], new[q]) <= nearest for p, q, _ in trips), "no pair is stranded"
    return metres


assert plan(pairs, 2000) == 400_000, "every pair shares a building"
plan(teams, 1000)
plan(pairs, PEOPLE, spurs=(1, 2))
plan(pairs, PEOPLE, buildings=2000, spurs=(1, 4, 2, 7, 3, 3, 5))
plan(teams_with_visits, 1000, in_order=True)
for work in (pairs, teams, help_desks):
    plan(work, 1000, buildings=1, spurs=(5, 10, 15))
    plan(work, 1000, buildings=5)
    plan(work, 1000, buildings=40)
