#!/usr/bin/env python3
"""Times the built program, $PROGRAM, on large offices where thousands of swaps save the same."""
import os
import random
import re
import subprocess
import time

DESKS, PEOPLE = 10000, 8000
SECONDS = 15  # Each run takes about a tenth of this, or less.


def pairs(rng):
    return [(p, p + 1, 5) for p in range(0, PEOPLE, 2)]


def teams(rng):
    trips, start = [], 0
    while team := range(PEOPLE)[start : start + rng.randint(4, 14)]:
        start = team.stop
        trips += [(p, q, rng.randint(1, 20)) for p in team for q in team if p < q]
    return trips


def write(name, *rows):
    with open(f"office/{name}.csv", "w") as file:
        file.write("\n".join(rows) + "\n")


def plan(work, limit):
    """Returns the metres of walking in the plan for two buildings that are 100 m apart."""
    rng = random.Random(1)
    seats = rng.sample(range(DESKS), PEOPLE)
    trips = work(rng)
    door = [desk * 2 // DESKS for desk in range(DESKS)]

    os.makedirs("office", exist_ok=True)
    write("desks", "desk,features", *(f"D{d}," for d in range(DESKS)))
    write("walkways", "from,to,metres", "B0,B1,100", *(f"D{d},B{door[d]},10" for d in range(DESKS)))
    write("people", "person,desk,needs,fixed", *(f"P{p},D{d},," for p, d in enumerate(seats)))
    write("trips", "person,colleague,trips", *(f"P{p},P{q},{n}" for p, q, n in trips))

    started = time.monotonic()
    command = [os.environ["PROGRAM"], "office", "--moves", str(limit)]
    output = subprocess.check_output(command, text=True, timeout=SECONDS)
    print(f"{work.__name__}, --moves {limit}: {time.monotonic() - started:.2f} s")

    new = [int(desk) for desk in re.findall(r"^P\d+ +D(\d+)", output, re.MULTILINE)]
    assert len(set(new)) == PEOPLE, "everyone has their own desk"
    metres = sum(n * (20 + 100 * abs(door[new[p]] - door[new[q]])) for p, q, n in trips)
    assert re.search(rf"Walking after +{metres:,}\.0 m", output), "the total is true"
    return metres


assert plan(pairs, 2000) == 400_000, "every pair shares a building"
plan(teams, 1000)
