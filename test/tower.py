"""Writes the office that the program was tuned on: a tower that's being reshuffled.

Usage: python3 tower.py FOLDER [SEED [DESKS]]
"""
import random
import sys

from office_files import write

DESKS_PER_FLOOR = 250


def write_tower(folder, seed=1, desk_count=5000):
    rng = random.Random(seed)
    desks, walkways = [], []

    # A floor has two corridors, which meet at a staircase at each end and at the lift. Pods of four
    # or six desks lie along them. Lengths are in tenths of a metre.
    for floor in range(-(-desk_count // DESKS_PER_FLOOR)):
        pods, left = [], min(DESKS_PER_FLOOR, desk_count - len(desks))
        while left > 0:
            pods.append(min(left, rng.choice([4, 6])))
            left -= pods[-1]
        for side, row in (("north", pods[::2]), ("south", pods[1::2])):
            last = f"west stairs {floor}"
            for n, size in enumerate(row):
                door, pod = f"{floor} {side} {n}", f"pod {floor} {side} {n}"
                walkways += [(last, door, rng.randint(35, 60)), (door, pod, rng.randint(15, 30))]
                if n == len(row) // 2:
                    walkways.append((door, f"lift {floor}", rng.randint(60, 90)))
                shared = [f for f, share in (("step-free", 0.4), ("quiet", 0.2)) if rng.random() < share]
                for seat in range(size):
                    name = f"{floor:02}-{side[0].upper()}{n:02}{'abcdef'[seat]}"
                    desks.append((name, shared + ["standing"] * (rng.random() < 0.15)))
                    walkways.append((name, pod, rng.randint(8, 25)))
                last = door
            walkways.append((last, f"east stairs {floor}", rng.randint(35, 60)))
        if floor > 0:
            for way, length in (("west stairs", 180), ("east stairs", 180), ("lift", 250)):
                walkways.append((f"{way} {floor - 1}", f"{way} {floor}", length))

    # Teams once sat together, but a fifth of the people have since been scattered.
    seats = sorted(rng.sample(range(desk_count), desk_count * 11 // 12))
    people = range(len(seats))
    strays = rng.sample(people, len(seats) // 5)
    for p, seat in zip(strays, rng.sample([seats[p] for p in strays], len(strays))):
        seats[p] = seat

    trips, start = [], 0
    while start < len(seats):
        team = people[start : start + rng.randint(4, 14)]
        start = team.stop
        trips += [(p, q, rng.randint(1, 20)) for p in team for q in team if p != q and rng.random() < 0.71]
    for p in people:
        trips += [(p, q, rng.randint(1, 3)) for q in rng.sample(people, 4) if q != p]
    trips.sort(key=lambda row: row[0])

    fixed = set(rng.sample(people, len(seats) // 25))
    suited = [p for p in people if desks[seats[p]][1]]
    needs = {p: rng.choice(desks[seats[p]][1]) for p in rng.sample(suited, len(seats) // 22)}
    others = [p for p in people if p not in fixed and p not in needs and len(desks[seats[p]][1]) < 3]
    for p in rng.sample(others, desk_count // 250):
        needs[p] = rng.choice([f for f in ("step-free", "quiet", "standing") if f not in desks[seats[p]][1]])

    write(folder, "desks", "desk features", ((name, "; ".join(features)) for name, features in desks))
    write(folder, "walkways", "from to metres", ((a, b, length / 10) for a, b, length in walkways))
    named_trips = ((f"Person {p}", f"Person {q}", n) for p, q, n in trips)
    write(folder, "trips", "person colleague trips", named_trips)
    write(
        folder,
        "people",
        "person desk needs fixed",
        ((f"Person {p}", desks[seats[p]][0], needs.get(p, ""), "yes" * (p in fixed)) for p in people),
    )


if __name__ == "__main__":
    write_tower(sys.argv[1], *map(int, sys.argv[2:]))
