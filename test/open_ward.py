#!/usr/bin/env python3
"""Times the built program on a ward in which every room hears every chore."""
import os
import random
import sys

sys.dont_write_bytecode = True
from large_ward import NIGHT_MINUTES, clock, make_ward, report


def make_open_ward(chores, rooms, workers):
    """The chores are all in one hall, and each has to be done within 280 minutes."""
    rng = random.Random(1)
    names = [f"Room {r}" for r in range(rooms)]
    return {
        "night": f"{clock(0)}-{clock(NIGHT_MINUTES)}", "rooms": names, "places": ["Hall"],
        "links": [{"between": ["Hall", room], "loss_db": 5} for room in names],
        "workers": [{"name": f"Worker {w}"} for w in range(workers)],
        "chores": [
            {"name": f"Chore {c}", "at": ["Hall"], "decibels": 60, "minutes": rng.randint(5, 15),
             "window": f"{clock(opens)}-{clock(opens + 280)}"}
            for c, opens in enumerate(rng.choices(range(200), k=chores))
        ],
    }


def processor_seconds(ward):
    before = os.times().children_user
    report(ward)
    return os.times().children_user - before


if __name__ == "__main__":
    # Both wards have 300 chores. Comparing them keeps the machine's speed out of it.
    along_halls = processor_seconds(make_ward(halls=30))
    in_one_hall = processor_seconds(make_open_ward(chores=300, rooms=10, workers=20))
    print(f"{in_one_hall:.0f} s in one hall, and {along_halls:.0f} s along thirty")
    assert in_one_hall <= 6 * along_halls
