#!/usr/bin/env python3
"""Times the built program on a ward in which every room hears every chore."""
import sys

sys.dont_write_bytecode = True
from helpers.program import processor_seconds
from helpers.wards import make_open_ward, make_ward

if __name__ == "__main__":
    # Both wards have 300 chores. Comparing them keeps the machine's speed out of it.
    along_halls = processor_seconds(make_ward(halls=30))
    in_one_hall = processor_seconds(make_open_ward(chores=300, rooms=10, workers=20))
    print(f"{in_one_hall:.0f} s in one hall, and {along_halls:.0f} s along thirty")
    assert in_one_hall <= 6 * along_halls
