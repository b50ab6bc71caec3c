#!/usr/bin/env python3
"""Checks that one room's burst moves, though a large ward has hundreds of rooms that are worse off."""
import sys

sys.dont_write_bytecode = True
from helpers.program import report
from helpers.wards import make_ward

if __name__ == "__main__":
    ward = make_ward(halls=60)
    ward["rooms"] += ["P", "Q"]
    ward["workers"] += [{"name": f"Porter {w}", "skills": ["own"]} for w in range(4)]
    ward["chores"] += [
        {"name": f"Own {c}", "at": ["P", "Q"] if c % 2 else ["P"], "decibels": 65, "minutes": 5,
         "window": "00:00-05:00", "skill": "own"}
        for c in range(48)
    ]
    row = report(ward).room("P")
    assert (row.old_quiet, row.old_times) == ("6h 00m", "01:00-07:00"), row.line
    assert (row.new_quiet, row.new_times, row.change) == ("7h 00m", "21:00-04:00", "+1h 00m"), row.line
