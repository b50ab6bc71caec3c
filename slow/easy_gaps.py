#!/usr/bin/env python3
"""Checks that two easy gaps cost a ward of 3,000 chores little time or quiet. Run it after `stet build`:

    PROGRAM=tmp/main slow/easy_gaps.py
"""
import pathlib
import sys
import time

sys.dont_write_bytecode = True
sys.path.insert(0, str(pathlib.Path(__file__).parent.parent / "test"))
from helpers.program import report
from helpers.reports import duration
from helpers.wards import make_ward


def with_cleaner(has_gaps):
    """The cleaner sweeps and mops twice. With the gaps, each mopping follows its sweeping at once."""
    ward = make_ward(halls=300)
    ward["workers"].append({"name": "Cleaner", "skills": ["mop"]})
    cleaning = {"at": ["Hall 0"], "decibels": 65, "minutes": 5, "window": "21:00-07:00", "skill": "mop"}
    for side in "AB":
        after = [{"chore": f"Sweep {side}", "at_most": 0}] if has_gaps else []
        ward["chores"] += [{"name": f"Sweep {side}", **cleaning}, {"name": f"Mop {side}", **cleaning, "after": after}]
    return ward


def seconds_and_least_quiet(ward):
    """It fails if there's no old plan, since only a report with one can be read."""
    began = time.monotonic()
    printed = report(ward)
    seconds = time.monotonic() - began
    print(f"{seconds:.0f} s: the worst-off room gets {duration(printed.least_new)}, against {duration(printed.least_old)}")
    return seconds, printed.least_new


if __name__ == "__main__":
    plain_seconds, plain_quiet = seconds_and_least_quiet(with_cleaner(has_gaps=False))
    seconds, quiet = seconds_and_least_quiet(with_cleaner(has_gaps=True))
    assert seconds <= 1.3 * plain_seconds and quiet >= plain_quiet - 5
