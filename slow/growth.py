#!/usr/bin/env python3
"""Checks that the time grows no faster than the ward. Run it on an idle machine, after `stet build`:

    PROGRAM=tmp/main slow/growth.py
"""
import pathlib
import sys

sys.dont_write_bytecode = True
sys.path.insert(0, str(pathlib.Path(__file__).parent.parent / "test"))
from helpers.program import processor_seconds
from helpers.wards import make_open_ward

FACTOR = 4
SMALL = {"chores": 100, "rooms": 8, "workers": 6}

if __name__ == "__main__":
    base = processor_seconds(make_open_ward(**SMALL))
    ratios = []
    # More chores need more workers.
    for grown in (["rooms"], ["workers"], ["chores", "workers"]):
        ward = make_open_ward(**{**SMALL, **{size: FACTOR * SMALL[size] for size in grown}})
        ratios.append(processor_seconds(ward) / base)
        print(f"{FACTOR} times the {' and '.join(grown)}: {ratios[-1]:.1f} times as long")
    assert max(ratios) <= FACTOR
