#!/usr/bin/env python3
"""Runs the built program on a large ward, and checks the promises against what it prints."""
import sys

sys.dont_write_bytecode = True
from helpers.checks import check
from helpers.program import report
from helpers.wards import make_ward

if __name__ == "__main__":
    ward = make_ward(halls=30)
    output = report(ward)
    old, new = check(ward, output)
    assert new >= old + 30, f"the worst-off room only went from {old} minutes to {new}"
    assert report(ward) == output, "the same file gave two timetables"
