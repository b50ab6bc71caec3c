#!/usr/bin/env python3
"""Runs the built program on a large ward, and checks the promises against what it prints."""
import sys

sys.dont_write_bytecode = True
from helpers.checks import check_report
from helpers.program import report
from helpers.wards import make_ward

if __name__ == "__main__":
    ward = make_ward(halls=30)
    printed = report(ward)
    check_report(ward, printed)
    old, new = printed.least_old, printed.least_new
    assert new >= old + 30, f"the worst-off room only went from {old} minutes to {new}"
    assert report(ward).text == printed.text, "the same file gave two timetables"
