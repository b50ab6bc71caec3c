#!/usr/bin/env python3
"""Runs the built program on large wards with gaps, and checks them against what it prints."""
import sys

sys.dont_write_bytecode = True
from helpers.checks import check_report
from helpers.program import report, run
from helpers.wards import make_tied_ward


def check_long_loop_is_refused(count):
    """Forward and back in turn, the gaps go all the way round, and miss by just one minute."""
    chores = [
        {"name": f"Chore {c}", "at": ["A"], "decibels": 50, "minutes": 1, "window": "12:00-11:59"}
        for c in range(count)
    ]
    for c in range(1, count, 2):
        chores[c]["after"] = [{"chore": f"Chore {other % count}", "at_most": 0} for other in (c - 1, c + 1)]
    chores[1]["after"][0].update(at_least=1, at_most=1)
    ward = {"night": "12:00-11:59", "rooms": ["A"], "workers": [], "chores": chores}
    result = run(ward, timeout=60)
    assert (result.returncode, result.stdout) == (2, ""), result.stderr[:200]
    assert '"Chore 0", "Chore 1"' in result.stderr


if __name__ == "__main__":
    ward = make_tied_ward(halls=30)
    printed = report(ward)
    check_report(ward, printed)
    assert len(printed.gaps) >= 100
    old, new = printed.least_old, printed.least_new
    assert new >= old + 30, f"the worst-off room only went from {old} minutes to {new}"
    check_long_loop_is_refused(10_000)
