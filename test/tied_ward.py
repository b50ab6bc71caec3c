#!/usr/bin/env python3
"""Runs the built program on large wards with gaps, and checks them against what it prints."""
import json
import os
import re
import subprocess
import sys

sys.dont_write_bytecode = True
from large_ward import check, duration, make_ward, minute, minutes, report


def make_tied_ward(halls):
    """In each hall, pairs of chores whose windows open near one another are 20 to 45 minutes apart."""
    ward = make_ward(halls)
    for hall in range(halls):
        movable = [chore for chore in ward["chores"][hall::halls] if "window" in chore]
        movable.sort(key=lambda chore: minutes(chore["window"]).start)
        for first, then in zip(movable[::2], movable[1::2]):
            if minutes(then["window"]).start + 45 < minutes(first["window"]).stop:
                then["after"] = [{"chore": first["name"], "at_least": 20, "at_most": 45}]
    return ward


def check_gaps(ward, output):
    timetable, order = re.fullmatch(r"(?s)(.*)Order of chores\n\n(.*)\n\nLongest unbroken.*", output).groups()
    rows = [re.split(r"  +", line) for line in timetable.splitlines()[3:] if line]
    new_starts = {row[1]: minutes(row[0]).start for row in rows}
    old_starts = {row[1]: minute(row[3]) for row in rows}
    lengths = {chore["name"]: chore["minutes"] for chore in ward["chores"]}
    expected = [["First", "Then", "Gap", "Allowed"]]
    for chore in ward["chores"]:
        for entry in chore.get("after", []):
            first, then = entry["chore"], chore["name"]
            old, new = (starts[then] - starts[first] - lengths[first] for starts in (old_starts, new_starts))
            assert 20 <= old <= 45 and 20 <= new <= 45, then
            expected.append([first, then, duration(new), "0h 20m to 0h 45m"])
    assert len(expected) > 100 and [re.split(r"  +", line) for line in order.splitlines()] == expected


def check_long_loop_is_refused(count):
    """Forward and back in turn, the gaps go all the way round, and miss by just one minute."""
    chores = [
        {"name": f"Chore {c}", "at": ["A"], "decibels": 50, "minutes": 1, "window": "12:00-11:59"}
        for c in range(count)
    ]
    for c in range(1, count, 2):
        chores[c]["after"] = [{"chore": f"Chore {other % count}", "at_most": 0} for other in (c - 1, c + 1)]
    chores[1]["after"][0].update(at_least=1, at_most=1)
    ward = {"night": "12:00-11:59", "rooms": ["A"], "workers": [], "chores": chores}
    result = subprocess.run(
        [os.environ["PROGRAM"], "-"], input=json.dumps(ward), capture_output=True, text=True, timeout=60
    )
    assert (result.returncode, result.stdout) == (2, ""), result.stderr[:200]
    assert '"Chore 0", "Chore 1"' in result.stderr


if __name__ == "__main__":
    ward = make_tied_ward(halls=30)
    output = report(ward)
    old, new = check(ward, output)
    check_gaps(ward, output)
    assert new >= old + 30, f"the worst-off room only went from {old} minutes to {new}"
    check_long_loop_is_refused(10_000)
