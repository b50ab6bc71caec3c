#!/usr/bin/env python3
"""Favors rooms of large wards, and compares each report with the one without the option."""
import re
import sys

sys.dont_write_bytecode = True
from helpers.checks import check, check_gaps, duration
from helpers.program import report
from helpers.wards import make_tied_ward, make_ward


def quiet_by_room(output):
    """Each room's longest quiet, in minutes, under the old plan and the new one."""
    rows = re.findall(r"(?m)^(Room \d+) +(\d+)h (\d+)m  \S+ +(\d+)h (\d+)m", output)
    return {room: (int(h1) * 60 + int(m1), int(h2) * 60 + int(m2)) for room, h1, m1, h2, m2 in rows}


def old_starts(output):
    rows = [re.split(r"  +", line) for line in output.splitlines() if re.match(r"\d\d:\d\d-", line)]
    return {row[1]: row[3] for row in rows}


def check_other_rooms_are_left_alone():
    """Rooms P and Q have their own worker, and no link to the thirty halls."""
    ward = make_ward(halls=30)
    ward["rooms"] += ["P", "Q"]
    ward["workers"].append({"name": "Own worker", "skills": ["own"]})
    own = {"decibels": 65, "minutes": 10, "skill": "own"}
    ward["chores"] += [
        {"name": "At P", "at": ["P"], "fixed": "21:00", **own},
        {"name": "At Q", "at": ["Q"], "fixed": "03:00", **own},
        {"name": "At both", "at": ["P", "Q"], "window": "23:00-05:00", **own},
    ]
    usual, favored = report(ward), report(ward, "--favor", "P")
    assert "P was favored, and gets 7h 50m" in favored and re.search(r"(?m)^P .*  7h 40m  21:10-04:50 ", usual)
    before, after = (re.findall(r"(?m)^\S+  Chore .*", output) for output in (usual, favored))
    assert len(before) == 300 and after == before


if __name__ == "__main__":
    check_other_rooms_are_left_alone()
    ward = make_tied_ward(halls=30)
    usual = report(ward)
    before = quiet_by_room(usual)

    # This is the room that loses most to the others under the usual plan, or gains least.
    room = min(before, key=lambda name: before[name][1] - before[name][0])
    output = report(ward, "--favor", room)
    least_old, least_new = check(ward, output)
    check_gaps(ward, output)
    assert least_new >= least_old and old_starts(output) == old_starts(usual)

    old, new = quiet_by_room(output)[room]
    assert new >= old and new > before[room][1], f"{room} went from {before[room]} to {new}"
    assert output.endswith(
        f"{room} was favored, and gets {duration(new)} of unbroken quiet, against {duration(old)} under the old plan.\n"
    )
