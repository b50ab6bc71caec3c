#!/usr/bin/env python3
"""Favors a room of a large ward with gaps, and compares the report with the one without the option."""
import re
import sys

sys.dont_write_bytecode = True
from large_ward import check, duration, report
from tied_ward import check_gaps, make_tied_ward


def quiet_by_room(output):
    """Each room's longest quiet, in minutes, under the old plan and the new one."""
    rows = re.findall(r"(?m)^(Room \d+) +(\d+)h (\d+)m  \S+ +(\d+)h (\d+)m", output)
    return {room: (int(h1) * 60 + int(m1), int(h2) * 60 + int(m2)) for room, h1, m1, h2, m2 in rows}


def old_starts(output):
    rows = [re.split(r"  +", line) for line in output.splitlines() if re.match(r"\d\d:\d\d-", line)]
    return {row[1]: row[3] for row in rows}


if __name__ == "__main__":
    ward = make_tied_ward(halls=30)
    usual = report(ward)
    before = quiet_by_room(usual)

    # This is the room that loses most to the others under the usual plan, or gains least.
    room = min(before, key=lambda name: before[name][1] - before[name][0])
    output = report(ward, "--favor", room)
    least_old, least_new = check(ward, output)
    check_gaps(ward, output)
    assert least_new >= least_old and old_starts(output) == old_starts(usual)

    old, new = quiet_by_room(output)[room]
    assert new >= old and new > before[room][1], f"{room} went from {before[room]} to {new}"
    assert output.endswith(
        f"{room} was favored, and gets {duration(new)} of unbroken quiet, against {duration(old)} under the old plan.\n"
    )
