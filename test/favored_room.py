#!/usr/bin/env python3
"""Favors rooms of large wards, and compares each report with the one without the option."""
import sys

sys.dont_write_bytecode = True
from helpers.checks import check_report
from helpers.program import report
from helpers.reports import minutes_in
from helpers.wards import make_tied_ward, make_ward


def check_other_rooms_are_left_alone():
    """Rooms P and Q have their own worker, and no link to the thirty halls."""
    ward = make_ward(halls=30)
    ward["rooms"] += ["P", "Q"]
    ward["workers"].append({"name": "Own worker", "skills": ["own"]})
    own = {"decibels": 65, "minutes": 10, "skill": "own"}
    ward["chores"] += [
        {"name": "At P", "at": ["P"], "fixed": "21:00", **own},
        {"name": "At Q", "at": ["Q"], "fixed": "03:00", **own},
        {"name": "At both", "at": ["P", "Q"], "window": "23:00-05:00", **own},
    ]
    usual, favored = report(ward), report(ward, "--favor", "P")
    assert favored.favor_line.startswith("P was favored, and gets 7h 50m")
    assert (usual.room("P").new_quiet, usual.room("P").new_times) == ("7h 40m", "21:10-04:50")
    before, after = ([row for row in printed.chores if row.label.startswith("Chore ")] for printed in (usual, favored))
    assert len(before) == 300 and after == before


def check_room_gains_on_a_tied_ward():
    ward = make_tied_ward(halls=30)
    usual = report(ward)

    # This is the room that loses most to the others under the usual plan, or gains least.
    before = min(usual.rooms, key=lambda row: minutes_in(row.new_quiet) - minutes_in(row.old_quiet))
    favored = report(ward, "--favor", before.room)
    check_report(ward, favored)
    assert len(favored.gaps) >= 100
    assert favored.least_new >= favored.least_old and favored.old_starts() == usual.old_starts()

    after = favored.room(before.room)
    assert minutes_in(after.new_quiet) >= minutes_in(after.old_quiet), after.line
    assert minutes_in(after.new_quiet) > minutes_in(before.new_quiet), f"{before.line} became {after.line}"
    assert favored.favor_line == (
        f"{after.room} was favored, and gets {after.new_quiet} of unbroken quiet, "
        f"against {after.old_quiet} under the old plan."
    )


if __name__ == "__main__":
    check_other_rooms_are_left_alone()
    check_room_gains_on_a_tied_ward()
