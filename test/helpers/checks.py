"""Checks a printed report against its ward, which has to come from make_ward or make_tied_ward."""
import re

from .reports import chore_name, duration
from .wards import NIGHT_MINUTES, clock, minute, minutes


def hears(room, chore):
    halls_apart = abs(int(room.split()[1]) // 4 - int(chore["at"][0].split()[1]))
    return chore["decibels"] - 20 - 10 * halls_apart >= 40


def minutes_away(worker):
    off_shift = set(range(NIGHT_MINUTES)) - set(minutes(worker["shift"]))
    return off_shift.union(*map(minutes, worker["breaks"]))


def longest_quiet(room, chores, starts):
    """Returns the earliest of the room's longest stretches, as a range of minutes."""
    night = ["."] * NIGHT_MINUTES
    for name, start in starts.items():
        if hears(room, chores[name]):
            night[start:start + chores[name]["minutes"]] = "#" * chores[name]["minutes"]
    return max((range(*silence.span()) for silence in re.finditer(r"\.+", "".join(night))), key=len)


def stretch_cells(stretch):
    return [duration(len(stretch)), f"{clock(stretch.start)}-{clock(stretch.stop)}"]


def in_minutes(starts):
    return {name: minute(time) for name, time in starts.items()}


def check_timetable(ward, report):
    chores = {chore["name"]: chore for chore in ward["chores"]}
    skills = {worker["name"]: worker["skills"] for worker in ward["workers"]}
    busy = {worker["name"]: minutes_away(worker) for worker in ward["workers"]}
    for row in report.chores:
        name, span = chore_name(row), minutes(row.time)
        chore = chores[name]
        assert row.time == f"{clock(span.start)}-{clock(span.stop)}", name
        assert len(span) == chore["minutes"] and chore["skill"] in skills[row.worker], name
        if "fixed" in chore:
            assert clock(span.start) == row.old_start == chore["fixed"], name
        else:
            assert set(span) <= set(minutes(chore["window"])), name
        assert busy[row.worker].isdisjoint(span), name
        assert row.heard_in == (", ".join(room for room in ward["rooms"] if hears(room, chore)) or "-"), name
        busy[row.worker].update(span)

    starts = list(in_minutes(report.new_starts()).values())
    assert len(report.chores) == len(starts) == len(chores)
    assert starts == sorted(starts)


def check_quiet(ward, report):
    chores = {chore["name"]: chore for chore in ward["chores"]}
    old, new = (
        [longest_quiet(room, chores, starts) for room in ward["rooms"]]
        for starts in (in_minutes(report.old_starts()), in_minutes(report.new_starts()))
    )
    printed = [[row.room, row.old_quiet, row.old_times, row.new_quiet, row.new_times] for row in report.rooms]
    assert printed == [[room, *stretch_cells(a), *stretch_cells(b)] for room, a, b in zip(ward["rooms"], old, new)]
    assert (report.least_old, report.least_new) == (min(map(len, old)), min(map(len, new)))


def check_gaps(ward, report):
    """Both plans keep the limits of each `after` entry, and "Order of chores" has a row for it."""
    plans = in_minutes(report.old_starts()), in_minutes(report.new_starts())
    lengths = {chore["name"]: chore["minutes"] for chore in ward["chores"]}
    expected = []
    for chore in ward["chores"]:
        for entry in chore.get("after", []):
            first, then = entry["chore"], chore["name"]
            least, most = entry.get("at_least", 0), entry.get("at_most")
            old, new = (starts[then] - starts[first] - lengths[first] for starts in plans)
            assert least <= min(old, new) and (most is None or max(old, new) <= most), then
            limit = "or more" if most is None else f"to {duration(most)}"
            expected.append([first, then, duration(new), f"{duration(least)} {limit}"])
    assert [[row.first, row.then, row.gap, row.allowed] for row in report.gaps] == expected


def check_report(ward, report):
    check_timetable(ward, report)
    check_quiet(ward, report)
    check_gaps(ward, report)
