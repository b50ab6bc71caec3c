"""Checks a printed report against its ward, which has to come from make_ward or make_tied_ward."""
import re

from .wards import NIGHT_MINUTES, clock, minute, minutes


def hears(room, chore):
    halls_apart = abs(int(room.split()[1]) // 4 - int(chore["at"][0].split()[1]))
    return chore["decibels"] - 20 - 10 * halls_apart >= 40


def minutes_away(worker):
    off_shift = set(range(NIGHT_MINUTES)) - set(minutes(worker["shift"]))
    return off_shift.union(*map(minutes, worker["breaks"]))


def longest_quiet(room, chores, starts):
    """Returns the earliest of the room's longest stretches, as a range of minutes."""
    night = ["."] * NIGHT_MINUTES
    for name, start in starts.items():
        if hears(room, chores[name]):
            night[start:start + chores[name]["minutes"]] = "#" * chores[name]["minutes"]
    return max((range(*silence.span()) for silence in re.finditer(r"\.+", "".join(night))), key=len)


def duration(total):
    return "%dh %02dm" % divmod(total, 60)


def stretch_cells(stretch):
    return [duration(len(stretch)), f"{clock(stretch.start)}-{clock(stretch.stop)}"]


def check(ward, output):
    """Returns the worst-off room's longest quiet under the old plan and the new one."""
    rows = [re.split(r"  +", line) for line in output.splitlines()]
    timetable = [row for row in rows if re.fullmatch(r"\d\d:\d\d-\d\d:\d\d", row[0])]
    chores = {chore["name"]: chore for chore in ward["chores"]}
    skills = {worker["name"]: worker["skills"] for worker in ward["workers"]}
    busy = {worker["name"]: minutes_away(worker) for worker in ward["workers"]}
    old_starts, new_starts = {}, {}
    for period, label, worker, old_start, heard_in in timetable:
        name, span = label.removesuffix(" (fixed)"), minutes(period)
        chore = chores[name]
        assert len(span) == chore["minutes"] and chore["skill"] in skills[worker], name
        if "fixed" in chore:
            assert clock(span.start) == old_start == chore["fixed"], name
        else:
            assert set(span) <= set(minutes(chore["window"])), name
        assert busy[worker].isdisjoint(span), name
        assert heard_in == (", ".join(room for room in ward["rooms"] if hears(room, chore)) or "-"), name
        busy[worker].update(span)
        old_starts[name], new_starts[name] = minute(old_start), span.start

    assert len(timetable) == len(new_starts) == len(chores)
    assert list(new_starts.values()) == sorted(new_starts.values())

    old = [longest_quiet(room, chores, old_starts) for room in ward["rooms"]]
    new = [longest_quiet(room, chores, new_starts) for room in ward["rooms"]]
    printed = [row[:5] for row in rows if row[0] in ward["rooms"]]
    assert printed == [[room, *stretch_cells(a), *stretch_cells(b)] for room, a, b in zip(ward["rooms"], old, new)]

    least_old, least_new = min(map(len, old)), min(map(len, new))
    assert f"gets {duration(least_new)} of unbroken quiet, against {duration(least_old)} under" in output
    return least_old, least_new


def check_gaps(ward, output):
    timetable, order = re.fullmatch(r"(?s)(.*)Order of chores\n\n(.*)\n\nLongest unbroken.*", output).groups()
    rows = [re.split(r"  +", line) for line in timetable.splitlines()[3:] if line]
    new_starts = {row[1]: minutes(row[0]).start for row in rows}
    old_starts = {row[1]: minute(row[3]) for row in rows}
    lengths = {chore["name"]: chore["minutes"] for chore in ward["chores"]}
    expected = [["First", "Then", "Gap", "Allowed"]]
    for chore in ward["chores"]:
        for entry in chore.get("after", []):
            first, then = entry["chore"], chore["name"]
            old, new = (starts[then] - starts[first] - lengths[first] for starts in (old_starts, new_starts))
            assert 20 <= old <= 45 and 20 <= new <= 45, then
            expected.append([first, then, duration(new), "0h 20m to 0h 45m"])
    assert len(expected) > 100 and [re.split(r"  +", line) for line in order.splitlines()] == expected
