#!/usr/bin/env python3
"""Runs the built program on a large ward, and checks the promises against what it prints."""
import json
import os
import random
import re
import subprocess

NIGHT_BEGINS, NIGHT_MINUTES = 21 * 60, 600


def clock(minute):
    return "%02d:%02d" % divmod((NIGHT_BEGINS + minute) % 1440, 60)


def minute(time):
    return (int(time[:2]) * 60 + int(time[3:]) - NIGHT_BEGINS) % 1440


def minutes(period):
    return range(*map(minute, period.split("-")))


def make_worker(number, first_break):
    """Each has two breaks and two skills, and every third one comes late and leaves early."""
    margin = 45 if number % 3 == 0 else 0
    return {
        "name": f"Worker {number}", "skills": ["first aid", f"skill {number % 2}"],
        "shift": f"{clock(margin)}-{clock(NIGHT_MINUTES - margin)}",
        "breaks": [f"{clock(at)}-{clock(at + 30)}" for at in (first_break, first_break - 150)],
    }


def make_ward(halls):
    """A row of halls. Each has four rooms and ten chores, and there's a worker for every two."""
    rng = random.Random(1)
    links = [{"between": [f"Hall {h - 1}", f"Hall {h}"], "loss_db": 10} for h in range(1, halls)]
    links += [{"between": [f"Hall {r // 4}", f"Room {r}"], "loss_db": 20} for r in range(4 * halls)]
    workers = [make_worker(w, first_break=rng.randrange(200, 400)) for w in range(halls // 2)]
    chores = []
    for c in range(10 * halls):
        opens = rng.randrange(400)
        closes = min(opens + rng.randrange(120, 500), NIGHT_MINUTES)
        chores.append({
            "name": f"Chore {c}", "at": [f"Hall {c % halls}"], "decibels": rng.choice([55, 60, 65, 70]),
            "minutes": rng.randrange(5, 20), "skill": f"skill {rng.randrange(2)}",
            **({"fixed": clock(opens)} if c % 23 == 0 else {"window": f"{clock(opens)}-{clock(closes)}"}),
        })
    return {
        "night": f"{clock(0)}-{clock(NIGHT_MINUTES)}", "rooms": [f"Room {r}" for r in range(4 * halls)],
        "places": [f"Hall {h}" for h in range(halls)], "links": links, "workers": workers, "chores": chores,
    }


def hears(room, chore):
    halls_apart = abs(int(room.split()[1]) // 4 - int(chore["at"][0].split()[1]))
    return chore["decibels"] - 20 - 10 * halls_apart >= 40


def minutes_away(worker):
    off_shift = set(range(NIGHT_MINUTES)) - set(minutes(worker["shift"]))
    return off_shift.union(*map(minutes, worker["breaks"]))


def longest_quiet(room, chores, starts):
    """Returns the earliest of the room's longest stretches, as a range of minutes."""
    night = ["."] * NIGHT_MINUTES
    for name, start in starts.items():
        if hears(room, chores[name]):
            night[start:start + chores[name]["minutes"]] = "#" * chores[name]["minutes"]
    return max((range(*silence.span()) for silence in re.finditer(r"\.+", "".join(night))), key=len)


def duration(total):
    return "%dh %02dm" % divmod(total, 60)


def stretch_cells(stretch):
    return [duration(len(stretch)), f"{clock(stretch.start)}-{clock(stretch.stop)}"]


def check(ward, output):
    """Returns the worst-off room's longest quiet under the old plan and the new one."""
    rows = [re.split(r"  +", line) for line in output.splitlines()]
    timetable = [row for row in rows if re.fullmatch(r"\d\d:\d\d-\d\d:\d\d", row[0])]
    chores = {chore["name"]: chore for chore in ward["chores"]}
    skills = {worker["name"]: worker["skills"] for worker in ward["workers"]}
    busy = {worker["name"]: minutes_away(worker) for worker in ward["workers"]}
    old_starts, new_starts = {}, {}
    for period, label, worker, old_start, heard_in in timetable:
        name, span = label.removesuffix(" (fixed)"), minutes(period)
        chore = chores[name]
        assert len(span) == chore["minutes"] and chore["skill"] in skills[worker], name
        if "fixed" in chore:
            assert clock(span.start) == old_start == chore["fixed"], name
        else:
            assert set(span) <= set(minutes(chore["window"])), name
        assert busy[worker].isdisjoint(span), name
        assert heard_in == (", ".join(room for room in ward["rooms"] if hears(room, chore)) or "-"), name
        busy[worker].update(span)
        old_starts[name], new_starts[name] = minute(old_start), span.start

    assert len(timetable) == len(new_starts) == len(chores)
    assert list(new_starts.values()) == sorted(new_starts.values())

    old = [longest_quiet(room, chores, old_starts) for room in ward["rooms"]]
    new = [longest_quiet(room, chores, new_starts) for room in ward["rooms"]]
    printed = [row[:5] for row in rows if row[0] in ward["rooms"]]
    assert printed == [[room, *stretch_cells(a), *stretch_cells(b)] for room, a, b in zip(ward["rooms"], old, new)]

    least_old, least_new = min(map(len, old)), min(map(len, new))
    assert f"gets {duration(least_new)} of unbroken quiet, against {duration(least_old)} under" in output
    return least_old, least_new


def report(ward, *options):
    return subprocess.run(
        [os.environ["PROGRAM"], *options, "-"],
        input=json.dumps(ward), stdout=subprocess.PIPE, text=True, check=True,
    ).stdout


if __name__ == "__main__":
    ward = make_ward(halls=30)
    output = report(ward)
    old, new = check(ward, output)
    assert new >= old + 30, f"the worst-off room only went from {old} minutes to {new}"
    assert report(ward) == output, "the same file gave two timetables"
