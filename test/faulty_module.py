#!/usr/bin/env python3
"""Runs a copy of the built program with faults put into the old module, which a fake can't show."""
import json
import os
import pathlib
import shutil
import subprocess

WARD = {
    "night": "22:00-06:00", "rooms": ["Room 1"], "places": ["Hall"], "workers": [{"name": "Ana"}],
    "links": [{"between": ["Hall", "Room 1"], "loss_db": 10}],
    "chores": [{"name": "Bins", "at": ["Hall"], "decibels": 60, "minutes": 10, "window": "22:00-23:00"}],
}

# Each is the body of a function.
FAILURES = ["raise KeyError('x')", "return faulty()", "sys.exit('no settings')", "os._exit(9)", "return None"]
IMPOSSIBLE_NUMBERS = ["-1", "900", "1440", "2 ** 64", "0.5", "None", "'22:00'"]
IMPOSSIBLE_PLANS = ["[]", "[(0, 0), (20, 0)]", "[(0,)]"] + [
    plan for number in IMPOSSIBLE_NUMBERS for plan in (f"[({number}, 0)]", f"[(0, {number})]")
]
IMPOSSIBLE_PLACES = [
    "{'Hall', 'room 1'}", "['Room 1', 'Room 2']", "['Room 1 ']", "[b'Room 1']", "[0]", "[None]",
    "[('Room 1', 50)]", "'Room 1'",
]


def copy_program():
    """Returns the copy, and its own copy of the old module."""
    program = pathlib.Path(shutil.copy(os.environ["PROGRAM"], ".")).resolve()
    folder = shutil.copytree(os.environ["PROGRAM"] + ".foreign", f"{program}.foreign", symlinks=True)
    [module] = pathlib.Path(folder).rglob("night_rota.py")
    for compiled in module.parent.rglob("night_rota*.pyc"):
        compiled.unlink()
    return program, module


def run_with(function, body):
    """Runs the program with one of the old module's functions replaced."""
    MODULE.write_text(f"{SOURCE}\nimport os, sys\ndef faulty(*_): {body}\n{function} = faulty\n")
    return subprocess.run([PROGRAM, "-"], input=json.dumps(WARD), capture_output=True, text=True, timeout=60)


def check_is_blamed(function, body):
    result = run_with(function, body)
    assert (result.returncode, result.stdout) == (4, ""), f"{function}: {body}: exit code {result.returncode}"
    assert result.stderr.splitlines()[-1].startswith("quiet-ward: the old module "), result.stderr


if __name__ == "__main__":
    PROGRAM, MODULE = copy_program()
    SOURCE = MODULE.read_text()
    assert run_with("earliest_rota", "return [(0, 0)]").returncode == 0
    check_is_blamed("earliest_rota", "return [(-5, 0)]")
    assert "Room 1    7h 50m" in run_with("FloorPlan.places_hearing", "return {'Hall', 'Room 1'}").stdout
    for places in IMPOSSIBLE_PLACES:
        check_is_blamed("FloorPlan.places_hearing", f"return {places}")
    for plan in IMPOSSIBLE_PLANS:
        check_is_blamed("earliest_rota", f"return {plan}")
    for failure in FAILURES:
        check_is_blamed("earliest_rota", failure)
        check_is_blamed("FloorPlan.places_hearing", failure)
