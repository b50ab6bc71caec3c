"""Runs the built program, which the variable PROGRAM names."""
import json
import os
import subprocess

from .reports import Report


def run(ward, *options, timeout=None):
    command = [os.environ["PROGRAM"], *options, "-"]
    return subprocess.run(command, input=json.dumps(ward), capture_output=True, text=True, timeout=timeout)


def report(ward, *options):
    result = run(ward, *options)
    assert result.returncode == 0, f"exit code {result.returncode}: {result.stderr}"
    return Report(result.stdout)


def processor_seconds(ward):
    before = os.times().children_user
    report(ward)
    return os.times().children_user - before
