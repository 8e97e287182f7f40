"""Runs the built program for the other scripts."""
import os
import subprocess

TIME_LIMIT = 120


def attempt(declarations, *options, time_limit=TIME_LIMIT):
    """Returns the finished process, whatever its exit code."""
    command = [os.environ["PROGRAM"], *options]
    return subprocess.run(
        command, input=declarations, text=True, capture_output=True, timeout=time_limit
    )


def run(declarations, *options, time_limit=TIME_LIMIT):
    """Returns what the program prints, and fails unless it succeeds."""
    ran = attempt(declarations, *options, time_limit=time_limit)
    assert ran.returncode == 0, f"exit code {ran.returncode}: {ran.stderr}"
    return ran.stdout
