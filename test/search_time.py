#!/usr/bin/env python3
"""Times the search on large files that it has to search in full."""
import os
import subprocess

# Each takes a few seconds at most. The rest is for a slow or busy machine.
TIME_LIMIT = 30


def best_plan(text, budget):
    """Returns the report's line on what's saved."""
    command = [os.environ["PROGRAM"], "--budget", str(budget)]
    report = subprocess.check_output(command, input=text, text=True, timeout=TIME_LIMIT)
    assert "\nNo other set of changes within the budget saves more.\n" in report
    return next(line for line in report.splitlines() if line.startswith("Saves "))


fields = "".join(
    f"p{at}: u{8 << at % 4} = 1 reads {1 + 37 * at % 1000} writes 0 sites {1 + at % 3};\n"
    for at in range(3000)
)
presets = f"set store_bytes = 7; set number_bytes = 3; record Params {{ {fields} }}" + "".join(
    f"instance set{at}: Params {{ p{at} = 2; }}" for at in range(8)
)
assert best_plan(presets, 99_000_000).startswith("Saves 73,430 bytes for 1,878,000 extra cycles")
assert best_plan(presets, 900_000).startswith("Saves 15,839 bytes for 899,991 extra cycles")
