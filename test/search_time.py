#!/usr/bin/env python3
"""Times the search on large files that it has to search in full."""
import os
import random
import subprocess

# Each takes a few seconds at most. The rest is for a slow or busy machine.
TIME_LIMIT = 30


def best_plan(text, budget):
    """Returns the report's line on what's saved."""
    command = [os.environ["PROGRAM"], "--budget", str(budget)]
    report = subprocess.check_output(command, input=text, text=True, timeout=TIME_LIMIT)
    assert "\nNo other set of changes within the budget saves more.\n" in report
    return next(line for line in report.splitlines() if line.startswith("Saves "))


def drawn_record(rng, name, field_count, instance_count, rate):
    """Returns a record whose instances each set about `rate` of its fields, and its reads."""
    reads = [rng.randint(1, 1000) for _ in range(field_count)]
    text = f"record {name} {{"
    for at, count in enumerate(reads):
        text += f" f{at}: u{rng.choice([8, 16, 32, 64])} = 1 reads {count} writes 0"
        text += f" sites {rng.randint(1, 3)};"
    text += " }\n"
    for at in range(instance_count):
        chosen = [f for f in range(field_count) if f == at or rng.random() < rate]
        values = " ".join(f"f{f} = {rng.choice([0, 2, 2])};" for f in chosen)
        text += f"instance {name}_{at}: {name} {{ {values} }}\n"
    return text, sum(reads)


def expect_best_plans(text, reads):
    """Tries budgets from a little to plenty. A larger one can't save less."""
    lines = [best_plan(text, reads * percent // 100) for percent in [3, 30, 50, 70, 999]]
    saved = [int(line.split()[1].replace(",", "")) for line in lines]
    assert saved == sorted(saved) and saved[-1] > 0, lines


fields = "".join(
    f"p{at}: u{8 << at % 4} = 1 reads {1 + 37 * at % 1000} writes 0 sites {1 + at % 3};\n"
    for at in range(3000)
)
presets = f"set store_bytes = 7; set number_bytes = 3; record Params {{ {fields} }}" + "".join(
    f"instance set{at}: Params {{ p{at} = 2; }}" for at in range(8)
)
assert best_plan(presets, 99_000_000).startswith("Saves 73,430 bytes for 1,878,000 extra cycles")
assert best_plan(presets, 900_000).startswith("Saves 15,839 bytes for 899,991 extra cycles")

# The instances are nearly alike or far apart. Where a change adds no code, many plans nearly tie.
for seed, (rate, number_bytes) in enumerate([(0, 0), (0.02, 3), (0.2, 1)]):
    text, reads = drawn_record(random.Random(seed), "R", 3000, 8, rate)
    expect_best_plans(f"set store_bytes = 7; set number_bytes = {number_bytes}; {text}", reads)
