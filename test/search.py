#!/usr/bin/env python3
"""Runs the search on large files that it has to search in full. It has to be quick, and where a
plain search can finish, the two have to agree."""
import random
import re
from types import SimpleNamespace as Item

from program import run

# Each takes a few seconds at most. The rest is for a slow or busy machine.
TIME_LIMIT = 30
STORE_BYTES = 7


def reported_plan(text, budget):
    """Returns the bytes saved and the extra cycles, of a plan that the report calls the best."""
    report = run(text, "--budget", str(budget), time_limit=TIME_LIMIT)
    assert "\nNo other set of changes within the budget saves more.\n" in report
    found = re.search(r"^Saves (\d+) bytes? for (\d+) extra", report.replace(",", ""), re.MULTILINE)
    return int(found[1]), int(found[2])


def drawn_fields(rng, count, number_bytes):
    fields = []
    for _ in range(count):
        size, reads, sites = rng.choice([1, 2, 4, 8]), rng.randint(1, 1000), rng.randint(1, 3)
        words = max(1, size // 4)
        fields.append(
            Item(
                text=f"u{8 * size} = 1 reads {reads} writes 0 sites {sites};",
                size=size,
                store=words * STORE_BYTES,
                cycles=words * reads,
                code=words * sites * number_bytes,
            )
        )
    return fields


def drawn_file(seed, inner_count, shapes, rate, number_bytes=3):
    """`shapes` has each record's numbers of fields and instances. They all hold one inner record,
    and an instance sets about `rate` of its fields. There's no padding."""
    rng = random.Random(seed)
    inner, records = drawn_fields(rng, inner_count, number_bytes), []
    text = f"set store_bytes = {STORE_BYTES}; set number_bytes = {number_bytes}; set max_align = 1;"

    def declare(fields):
        return " ".join(f"f{at}: {field.text}" for at, field in enumerate(fields))

    text += f"record Inner {{ {declare(inner)} }}\n" if inner else ""
    for r, (field_count, instance_count) in enumerate(shapes):
        record = Item(fields=drawn_fields(rng, field_count, number_bytes), instances=[])
        text += f"record R{r} {{ {declare(record.fields)} {'inner: Inner;' if inner else ''} }}\n"
        paths = [f"f{at}" for at in range(field_count)]
        paths += [f"inner.f{at}" for at in range(inner_count)]
        for at in range(instance_count):
            is_set = [f == at or rng.random() < rate for f in range(len(paths))]
            values = [rng.choice([0, 2, 2]) if each else 1 for each in is_set]
            listed = " ".join(f"{path} = {v};" for path, v in zip(paths, values) if v != 1)
            text += f"instance x{r}_{at}: R{r} {{ {listed} }}\n"
            record.instances.append(values)
        records.append(record)

    cycles = sum(field.cycles for field in inner + [f for each in records for f in each.fields])
    budgets = [cycles * percent // 100 for percent in [3, 20, 40, 70, 100]]
    return Item(text=text, inner=inner, records=records, budgets=budgets)


def by_set(pairs):
    """Returns a total for every set of fields. Each adds one amount, or another if it's changed."""
    totals = [0]
    for unchanged, changed in pairs:
        totals = [total + unchanged for total in totals] + [total + changed for total in totals]
    return totals


def without_worse(plans):
    """Takes (cycles, flash) pairs, and keeps those that take less flash than all cheaper ones."""
    kept = []
    for plan in sorted(plans):
        if not kept or plan[1] < kept[-1][1]:
            kept.append(plan)
    return kept


def plain_search(drawn):
    """Tries every set of each record's fields with every set of the inner ones."""

    def stores(fields, values):
        return by_set((f.store * (v != 0), f.store * (v != 1)) for f, v in zip(fields, values))

    def overheads(fields):
        return zip(by_set((0, f.cycles) for f in fields), by_set((0, f.code) for f in fields))

    today, by_inner_set = 0, [[overhead] for overhead in overheads(drawn.inner)]
    for record in drawn.records:
        size, count = sum(field.size for field in record.fields + drawn.inner), len(record.fields)
        today += size * sum(any(values) for values in record.instances)
        tables = [
            (stores(record.fields, values), stores(drawn.inner, values[count:]))
            for values in record.instances
        ]
        for at, plans in enumerate(by_inner_set):
            own = without_worse(
                (cycles, code + sum(min(size, outer[n] + inner[at]) for outer, inner in tables))
                for n, (cycles, code) in enumerate(overheads(record.fields))
            )
            plans[:] = without_worse((a + c, b + d) for a, b in plans for c, d in own)

    plans = without_worse(plan for plans in by_inner_set for plan in plans)
    return [
        max((today - flash, cycles) for cycles, flash in plans if cycles <= budget)
        for budget in drawn.budgets
    ]


def expect_more_budget_saves_no_less(drawn):
    """For a file that's too large for the plain search, so there's no best plan to compare with."""
    saved = [reported_plan(drawn.text, budget)[0] for budget in drawn.budgets]
    assert saved == sorted(saved) and saved[-1] > 0, saved


fields = "".join(
    f"p{at}: u{8 << at % 4} = 1 reads {1 + 37 * at % 1000} writes 0 sites {1 + at % 3};\n"
    for at in range(3000)
)
presets = f"set store_bytes = 7; set number_bytes = 3; record Params {{ {fields} }}" + "".join(
    f"instance set{at}: Params {{ p{at} = 2; }}" for at in range(8)
)
assert reported_plan(presets, 99_000_000) == (73_430, 1_878_000)
assert reported_plan(presets, 900_000) == (15_839, 899_991)

# The instances are nearly alike or far apart. Where a change adds no code, many plans nearly tie.
for seed, (rate, number_bytes) in enumerate([(0, 0), (0.02, 3), (0.2, 1)]):
    expect_more_budget_saves_no_less(drawn_file(seed, 0, [(3000, 8)], rate, number_bytes))

# These are all at the limit that README.md gives.
for seed in range(3):
    drawn = drawn_file(seed, 6, [(8, 12), (10, 8), (8, 9), (9, 8), (3, 20)], rate=0.15)
    reported = [reported_plan(drawn.text, budget) for budget in drawn.budgets]
    assert reported == plain_search(drawn), seed

expect_more_budget_saves_no_less(drawn_file(0, 6, [(8, 100)] * 30, rate=0.15))
expect_more_budget_saves_no_less(drawn_file(0, 6, [(50, 8)] * 30, rate=0.1))
expect_more_budget_saves_no_less(drawn_file(0, 6, [(1000, 8), (8, 20)], rate=0.02))
expect_more_budget_saves_no_less(drawn_file(0, 6, [(1000, 8)] * 3, rate=0.02))
