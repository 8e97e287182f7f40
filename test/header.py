#!/usr/bin/env python3
"""Compiles the header for random declarations, and has C itself check the initial state, that every
kind of value comes back, and that visible fields can still be read directly."""
import os
import random
import shutil
import struct
import subprocess
import sys

import firmware

PRELUDE = """
#include <assert.h>
#include <string.h>
void handler(void) {}
#define ALLZERO_DEFINE
#include "plan.h"
#define BITS(e) ({ __auto_type v = (e); uint64_t n = 0; memcpy(&n, &v, sizeof v); n; })
#define AS(like, e) ({ uint64_t n = (e); __typeof__(like) v; memcpy(&v, &n, sizeof v); v; })
"""


def bits_of(value, own):
    base = {None: "0", "self": own}.get(value.base, f"&{value.base}")
    return f"({value.bits}ull + (uintptr_t){base})"


def initial_state_checks(instance):
    for element in range(instance.length or 1):
        own = f"(&{instance.name}{f'[{element}]' if instance.length else ''})"
        for field in instance.record.fields:
            for index, value in enumerate(instance.values[field.name]):
                argument, item = (f", {index}", f"[{index}]") if field.length else ("", "")
                getter = f"{instance.record.name}_get_{field.name}({own}{argument})"
                yield f"assert(BITS({getter}) == {bits_of(value, own)});"
                if field.is_visible:
                    yield f"assert(BITS({own}->{field.name}{item}) == {bits_of(value, own)});"


def round_trip_checks(record):
    yield f"{record.name} r = {{0}};"
    for field in record.fields:
        index = f", {field.length - 1}" if field.length else ""
        getter = f"{record.name}_get_{field.name}(&r{index})"
        for value in firmware.values_for(field, record):
            bits = bits_of(value, "&r")
            yield f"{record.name}_set_{field.name}(&r{index}, AS({getter}, {bits}));"
            yield f"assert(BITS({getter}) == {bits});"


def try_header(seed, optimization):
    declared = firmware.generate(random.Random(seed), struct.calcsize("P"), 12, max_align=8)
    groups = [initial_state_checks(instance) for instance in declared.instances]
    groups += [round_trip_checks(record) for record in declared.records]
    with open("plan.h", "w") as header, open("main.c", "w") as source:
        header.write(declared.run("--header"))
        source.write(PRELUDE)
        for index, lines in enumerate(groups):
            source.write(f"void check{index}(void) {{\n" + "\n".join(lines) + "\n}\n")
        calls = "".join(f"check{index}(); " for index in range(len(groups)))
        source.write(f"int main(void) {{ allzero_startup(); {calls}}}\n")

    flags = ["-std=gnu11", "-Wall", "-Wextra", "-Werror", optimization]
    subprocess.run(["cc", *flags, "main.c", "-o", "main"], check=True)
    subprocess.run(["./main"], check=True)


if not shutil.which("cc"):
    with open(os.environ["SKIP_FILE"], "w") as skip:
        skip.write("there's no C compiler")
    sys.exit()

for seed in range(6):
    try_header(seed, "-O2" if seed % 2 else "-O0")
