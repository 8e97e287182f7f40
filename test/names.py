#!/usr/bin/env python3
"""Declares things with awkward names. Each header has to be refused for a clash, or else compile."""
import itertools
import re

from compiler import HOST_SETTINGS, cc
from program import attempt

# A field that changes, since that costs nothing and saves a store.
CHANGED = "u8 = 1 reads 0 writes 0 sites 0"


def header_for(declarations):
    """Returns None if it's refused for a clash."""
    ran = attempt(HOST_SETTINGS + declarations, "--header")
    if ran.returncode == 0:
        return ran.stdout
    assert (ran.returncode, ran.stdout) == (1, ""), (declarations, ran)
    assert re.search("would be both|is a reserved name", ran.stderr), (declarations, ran)
    return None


def expect_compiles(declarations):
    header = header_for(declarations)
    assert header, declarations
    cc("-DALLZERO_DEFINE", "-fsyntax-only", "-Wshadow", source=header)


def names_in_a_header():
    """Returns every name in a header that has some of everything, and in the files it includes."""
    header = header_for(f"""
        record Sample {{ one: {CHANGED}; gain: f32 = 1 reads 0 writes 0 sites 0; items: u8[999]; }}
        instance sample[2]: Sample {{ items = [1, 2, 3, 4, 5]; }}
    """)
    assert "az_table" in header and "union" in header
    text = header + cc("-DALLZERO_DEFINE", "-E", "-P", "-dD", source=header)
    return sorted(set(re.findall(r"\b[A-Za-z]\w*", text)))


def try_each(names, declare, wrap="{}"):
    accepted = [name for name in names if header_for(wrap.format(declare(name)))]
    expect_compiles(wrap.format(" ".join(map(declare, accepted))))
    return accepted


names = names_in_a_header()
assert {"sqrtf", "UINT8_MAX", "size_t", "ALLZERO_H", "az_i"} <= set(names)

record = "record Rec {{ list: u8[999]; }} instance rec[2]: Rec {{ list = [1, 2, 3, 4, 5]; }} {}"
assert "sample" in try_each(names, lambda name: f"instance {name}: Rec;", record)
assert "sqrtf" in try_each(names, lambda name: f"{name}: u8;", "record Rec {{ {} }}")

for name in names:
    if split := re.fullmatch(r"(\w+?)_([A-Za-z]\w*)", name):
        declarations = record.format(f"choice {split[1]}: u8 {{ {split[2]} }}")
        if header_for(declarations):
            expect_compiles(declarations)

# Every pair of things whose names may be joined into the same one.
things = [
    "choice A: u8 { get_b, get_b_set_c }",
    "choice A_get: u8 { b }",
    "choice A_set_b: u8 { c }",
    "record A_get_b { c: u8; }",
    "record A_get_b_set_c { d: u8; }",
    "record B { b: u8; b_set_c: u8; }",
    "record B_get_b { c: u8; }",
    "choice B_set: u8 { b }",
    "instance B_get_b_set_c: Rec;",
]
for pair in itertools.combinations(things, 2):
    declarations = record.format(" ".join(pair))
    if header_for(declarations):
        expect_compiles(declarations)

for kinds in itertools.product([CHANGED, "u8"], repeat=3):
    fields = "a: {}; a_stored: {}; a_stored_: {};".format(*kinds)
    expect_compiles(f"record R {{ {fields} buffer: u8[99]; }} instance x: R;")
