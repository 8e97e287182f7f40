#!/usr/bin/env python3
"""Some compilers have types of other sizes, such as avr-gcc's 4-byte double. A header that uses
such a type mustn't compile."""
import itertools
import subprocess

from compiler import HOST_SETTINGS, cc_command
from program import run


def compiles(fields, c_type, replacement):
    """Returns whether the header passes its assertions, when a macro replaces one of C's types."""
    declarations = f"record R {{ {fields} buffer: u8[64]; }} instance x: R; instance y: R;"
    header = run(HOST_SETTINGS + declarations, "--header")
    includes = "".join(line + "\n" for line in header.splitlines() if line.startswith("#include"))
    source = f"{includes}#undef {c_type}\n#define {c_type} {replacement}\n{header}"
    command = cc_command("-DALLZERO_DEFINE", "-fsyntax-only", "-x", "c", "-")
    ran = subprocess.run(command, input=source, text=True, capture_output=True)
    assert ran.returncode == 0 or "static assertion failed" in ran.stderr, ran.stderr
    return ran.returncode == 0


# The header is refused just when it has a field of the type that's wrong, however that's stored.
# The field after it is aligned, so that no offset need move.
VALUES = {"bool": "true", "f32": "1.5", "f64": "1.5", "u32": "1"}
ODD_TYPES = {"bool": ("bool", "int"), "f32": ("float", "double"), "f64": ("double", "float")}
MARKS = ["", "visible", "reads 1 writes 1 sites 1"]
for odd_kind, kind, mark in itertools.product(ODD_TYPES, VALUES, MARKS):
    fields = f"a: {kind} = {VALUES[kind]} {mark}; b: u64;"
    assert compiles(fields, *ODD_TYPES[odd_kind]) == (kind != odd_kind), (odd_kind, fields)
