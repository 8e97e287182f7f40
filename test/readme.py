#!/usr/bin/env python3
"""The example in README.md has to run as it's shown there."""
import struct
import subprocess
import textwrap
from pathlib import Path

from compiler import cc, skip
from program import run

PROJECT = Path(__file__).parent.parent
readme = (PROJECT / "README.md").read_text()
declarations = (PROJECT / "examples/uart.zero").read_text()
source = (PROJECT / "examples/uart.c").read_text()

for shown in [declarations, run(declarations), source]:
    assert textwrap.indent(shown, "    ") in readme, f"README.md doesn't show this:\n{shown}"

if struct.calcsize("P") != 8:
    skip("the example is for 8-byte pointers")
Path("uart.h").write_text(run(declarations, "--header"))
cc("-I.", "-o", "uart", source=source)
printed = subprocess.check_output(["./uart"], text=True, timeout=60)
assert f"it prints `{printed.strip()}`" in readme, printed
