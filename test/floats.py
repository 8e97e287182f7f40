#!/usr/bin/env python3
"""Runs the header as strict C11 on the x87, where a compiler reads a decimal constant as a long
double and then rounds it again. Each float still has to start with the report's bits."""
import os
import subprocess

from compiler import cc, prepare_32_bits

X87 = prepare_32_bits()


def run(declarations, *options):
    command = [os.environ["PROGRAM"], *options]
    return subprocess.check_output(command, input=declarations, text=True)


def expect_bits(declarations, expected, flags):
    """`expected` has the bits that each of some C expressions has after the startup."""
    checks = "\n".join(
        f'expect(BITS({read}) == {bits}ull, "{read}", " starts wrong\\n");'
        for read, bits in expected.items()
    )
    source = f"""{run(declarations, "--header")}
        #include "harness.h"
        int main(void) {{ allzero_startup(); {checks} return 0; }}
    """
    flags = [*flags, "-DALLZERO_DEFINE", f"-I{os.path.dirname(__file__)}", "-fno-stack-protector"]
    cc(*flags, "-Wno-pedantic", "-Wno-unused-function", "-o", "floats", source=source)
    subprocess.run(["./floats"], check=True, timeout=60)


calibration = "set budget = 0; record Cal { gain: f64 = 0.002877; } instance cal: Cal;"
assert "gain = 0x3f6791819d2391d5," in run(calibration)
expect_bits(calibration, {"Cal_get_gain(&cal)": 0x3F6791819D2391D5}, X87)
