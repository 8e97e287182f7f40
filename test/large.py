#!/usr/bin/env python3
"""Runs the built program on far more than a microcontroller holds."""
import os
import random
import subprocess

import firmware


def run(text):
    return subprocess.check_output([os.environ["PROGRAM"]], input=text, text=True, timeout=120)


assert "\nPassed" in firmware.generate(random.Random(0), 4, record_count=5000).run()

# Equal fields are the knapsack's worst case, since the bound can rule out none of them. Each record
# saves 4 * (120 - 80) = 160 bytes by dropping its copies, and each change 4 * 8 - 4 = 28 more.
fields = "".join(f"f{index}: u32 = 1 reads 100 writes 0 sites 1; " for index in range(10))
records = "".join(
    f"record R{index} {{ {fields} buffer: u8[80]; }}\n"
    + "".join(f"instance x{index}_{copy}: R{index};\n" for copy in range(4))
    for index in range(1000)
)
report = run(f"set budget = 500_099; {records}")
assert f"Saves {1000 * 160 + 5000 * 28:,} bytes for 500,000 extra cycles" in report

report = run("""
    set budget = 2;
    record Image { pixels: u8[0x1000_0000] = 0xff reads 1 writes 1 sites 1; }
    instance image: Image;
""")
assert "image: nothing to write" in report and "268,435,456 values as declared" in report
