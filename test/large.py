#!/usr/bin/env python3
"""Runs the built program on far more than a microcontroller holds."""
import random

import firmware
from program import run


def drawn(**shape):
    return firmware.generate(random.Random(0), 4, **shape).text


assert "\nPassed" in run(drawn(record_count=5000))

# Equal fields are the knapsack's worst case, since the bound can rule out none of them. Each record
# saves 4 * (120 - 80) = 160 bytes by dropping its copies, and each change 4 * 8 - 4 = 28 more.
fields = "".join(f"f{index}: u32 = 1 reads 100 writes 0 sites 1; " for index in range(10))
records = "".join(
    f"record R{index} {{ {fields} buffer: u8[80]; }}\n"
    + "".join(f"instance x{index}_{copy}: R{index};\n" for copy in range(4))
    for index in range(1000)
)
report = run(f"set budget = 500_099; {records}")
assert f"Saves {1000 * 160 + 5000 * 28:,} bytes for 500,000 extra cycles" in report

report = run("""
    set budget = 2;
    record Image { pixels: u8[0x1000_0000] = 0xff reads 1 writes 1 sites 1; }
    instance image: Image;
""")
assert "image: nothing to write" in report and "268,435,456 values as declared" in report

assert "\nPassed" in run(drawn(record_count=2000, is_nested=True))

declarations = drawn(record_count=2000, is_nested=True, has_const=True)
assert "\nPassed" in run(declarations) and "\nconst R" in run(declarations, "--header")

# A const instance's contents are all in the header, unless they're zero.
flash = """
    set budget = 0;
    record Page { bytes: u8[0x1000] = 0xff; } record Blank { byte: u8; }
    instance pages[0x100]: Page const; instance blank[0x100_0000]: Blank const;
"""
assert "pages[256]: constant, at 1,048,576 bytes of flash" in run(flash)
assert run(flash, "--header").count("] = 255u,") == 0x10_0000

# The outermost record is declared first, and a path goes all the way down.
depth = 20_000
chain = "".join(f"record R{index} {{ r: R{index + 1}; }}\n" for index in range(depth))
report = run(f"""
    set budget = 0; {chain} record R{depth} {{ n: u8; buffer: u8[99]; }}
    instance x: R0 {{ {"r." * depth}n = 2; }} instance fixed: R0 const;
""")
assert f" {'r.' * depth}n = 0x02," in report and "x: 100 values as declared" in report

# Each record holds the next one twice, so there are 2^31 ways down to the visible field.
halves = "".join(f"record R{at} {{ a: R{at + 1}; b: R{at + 1}; }}\n" for at in range(31))
report = run(f"""
    set budget = 0; record Dma visible {{ all: R0; }} {halves} record R31 {{ n: u8; }}
    instance x: R11;
""")
assert "visible in Dma.all" in report and "x: 1,048,576 values as declared" in report

report = run("""
    set budget = 2;
    record Pixel { level: u8 = 0xff reads 1 writes 1 sites 1; is_lit: bool; }
    record Image { pixels: Pixel[0x100_0000]; }
    instance image: Image { pixels.is_lit = true; pixels[0xff_ffff].level = 0; }
""")
assert "image: 24 bytes of flash" in report and "33,554,432 values as declared" in report
