#!/usr/bin/env python3
"""Runs the header as strict C11 on the x87, where a compiler reads a decimal constant as a long
double and then rounds it again. Each float still has to start with the report's bits."""
import math
import random
import struct
from fractions import Fraction

from compiler import prepare_32_bits, run_with_harness
from program import run

X87 = prepare_32_bits()


def expect_bits(declarations, expected, flags):
    """`expected` has the bits that each of some C expressions has after the startup."""
    checks = "\n".join(
        f'expect(BITS({read}) == {bits}ull, "{read}", " starts wrong\\n");'
        for read, bits in expected.items()
    )
    source = f"""{run(declarations, "--header")}
        #include "harness.h"
        int main(void) {{ allzero_startup(); {checks} return 0; }}
    """
    run_with_harness("floats", [*flags, "-Wno-unused-function"], source, time_limit=60)


calibration = "set budget = 0; record Cal { gain: f64 = 0.002877; } instance cal: Cal;"
assert "gain = 0x3f6791819d2391d5," in run(calibration)
expect_bits(calibration, {"Cal_get_gain(&cal)": 0x3F6791819D2391D5}, X87)


def is_near_a_tie(text):
    """Whether a decimal number is so nearly halfway between two doubles that it may round wrong."""
    nearest = float(text)
    return abs(Fraction(text) - Fraction(nearest)) > Fraction(math.ulp(nearest)) * 0.4995


def drawn_floats(rng, layout):
    """Returns each float's text with its bits: some near a tie, the ends of ranges, and any."""
    size, fraction_bits = {"<f": (4, 23), "<d": (8, 52)}[layout]
    infinity = 2 ** (8 * size - 1) - 2**fraction_bits
    patterns = [0, 1, 2**fraction_bits - 1, 2**fraction_bits, infinity - 1, infinity]
    patterns += [rng.randrange(infinity) for _ in range(20)]
    texts = [repr(struct.unpack(layout, bits.to_bytes(size, "little"))[0]) for bits in patterns]
    while len(texts) < 60:
        text = f"{rng.randrange(10**6)}e{rng.randint(-30, 30)}"
        texts += [text] * is_near_a_tie(text)
    texts += [f"-{text}" for text in texts] + ["nan"]
    return [(text, int.from_bytes(struct.pack(layout, float(text)), "little")) for text in texts]


def every_way_to_start(kind, floats):
    """Returns declarations in which each float starts in each way, and the bits to expect."""
    declarations, expected = "set budget = 0;", {}
    for at, (text, bits) in enumerate(floats):
        declarations += f"""
            record Small{at} {{ x: {kind} = {text}; }}
            record Large{at} {{
              x: {kind} = {text}; changed: {kind} = {text} reads 0 writes 0 sites 0; pad: u8[99];
            }}
            instance copied{at}: Small{at}; instance fixed{at}: Small{at} const;
            instance written{at}: Large{at};
        """
        expected[f"Small{at}_get_x(&copied{at})"] = bits
        expected[f"Small{at}_get_x(&fixed{at})"] = bits
        expected[f"Large{at}_get_x(&written{at})"] = bits
        expected[f"Large{at}_get_changed(&written{at})"] = bits
        expected[f"Table_get_x(&table, {at})"] = bits
    declarations += f"""
        record Table {{ x: {kind}[999]; }}
        instance table: Table {{ x = [{", ".join(text for text, _ in floats)}]; }}
    """
    return declarations, expected


for kind, layout in [("f32", "<f"), ("f64", "<d")]:
    declarations, expected = every_way_to_start(kind, drawn_floats(random.Random(0), layout))
    header = run(declarations, "--header")
    ways = ["copied1 = {", "fixed1 = {", "written1.x = ", "changed_stored", "az_table"]
    assert all(way in header for way in ways)

    # The last of these is common in firmware, and would read a plain constant as a float.
    for flags in [[], ["-O2"], ["-msse2", "-mfpmath=sse"], ["-fsingle-precision-constant"]]:
        expect_bits(declarations, expected, [*X87, *flags])
