#!/usr/bin/env python3
"""The header for a large table has to compile about as cheaply as a table that's written by hand.
This compares the compiler's memory, which doesn't depend on how busy the machine is."""
import os
import random
import subprocess

from compiler import HOST_SETTINGS, cc_command
from program import run


def memory_to_compile(source):
    with open("table.c", "w") as file:
        file.write(source)
    compiler = subprocess.Popen(cc_command("-Os", "-DALLZERO_DEFINE", "-c", "table.c"))
    _, status, usage = os.wait4(compiler.pid, 0)
    assert status == 0
    return usage.ru_maxrss


def expect_cheap(declarations, size):
    header = run(HOST_SETTINGS + declarations, "--header")
    by_hand = f"const unsigned char table[] = {{ {'255, ' * size} }};"
    ratio = memory_to_compile(f"extern char handler;\n{header}") / memory_to_compile(by_hand)
    assert ratio < 4, f"{ratio:.0f} times the memory of a handwritten table: {declarations[:200]}"


def shapes(size):
    """Yields records with `size` bytes in arrays, in an outer one called R, and what to set."""
    rng, side = random.Random(size), int(size**0.5)

    def listed(count, choices):
        return f"[{', '.join(rng.choices(choices, k=count))}]"

    pair = "record Pair { a: u8 = 1; b: u8 = 2; }"
    yield f"record R {{ items: u8[{size}] = 0xff; }}", ""
    yield f"record R {{ items: u8[{size}]; }}", f"items = {listed(size, ['0', '1', '2'])};"
    yield f"record R {{ items: f32[{size // 4}]; }}", f"items = {listed(size // 4, ['0.1', '3'])};"
    pointers = listed(size // 8, ["&self", "&handler", "null"])
    yield f"extern handler; record R {{ items: ptr[{size // 8}]; }}", f"items = {pointers};"
    yield f"{pair} record R {{ pairs: Pair[{size // 2}]; }}", ""
    each = "".join(f"pairs[{at}].a = {rng.randrange(3)};" for at in range(size // 2))
    yield f"{pair} record R {{ pairs: Pair[{size // 2}]; }}", each
    yield f"record Row {{ items: u8[{side}] = 1; }} record R {{ rows: Row[{side}]; }}", ""
    rows = f"record Row {{ n: u8 = 3; pairs: Pair[{size // 4}]; }}"
    yield f"{pair} {rows} record In {{ rows: Row[2]; }} record R {{ inside: In; }}", ""


expect_cheap("record Font { glyphs: u8[8192] = 0xff; } instance font: Font const;", 8192)

# The small size comes first, so that a fault is found before it takes all of the machine's memory.
for size in [4096, 65536]:
    for records, values in shapes(size):
        # A loop costs too much for the one to do without its copy. The other is left to choose.
        expect_cheap(f"set loop_bytes = 65535; {records} instance x: R {{ {values} }}", size)
        expect_cheap(f"{records} instance x: R {{ {values} }}", size)
        expect_cheap(f"{records} instance x: R const {{ {values} }}", size)
    for records, values in shapes(size // 2):
        expect_cheap(f"{records} instance x[2]: R const {{ {values} }}", size)
