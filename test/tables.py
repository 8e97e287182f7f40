#!/usr/bin/env python3
"""The header for a large table has to compile about as cheaply as a table that's written by hand.
This compares the compiler's memory, which doesn't depend on how busy the machine is."""
import os
import subprocess

from compiler import HOST_SETTINGS, STRICT, cc


def memory_to_compile(source):
    with open("table.c", "w") as file:
        file.write(source)
    compiler = subprocess.Popen(["cc", *STRICT, "-Os", "-DALLZERO_DEFINE", "-c", "table.c"])
    _, status, usage = os.wait4(compiler.pid, 0)
    assert status == 0
    return usage.ru_maxrss


def expect_cheap(declarations, size):
    command = [os.environ["PROGRAM"], "--header"]
    header = subprocess.check_output(command, input=HOST_SETTINGS + declarations, text=True)
    by_hand = f"const unsigned char table[] = {{ {'255, ' * size} }};"
    ratio = memory_to_compile(header) / memory_to_compile(by_hand)
    assert ratio < 4, f"{ratio:.0f} times the memory of a handwritten table: {declarations[:200]}"


cc("-fsyntax-only", source="int is_there_a_compiler;")
expect_cheap("record Font { glyphs: u8[8192] = 0xff; } instance font: Font const;", 8192)
