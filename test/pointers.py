#!/usr/bin/env python3
"""Reads and writes through the pointers that the header's getters return, in optimized code. A
pointer can have the right bits, and still be taken by the compiler to point somewhere else."""
import os
import subprocess

from compiler import HOST_SETTINGS, cc


def run(declarations, body):
    """Runs C code after the startup, at each level of optimization. It has to return true."""
    command, text = [os.environ["PROGRAM"], "--header"], HOST_SETTINGS + declarations
    header = subprocess.check_output(command, input=text, text=True)
    assert "target_stored" in header, header
    source = f"""
        int fallback, other;
        {header}
        __attribute__((noinline)) bool works(void) {{ {body} }}
        int main(void) {{ allzero_startup(); return !works(); }}
    """
    for level in ["-O0", "-O1", "-O2", "-Os"]:
        cc("-DALLZERO_DEFINE", level, "-o", "pointers", source=source)
        ran = subprocess.run(["./pointers"], timeout=60)
        assert ran.returncode == 0, (level, declarations, body)


run(
    """
    extern fallback; extern other;
    record R { target: ptr = &fallback reads 0 writes 0 sites 0; padding: u8[64]; }
    instance x: R { target = &other; } instance y: R;
    """,
    "other = 1; *(int *)R_get_target(&x) = 2; return other == 2;",
)
