#!/usr/bin/env python3
"""Reads and writes through the pointers that the header's getters return, in optimized code. A
pointer can have the right bits, and still be taken by the compiler to point somewhere else."""
import itertools
import subprocess

from compiler import HOST_SETTINGS, cc
from program import run

DEFAULTS = ["&fallback", "&self.items", "&y.items[1]", "0x4000"]
RECORDS = ["x", "local_record"]
TARGETS = ["fallback", "other", "x.items[0]", "y.items[1]", "local", "local_record.items[2]"]
USES = [
    "{target} = 1; *{pointer} = 2; return {target} == 2;",
    "{target} = 1; int32_t seen = *{pointer}; {target} = 2; return seen == 1;",
    "return {pointer} == &{target};",
]


def cases():
    """Yields C that has to return true, straight after the startup."""
    for use in USES:
        yield use.format(target="other", pointer="(int32_t *)R_get_target(&x)")

    for record, target, use in itertools.product(RECORDS, TARGETS, USES):
        code = use.format(target=target, pointer=f"(int32_t *)R_get_target(&{record})")
        # The compiler may or may not remember what was set.
        for between in ["", "forget();"]:
            yield f"R_set_target(&{record}, &{target}); {between} {code}"

    for record in RECORDS:
        yield f"R_set_target(&{record}, NULL); return R_get_target(&{record}) == NULL;"


def program(header):
    bodies = list(cases())
    functions = "\n".join(
        f"""__attribute__((noinline)) bool case{index}(void) {{
          int32_t local; R local_record = {{0}}; (void)local; (void)local_record;
          {body}
        }}"""
        for index, body in enumerate(bodies)
    )
    calls = "\n".join(
        f'allzero_startup(); if (!case{index}()) puts("{body}");'
        for index, body in enumerate(bodies)
    )
    return f"""
        #include <math.h>
        #include <stdint.h>
        #include <stdio.h>
        int32_t fallback, other;
        static void nothing(void) {{}}
        void (*volatile forget)(void) = nothing;
        #ifdef WITHOUT_GNU_C
        #undef __GNUC__
        #endif
        {header}
        {functions}
        int main(void) {{ {calls} }}
    """


for default in DEFAULTS:
    declarations = f"""
        extern fallback; extern other;
        record R {{ target: ptr = {default} reads 0 writes 0 sites 0; items: i32[16]; }}
        instance x: R {{ target = &other; }} instance y: R; instance z: R;
    """
    header = run(HOST_SETTINGS + declarations, "--header")
    assert "target_stored" in header, header

    for flags in [["-O0"], ["-O1"], ["-O2"], ["-Os"], ["-O2", "-DWITHOUT_GNU_C"]]:
        cc("-DALLZERO_DEFINE", *flags, "-o", "pointers", source=program(header))
        wrong = subprocess.check_output(["./pointers"], text=True, timeout=60)
        assert not wrong, f"with a default of {default} and {flags}, these are false:\n{wrong}"
