"""Runs the C compiler for the scripts that test the header."""
import os
import platform
import shutil
import struct
import subprocess
import sys

STRICT = ["-std=c11", "-pedantic-errors", "-Wall", "-Wextra", "-Werror"]
HOST_SETTINGS = f"set budget = 99; set pointer_size = {struct.calcsize('P')};"


def skip(reason):
    with open(os.environ["SKIP_FILE"], "w") as file:
        file.write(reason)
    sys.exit()


def prepare_32_bits():
    """Returns the flags for a 32-bit x86 program that uses harness.h in place of a C library."""
    if (platform.system(), platform.machine()) != ("Linux", "x86_64"):
        skip("this needs x86-64 Linux")
    os.mkdir("libc")
    with open("libc/math.h", "w") as file:
        file.write('#define INFINITY __builtin_inff()\n#define NAN __builtin_nanf("")\n')
    return "-m32 -malign-double -ffreestanding -nostdlib -static -Ilibc".split()


def cc(*arguments, source):
    """Returns what the compiler prints, and fails if it refuses the source."""
    if not shutil.which("cc"):
        skip("there's no C compiler")
    command = ["cc", *STRICT, *arguments, "-x", "c", "-"]
    return subprocess.check_output(command, input=source, text=True)
