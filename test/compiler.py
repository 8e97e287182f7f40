"""Runs the C compiler for the scripts that test the header."""
import os
import platform
import shutil
import struct
import subprocess
import sys

STRICT = ["-std=c11", "-pedantic-errors", "-Wall", "-Wextra", "-Werror"]
HOST_SETTINGS = f"set budget = 99; set pointer_size = {struct.calcsize('P')};"


def skip(reason):
    with open(os.environ["SKIP_FILE"], "w") as file:
        file.write(reason)
    sys.exit()


def prepare_32_bits():
    """Returns the flags for a 32-bit x86 program that uses harness.h in place of a C library."""
    if (platform.system(), platform.machine()) != ("Linux", "x86_64"):
        skip("this needs x86-64 Linux")
    os.mkdir("libc")
    with open("libc/math.h", "w") as file:
        file.write('#define INFINITY __builtin_inff()\n#define NAN __builtin_nanf("")\n')
    return "-m32 -malign-double -ffreestanding -nostdlib -static -Ilibc".split()


def cc_command(*arguments):
    """Returns the command for a strict compile. The script is skipped if there's no compiler."""
    if not shutil.which("cc"):
        skip("there's no C compiler")
    return ["cc", *STRICT, *arguments]


def cc(*arguments, source):
    """Returns what the compiler prints, and fails if it refuses the source."""
    return subprocess.check_output(cc_command(*arguments, "-x", "c", "-"), input=source, text=True)


def run_with_harness(name, flags, source, time_limit):
    """Builds and runs a program that defines a header's instances and includes harness.h."""
    # The harness uses GNU C, and may have no C library to check the stack.
    harness = [f"-I{os.path.dirname(__file__)}", "-Wno-pedantic", "-fno-stack-protector"]
    cc(*flags, *harness, "-DALLZERO_DEFINE", "-o", name, source=source)
    subprocess.run([f"./{name}"], check=True, timeout=time_limit)
