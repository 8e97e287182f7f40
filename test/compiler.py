"""Runs the C compiler for the scripts that test the header."""
import os
import shutil
import struct
import subprocess
import sys

STRICT = ["-std=c11", "-pedantic-errors", "-Wall", "-Wextra", "-Werror"]
HOST_SETTINGS = f"set budget = 99; set pointer_size = {struct.calcsize('P')};"


def skip(reason):
    with open(os.environ["SKIP_FILE"], "w") as file:
        file.write(reason)
    sys.exit()


def cc(*arguments, source):
    """Returns what the compiler prints, and fails if it refuses the source."""
    if not shutil.which("cc"):
        skip("there's no C compiler")
    command = ["cc", *STRICT, *arguments, "-x", "c", "-"]
    return subprocess.check_output(command, input=source, text=True)
