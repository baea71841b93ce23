"""Runs the built program, $PROGRAM, for the scripts beside this file."""
import os
import shlex
import subprocess
import sys

PROGRAM = os.environ["PROGRAM"]


def run(*arguments, check=True, text=True, **streams):
    """Captures standard output and standard error, unless `streams` sends them elsewhere."""
    streams = {"stdout": subprocess.PIPE, "stderr": subprocess.PIPE, **streams}
    return subprocess.run([PROGRAM, *arguments], check=check, text=text, **streams)


def shell(line):
    """Runs the program with the rest of a shell's line, which may have redirections."""
    command = f"{shlex.quote(PROGRAM)} {line}"
    return subprocess.run(command, shell=True, capture_output=True, timeout=60)


def measure(*arguments):
    """Returns the most megabytes that a successful run took, and how many bytes it printed."""
    streams = {"stdout": subprocess.PIPE, "stderr": subprocess.DEVNULL}
    with subprocess.Popen([PROGRAM, *arguments], **streams) as child:
        size = sum(map(len, iter(lambda: child.stdout.read(1 << 20), b"")))
        _, status, usage = os.wait4(child.pid, 0)
    assert status == 0, arguments
    return usage.ru_maxrss / (1 << 20 if sys.platform == "darwin" else 1 << 10), size


def contents(path):
    with open(path, "rb") as file:
        return file.read()
