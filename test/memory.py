#!/usr/bin/env python3
"""Checks that playing at other volumes takes hardly more memory than writing the base mix does.

It runs the built program, $PROGRAM, on 20 minutes of the chorale, which have 600,000 cells.
"""
import os
import subprocess
import sys

sys.dont_write_bytecode = True
from chorale import PARTS, save, sing


def peak_megabytes(*arguments):
    child = subprocess.Popen([os.environ["PROGRAM"], *arguments], stderr=subprocess.DEVNULL)
    _, status, usage = os.wait4(child.pid, 0)
    assert status == 0, arguments
    return usage.ru_maxrss / (1 << 20 if sys.platform == "darwin" else 1 << 10)


recordings = [f"{name}.wav" for name in PARTS]
for part, path in enumerate(recordings):
    save(path, sing(part), repeats=75)
peak_megabytes("pack", *recordings, "-o", "song.choir")

base = peak_megabytes("base", "song.choir", "-o", "out.wav")
play = peak_megabytes("play", "song.choir", "-v", "alto=200", "--others", "50", "-o", "out.wav")
print(f"base took {base:.0f} MB, and play {play:.0f} MB")
assert play < base + 10
