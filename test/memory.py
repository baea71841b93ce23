#!/usr/bin/env python3
"""Checks that playing at other volumes takes hardly more memory than writing the base mix does.

It runs the built program, $PROGRAM, on 20 minutes of the chorale, which have 600,000 cells.
"""
import sys

sys.dont_write_bytecode = True
from chorale import RECORDINGS, record
from program import measure, run

record(repeats=75)
run("pack", *RECORDINGS, "-o", "song.choir")

base, _ = measure("base", "song.choir", "-o", "out.wav")
play, _ = measure("play", "song.choir", "-v", "alto=200", "--others", "50", "-o", "out.wav")
print(f"base took {base:.0f} MB, and play {play:.0f} MB")
assert play < base + 10
