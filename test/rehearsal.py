#!/usr/bin/env python3
"""Checks how well the built program, $PROGRAM, separates a four-part chorale at 44.1 kHz."""
import os
import sys

sys.dont_write_bytecode = True
from chorale import PARTS, RECORDINGS, closeness, load, record
from program import run

voices = record()
run("pack", *RECORDINGS, "-o", "song.choir")
assert os.path.getsize("song.choir") < sum(map(os.path.getsize, RECORDINGS)) / 40

run("base", "song.choir", "-o", "base.wav")
assert closeness(load("base.wav"), [sum(samples) for samples in zip(*voices)]) > 25

# Each singer can bring their part forward. The base mix is under 2 dB from what they want.
for part, name in enumerate(PARTS):
    played = run("play", "song.choir", "-v", f"{name}=120", "--others", "40", "-o", "out.wav")
    wanted = [0.4 * sum(samples) + 0.8 * samples[part] for samples in zip(*voices)]
    assert closeness(load("out.wav"), wanted) > 10, name
    has_unison = "0:08.1-0:11.1  tenor is poorly separated from alto" in played.stderr
    assert has_unison == (name in ["alto", "tenor"]), played.stderr

# The soprano rests from 0:13 to 0:15.
for line in run("cells", "song.choir").stdout.splitlines()[1:]:
    start, end, _, _, *shares = map(float, line.split("\t"))
    assert sum(shares) == 32, line
    assert shares[0] == 0 or not 13 <= start < end <= 15, line
