#!/usr/bin/env python3
"""Gives the built program, $PROGRAM, a long song, the most parts, and a recording of over 4 GB."""
import os
import sys

sys.dont_write_bytecode = True
from chorale import RECORDINGS, closeness, load, record, save
from program import contents, run

# Ten minutes take many batches.
voices = record(repeats=38)
run("pack", *RECORDINGS, "-o", "long.choir")
run("base", "long.choir", "-o", "base.wav")
run("play", "long.choir", "-o", "out.wav")
assert contents("out.wav") == contents("base.wav")
ending = load("base.wav")[-len(voices[0]):]
assert closeness(ending, [sum(samples) for samples in zip(*voices)]) > 25

# The most parts.
crowd = [f"singer {n}.wav" for n in range(255)]
for n, path in enumerate(crowd):
    save(path, voices[n % 4][2000 * n:2000 * n + 30_000])
run("pack", *crowd, "-o", "crowd.choir")
run("play", "crowd.choir", "-v", "singer 254=300", "-o", "out.wav")
assert len(load("out.wav")) == 30_000

# A recording of over 4 GB has a size that has wrapped around. The file is sparse.
os.truncate("alto.wav", os.path.getsize("alto.wav") + 2**32)
refused = run("pack", "alto.wav", "-o", "wrapped.choir", check=False)
assert refused.stderr == "choirmix: alto.wav: its header counts too few samples\n"
assert refused.returncode == 1 and not os.path.exists("wrapped.choir")
