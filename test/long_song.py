#!/usr/bin/env python3
"""Checks every block's map, and the whole report, in a very long song. It runs $PROGRAM.

At 1,024 Hz a block lasts a second, so these 19 hours have more blocks than the longest song at
44.1 kHz. In each second the tenor either doubles the alto or rests.
"""
import itertools
import random
import sys
import wave

sys.dont_write_bytecode = True
from program import run

RATE, HOP, SECONDS = 1024, 64, 68_400


def record(path, sings):
    # A block's frames reach a hop into the second before it, so each second ends in a rest.
    note = bytes([48, 80, 112, 126, 112, 80, 48, 40]) * ((RATE - HOP) // 8) + b"\x80" * HOP
    with wave.open(path, "wb") as file:
        file.setparams((1, 1, RATE, 0, "NONE", ""))
        file.writeframes(b"".join(note if is_sung else b"\x80" * RATE for is_sung in sings))


def clock_time(block):
    tenths = max(10 * block - 1, 0)
    return f"{tenths // 600}:{tenths // 10 % 60:02}.{tenths % 10}"


rng = random.Random(1)
doubles = [rng.random() < 0.5 for _ in range(SECONDS - 1)] + [True]
record("alto.wav", [True] * SECONDS)
record("tenor.wav", doubles)
run("pack", "alto.wav", "tenor.wav", "-o", "song.choir")

with_tenor = set()
for line in run("cells", "song.choir").stdout.splitlines()[1:]:
    start, *_, tenor = line.split("\t")
    if tenor != "0":
        with_tenor.add((round(float(start) * RATE / HOP) + 1) // 16)
assert with_tenor == {block for block in range(SECONDS) if doubles[block]}

wanted = []
for is_doubled, blocks in itertools.groupby(range(SECONDS), lambda block: doubles[block]):
    blocks = list(blocks)
    times = f"{clock_time(blocks[0])}-{clock_time(blocks[-1] + 1)}"
    if is_doubled:
        wanted += [[times, "alto"], [times, "tenor"]]
report = run("play", "song.choir", "-v", "alto=50", "--others", "25", "-o", "/dev/null").stderr
assert [line.split()[:2] for line in report.splitlines()] == wanted
