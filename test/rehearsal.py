#!/usr/bin/env python3
"""Runs the built program, $PROGRAM, on a four-part chorale at 44.1 kHz, in an empty folder."""
import os
import subprocess
import sys

sys.dont_write_bytecode = True
from chorale import PARTS, RECORDINGS, closeness, load, record, save
from program import PROGRAM, contents, run

voices = record()
run("pack", *RECORDINGS, "-o", "song.choir")
assert os.path.getsize("song.choir") < sum(map(os.path.getsize, RECORDINGS)) / 40

run("base", "song.choir", "-o", "base.wav")
assert closeness(load("base.wav"), [sum(samples) for samples in zip(*voices)]) > 25

# The WAV can go down a pipe.
unchanged = run("play", "song.choir", "-o", "/dev/stdout", text=False)
assert unchanged.stdout == contents("base.wav") and unchanged.stderr == b""

# An input isn't overwritten under another name either.
os.link("song.choir", "hard")
os.symlink("song.choir", "soft")
before = contents("song.choir")
for name in ["hard", "soft"]:
    refused = run("play", "song.choir", "-o", name, check=False)
    assert refused.returncode == 2 and contents(name) == before, name

# Nor is a recording, even if standard output goes to it.
os.symlink("alto.wav", "take")
before = contents("alto.wav")
for name, output in [("take", "/dev/null"), ("alto.wav", "alto.wav")]:
    with open(output, "ab") as file:
        refused = run("base", "song.choir", "-o", name, check=False, stdout=file)
    assert refused.returncode == 2 and "--force" in refused.stderr, name
    assert contents("alto.wav") == before, name

# A standard stream is added to, even if it goes to a file that has something else in it.
os.symlink("/dev/stdout", "shown")
for name, stream in [
    ("/dev/stdout", "stdout"), ("/dev/fd/1", "stdout"), ("shown", "stdout"),
    ("/dev/stderr", "stderr"),
]:
    with open("log", "wb") as file:
        file.write(b"earlier")
        file.flush()
        run("base", "song.choir", "-o", name, **{stream: file})
    assert contents("log") == b"earlier" + contents("base.wav"), name

# A device and a named pipe need no --force.
run("pack", *RECORDINGS, "-o", "/dev/null")
os.mkfifo("pipe")
with subprocess.Popen([PROGRAM, "base", "song.choir", "-o", "pipe"]) as child:
    assert contents("pipe") == contents("base.wav") and child.wait(60) == 0

# Each singer can bring their part forward. The base mix is under 2 dB from what they want.
for part, name in enumerate(PARTS):
    played = run("play", "song.choir", "-v", f"{name}=120", "--others", "40", "-o", "out.wav")
    wanted = [0.4 * sum(samples) + 0.8 * samples[part] for samples in zip(*voices)]
    assert closeness(load("out.wav"), wanted) > 10, name
    has_unison = "0:08.1-0:11.1  tenor is poorly separated from alto" in played.stderr
    assert has_unison == (name in ["alto", "tenor"]), played.stderr

# The soprano rests from 0:13 to 0:15.
for line in run("cells", "song.choir").stdout.splitlines()[1:]:
    start, end, _, _, *shares = map(float, line.split("\t"))
    assert sum(shares) == 32, line
    assert shares[0] == 0 or not 13 <= start < end <= 15, line

# Ten minutes take many batches.
record(repeats=38)
run("pack", *RECORDINGS, "-o", "long.choir")
run("base", "long.choir", "-o", "base.wav")
run("play", "long.choir", "-o", "out.wav")
assert contents("out.wav") == contents("base.wav")
ending = load("base.wav")[-len(voices[0]):]
assert closeness(ending, [sum(samples) for samples in zip(*voices)]) > 25

# The most parts.
crowd = [f"singer {n}.wav" for n in range(255)]
for n, path in enumerate(crowd):
    save(path, voices[n % 4][2000 * n:2000 * n + 30_000])
run("pack", *crowd, "-o", "crowd.choir")
run("play", "crowd.choir", "-v", "singer 254=300", "-o", "out.wav")
assert len(load("out.wav")) == 30_000

# A full disk is a file that can't be used, whichever command meets it.
if os.path.exists("/dev/full"):
    for command in ["info", "cells", "base -o /dev/stdout", "play -o /dev/stdout"]:
        with open("/dev/full", "wb") as full:
            failed = run(*command.split(), "song.choir", check=False, stdout=full)
        assert failed.returncode == 1, (command, failed)
        assert failed.stderr == "choirmix: standard output: the disk is full\n", (command, failed)

# A recording of over 4 GB has a size that has wrapped around. The file is sparse.
os.truncate("alto.wav", os.path.getsize("alto.wav") + 2**32)
refused = run("pack", "alto.wav", "-o", "wrapped.choir", check=False)
assert refused.stderr == "choirmix: alto.wav: its header counts too few samples\n"
assert refused.returncode == 1 and not os.path.exists("wrapped.choir")
