#!/usr/bin/env python3
"""Checks that the built program, $PROGRAM, keeps a file that one of its streams has open."""
import os
import shlex
import subprocess
import sys

sys.dont_write_bytecode = True
from chorale import save, sing


def shell(line):
    program = shlex.quote(os.environ["PROGRAM"])
    return subprocess.run(f"{program} {line}", shell=True, capture_output=True, timeout=60)


def contents(path):
    with open(path, "rb") as file:
        return file.read()


def expect_kept(line, before):
    with open("keep.wav", "wb") as file:
        file.write(before)
    refused = shell(line)
    assert contents("keep.wav") == before, line
    assert refused.returncode == 2, (line, refused)
    return refused


save("alto.wav", sing(1)[:4000])
recording = contents("alto.wav")
assert shell("pack alto.wav -o song.choir").returncode == 0
os.symlink("keep.wav", "link.wav")
os.symlink("keep.wav", "link.choir")

# The message is on whichever stream can still show it.
for command in [
    "base song.choir -o link.wav", "play song.choir -o link.wav", "pack alto.wav -o link.choir",
]:
    assert b"--force" in expect_kept(f"{command} 1< keep.wav", recording).stderr
    assert b"--force" in expect_kept(f"{command} 2< keep.wav", recording).stdout
