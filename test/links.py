#!/usr/bin/env python3
"""Checks that no link, and no open stream, gets the built program, $PROGRAM, to replace a file."""
import os
import sys

sys.dont_write_bytecode = True
from chorale import save, sing
from program import contents, run, shell


def expect_kept(line, before):
    with open("keep.wav", "wb") as file:
        file.write(before)
    refused = shell(line)
    assert contents("keep.wav") == before, line
    assert refused.returncode == 2, (line, refused)
    return refused


save("alto.wav", sing(1)[:4000])
recording = contents("alto.wav")
assert shell("pack alto.wav -o song.choir").returncode == 0
os.symlink("keep.wav", "link.wav")
os.symlink("keep.wav", "link.choir")

# An input isn't overwritten under another name.
os.link("song.choir", "hard.choir")
os.symlink("song.choir", "soft.choir")
before = contents("song.choir")
for name in ["hard.choir", "soft.choir"]:
    refused = run("play", "song.choir", "-o", name, check=False)
    assert refused.returncode == 2 and contents(name) == before, name

# A recording isn't replaced through a link, or by its own name when standard output goes to it.
for line in ["base song.choir -o link.wav >> /dev/null", "base song.choir -o keep.wav >> keep.wav"]:
    assert b"--force" in expect_kept(line, recording).stderr, line

# The message is on whichever stream can still show it.
for command in [
    "base song.choir -o link.wav", "play song.choir -o link.wav", "pack alto.wav -o link.choir",
]:
    assert b"--force" in expect_kept(f"{command} 1< keep.wav", recording).stderr
    assert b"--force" in expect_kept(f"{command} 2< keep.wav", recording).stdout

# Whatever name leads to the file, and however the streams have it open.
os.mkdir("dev")
os.link("keep.wav", "hard")
links = {
    "absolute": os.path.abspath("keep.wav"),
    "twice": "link.wav",
    "to-hard": "hard",
    "dev/stdout": "../keep.wav",
    "lookalike": "dev/stdout",
}
for name, target in links.items():
    os.symlink(target, name)

for command in ["base song.choir", "play song.choir", "pack alto.wav"]:
    for name in ["hard", "link.choir", *links]:
        for before in [recording, b"fLaC and then a recording of another kind"]:
            for mode in ["<", "<>", ">>"]:
                for streams in ["0", "1", "2", "12"]:
                    redirections = " ".join(f"{stream}{mode} keep.wav" for stream in streams)
                    refused = expect_kept(f"{command} -o {name} {redirections}", before)
                    has_message = b"--force" in refused.stdout + refused.stderr
                    assert has_message == (streams != "12"), (name, redirections, refused)

# --force still replaces it.
assert shell("base song.choir -o base.wav").returncode == 0
assert shell("base song.choir -o link.wav --force 1< keep.wav").returncode == 0
assert contents("keep.wav") == contents("base.wav")
