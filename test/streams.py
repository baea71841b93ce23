#!/usr/bin/env python3
"""Has the built program, $PROGRAM, write to standard streams, pipes and devices."""
import os
import subprocess
import sys

sys.dont_write_bytecode = True
from chorale import RECORDINGS, record
from program import PROGRAM, contents, run, shell

record()
recording = contents("alto.wav")
run("pack", *RECORDINGS, "-o", "song.choir")
run("base", "song.choir", "-o", "base.wav")

# The WAV can go down a pipe.
unchanged = run("play", "song.choir", "-o", "/dev/stdout", text=False)
assert unchanged.stdout == contents("base.wav") and unchanged.stderr == b""

# A device and a named pipe need no --force.
run("pack", *RECORDINGS, "-o", "/dev/null")
os.mkfifo("pipe")
with subprocess.Popen([PROGRAM, "base", "song.choir", "-o", "pipe"]) as child:
    assert contents("pipe") == contents("base.wav") and child.wait(60) == 0

# A stream's own name, or a link to that name, only ever writes to the stream.
for stream, word in [(1, "stdout"), (2, "stderr")]:
    for target in [f"/dev/{word}", f"/dev/fd/{stream}", f"/proc/self/fd/{stream}"]:
        if not os.path.exists(target):
            continue
        os.symlink(target, "shown")
        for name in [target, "shown"]:
            command = f"base song.choir -o {name}"
            assert getattr(shell(command), word) == contents("base.wav"), command
            for mode, exit_code, after in [
                (">", 0, contents("base.wav")),
                (">>", 0, recording + contents("base.wav")),
                ("<", 1, recording),
            ]:
                with open("log", "wb") as file:
                    file.write(recording)
                result = shell(f"{command} {stream}{mode} log")
                assert result.returncode == exit_code and contents("log") == after, (command, mode)
        os.remove("shown")

# A stream that's partway through a file is written from there, even if it isn't set to append.
os.symlink("/dev/stdout", "shown")
for name, stream in [
    ("/dev/stdout", "stdout"), ("/dev/fd/1", "stdout"), ("shown", "stdout"),
    ("/dev/stderr", "stderr"),
]:
    with open("log", "wb") as file:
        file.write(b"earlier")
        file.flush()
        run("base", "song.choir", "-o", name, **{stream: file})
    assert contents("log") == b"earlier" + contents("base.wav"), name

# A full disk is a file that can't be used, whichever command meets it.
if os.path.exists("/dev/full"):
    for command in ["info", "cells", "base -o /dev/stdout", "play -o /dev/stdout"]:
        with open("/dev/full", "wb") as full:
            failed = run(*command.split(), "song.choir", check=False, stdout=full)
        assert failed.returncode == 1, (command, failed)
        assert failed.stderr == "choirmix: standard output: the disk is full\n", (command, failed)
