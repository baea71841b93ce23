#!/usr/bin/env python3
"""Stops the built program, $PROGRAM, while it's writing, and checks that nothing is left."""
import os
import signal
import subprocess
import sys

sys.dont_write_bytecode = True
from chorale import save, sing
from program import PROGRAM, run


def stop_while_writing(command, sign):
    """Returns false if the command finished before it could be stopped."""
    with open("out.wav", "w") as file:
        file.write("the old file")
    names = set(os.listdir())
    child = subprocess.Popen(
        [PROGRAM, command, "song.choir", "-o", "out.wav", "--force"],
        # Whatever runs this script may have left the signal ignored.
        preexec_fn=lambda: signal.signal(sign, signal.SIG_DFL),
    )
    while child.poll() is None and set(os.listdir()) == names:
        pass
    child.send_signal(sign)
    assert child.wait(60) in [0, -sign], child.returncode
    assert set(os.listdir()) == names, os.listdir()
    if os.path.getsize("out.wav") == os.path.getsize("whole.wav"):
        return False

    with open("out.wav") as file:
        assert file.read() == "the old file" and child.returncode == -sign
    return True


save("alto.wav", sing(1), repeats=38)
run("pack", "alto.wav", "-o", "song.choir")
run("base", "song.choir", "-o", "whole.wav")
for command in ["base", "play"]:
    for sign in [signal.SIGINT, signal.SIGTERM, signal.SIGHUP]:
        assert any(stop_while_writing(command, sign) for _ in range(5)), (command, sign)

# A reader that stops listening ends it quietly, as it does any tool.
child = subprocess.Popen(
    [PROGRAM, "play", "song.choir", "-o", "/dev/stdout"],
    stdout=subprocess.PIPE,
    stderr=subprocess.PIPE,
)
assert child.stdout.read(4) == b"RIFF"
child.stdout.close()
assert child.stderr.read() == b"" and child.wait(60) in [141, -signal.SIGPIPE]
