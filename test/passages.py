#!/usr/bin/env python3
"""Plays passages with the built program, $PROGRAM, at 44.1 kHz and at the largest sizes."""
import random
import sys

sys.dont_write_bytecode = True
from chorale import RATE, RECORDINGS, load, record
from program import measure, run


def clock_time(ms):
    return f"{ms // 60_000}:{ms // 1000 % 60:02}.{ms % 1000:03}"


def samples_in(ms):
    return (ms * RATE + 500) // 1000


# Four minutes, with the most marks and the longest names, in no order.
rng = random.Random(1)
record(repeats=15)
marks = {f"M{n:031}": ms for n, ms in enumerate(rng.sample(range(240_000), 1000))}
given = [f"--mark={name}={clock_time(ms)}" for name, ms in marks.items()]
run("pack", *RECORDINGS, *given, "-o", "song.choir")

names = sorted(marks, key=marks.get)
assert [line.split()[1] for line in run("info", "song.choir").stdout.splitlines()[4:]] == names
refused = run("base", "song.choir", "--section", "B", "-o", "out.wav", check=False)
assert refused.returncode == 2 and refused.stderr.endswith(f" {', '.join(names)}\n")

# At these volumes the song clips.
play = ["play", "song.choir", "-v", "alto=900", "--others", "300", "-o", "out.wav"]
turned_down = run(*play).stderr.splitlines()[0]
assert turned_down.startswith("Turned everything down")
whole = load("out.wav")
for first, last, repeat in [(0, 1, 99), (500, 501, 99), (100, 900, 2), (998, 999, 1)]:
    lead, gap = rng.randrange(3000), rng.randrange(3000)
    bounds = ["--from", names[first], "--to", clock_time(marks[names[last]])]
    options = ["--section", names[first]] if last == first + 1 else bounds
    options += ["--lead", clock_time(lead), "--gap", clock_time(gap), "--repeat", str(repeat)]
    assert run(*play, *options).stderr.splitlines()[0] == turned_down
    start = max(samples_in(marks[names[first]]) - samples_in(lead), 0)
    passage = whole[start:samples_in(marks[names[last]])].tobytes()
    assert load("out.wav").tobytes() == bytes(2 * samples_in(gap)).join([passage] * repeat), options

# A gap that all but fills a WAV file takes no more memory than a short one. The next is too long.
twice = ["base", "song.choir", "--to", "1", "--repeat", "2", "-o", "/dev/stdout", "--gap"]
megabytes = []
for gap in [1000, 48_693_773]:
    taken, size = measure(*twice, clock_time(gap))
    assert size == 44 + 2 * (2 * RATE + samples_in(gap)) + 20
    megabytes.append(taken)
assert megabytes[1] < megabytes[0] + 10, megabytes
refused = run(*twice, clock_time(48_693_774), check=False)
assert (refused.returncode, refused.stdout) == (2, "") and "too long" in refused.stderr

# The longest fades: all the rest of the song, on both sides, crossing in a gap that's just as long.
start, end, gap = 120 * RATE, 121 * RATE, 120 * RATE
faded = run(*play, "--from", "120", "--to", "121", "--repeat", "2", "--gap", "120", "--fade", "9:00")
assert faded.stderr.splitlines()[0] == turned_down
heard = load("out.wav")
before, after, second = start, len(whole) - end, end + gap
assert len(heard) == before + 2 * RATE + gap + after
assert heard[start:end] == heard[second:second + RATE] == whole[start:end]
for k in range(1, gap + 1, 97):
    fading_in = whole[start - k] * (before - k) / before
    assert abs(heard[start - k] - fading_in) <= 1.01
    out = gap + 1 - k
    fading_out = whole[end - 1 + out] * (after - out) / after if out <= after else 0
    assert abs(heard[second - k] - fading_in - fading_out) <= 1.01
    assert out > after or abs(heard[second + RATE - 1 + out] - fading_out) <= 1.01
