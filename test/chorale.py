"""Four made-up singers, with vibrato, vowels and room noise.

`python3 test/chorale.py FOLDER` makes that folder, and saves their recordings in it.
"""
import array
import math
import os
import random
import sys
import wave

RATE = 44100
PARTS = ["soprano", "alto", "tenor", "bass"]
RECORDINGS = [f"{name}.wav" for name in PARTS]

# One MIDI note for each part and each second. The tenor joins the alto from 0:08 to 0:11.
CHORDS = [
    (72, 67, 64, 48), (72, 69, 65, 53), (74, 67, 59, 55), (76, 67, 60, 48),
    (77, 69, 62, 50), (76, 69, 60, 45), (74, 65, 57, 50), (74, 67, 59, 43),
    (72, 64, 64, 45), (71, 62, 62, 43), (69, 65, 65, 50), (71, 65, 62, 43),
    (72, 64, 55, 48), (None, 65, 57, 50), (None, 67, 59, 52), (72, 64, 55, 48),
]
VOWELS = [(700, 1200, 2700), (400, 2000, 2600), (450, 800, 2800)]


def one_cycle(pitch, vowel):
    heights = [
        (0.15 + sum(1 / (1 + ((k * pitch - formant) / 120) ** 2) for formant in vowel)) / k
        for k in range(1, int(8000 / pitch))
    ]
    scale = 3500 / math.hypot(*heights)
    return [
        scale * sum(h * math.sin(math.tau * k * n / 2048) for k, h in enumerate(heights, 1))
        for n in range(2048)
    ]


def sing(part):
    rng = random.Random(part)
    samples = array.array("h")
    for second, chord in enumerate(CHORDS):
        if chord[part] is None:
            samples.extend([0] * RATE)
            continue

        pitch = 440 * 2 ** ((chord[part] - 69 + rng.uniform(-0.08, 0.08)) / 12)
        cycle = one_cycle(pitch, VOWELS[second % 3])
        phase, vibrato = rng.random(), rng.uniform(4.8, 6.2) * math.tau / RATE
        for n in range(RATE):
            phase += pitch * (1 + 0.012 * math.sin(vibrato * n)) / RATE
            fade = min(1, n / 2000, (RATE - n) / 2000)
            samples.append(round(fade * cycle[int(phase * 2048) % 2048] + rng.uniform(-8, 8)))
    return samples


def save(path, samples, repeats=1):
    with wave.open(path, "wb") as file:
        file.setparams((1, 2, RATE, 0, "NONE", ""))
        for _ in range(repeats):
            file.writeframes(samples)


def record(repeats=1):
    """Saves RECORDINGS in this folder, and returns each part's samples for one time through."""
    voices = [sing(part) for part in range(len(PARTS))]
    for path, voice in zip(RECORDINGS, voices):
        save(path, voice, repeats)
    return voices


def load(path):
    with wave.open(path) as file:
        return array.array("h", file.readframes(file.getnframes()))


def closeness(heard, wanted):
    """How far the wanted sound is above the error, in decibels."""
    error = sum((a - b) ** 2 for a, b in zip(heard, wanted, strict=True))
    return 10 * math.log10(sum(b * b for b in wanted) / error)


if __name__ == "__main__":
    if len(sys.argv) != 2 or os.path.exists(sys.argv[1]):
        sys.exit("Give the name of a new folder for the recordings.")
    os.makedirs(sys.argv[1])
    os.chdir(sys.argv[1])
    record()
