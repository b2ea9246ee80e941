#!/usr/bin/env python3
"""Listens to what the built program writes, knowing only the file and the commentary."""
import array
import cmath
import math
import os
import re
import subprocess
import wave

RATE = 44100


def level_at(samples, hertz):
    turn = -2j * math.pi * hertz / RATE
    return 2 * abs(sum(x * cmath.exp(turn * at) for at, x in enumerate(samples))) / len(samples)


def loudness(samples):
    return math.sqrt(sum(x * x for x in samples) / len(samples))


def brightness(samples):
    """Roughly the middle of the spectrum, in hertz."""
    changes = [after - before for before, after in zip(samples, samples[1:])]
    return loudness(changes) / loudness(samples) * RATE / math.tau


def record(*settings):
    command = [os.environ["PROGRAM"], *map(str, settings), "--out", "-"]
    return subprocess.run(command, check=True, capture_output=True).stdout


def final_shape(stubbornness):
    """How far the thing has got toward a mug, in percent, by the pitch of the teaspoon's last tap."""
    samples = array.array("h", record("-l", 20, "-s", stubbornness)[44:])
    last_tap = samples[0::2][-RATE:][: RATE // 10]

    # The rim's clink slides from 790 Hz on a doughnut to 1,976 Hz on a mug.
    shapes = [tenths / 10 for tenths in range(600, 1001, 2)]
    return max(shapes, key=lambda shape: level_at(last_tap, 790 * (1976 / 790) ** (shape / 100)))


def listen(tempo, length, stubbornness):
    settings = ["-t", str(tempo), "-l", str(length), "-s", str(stubbornness)]
    run = subprocess.run([os.environ["PROGRAM"], *settings], check=True, capture_output=True)
    times = re.findall(r"^(\d+):(\d\d) ", run.stderr.decode(), re.MULTILINE)
    _, roll, comeback, lap = [60 * int(minutes) + int(seconds) for minutes, seconds in times]

    with wave.open("duel.wav") as file:
        assert file.getparams()[:4] == (2, 2, RATE, length * RATE)
        samples = array.array("h", file.readframes(length * RATE))
    assert 29000 < max(map(abs, samples)) < 32000
    left, right = samples[0::2], samples[1::2]
    both = [a + b for a, b in zip(left, right)]

    def span(ear, start, end):
        return ear[round(start * RATE) : round(end * RATE)]

    # The drummers trade bars, starting on the left, and the roll is on the right.
    bar = 240 / tempo
    for turn in range(int(roll / bar) - 1):
        near, far = (left, right) if turn % 2 == 0 else (right, left)
        start, end = 0.5 + turn * bar, 0.5 + (turn + 1) * bar
        assert loudness(span(near, start, end)) > 2.5 * loudness(span(far, start, end)), turn
    assert loudness(span(right, roll + 1, comeback)) > 2.5 * loudness(span(left, roll + 1, comeback))

    # Thuds brighten, are pounded partway back, and brighten again.
    dough = brightness(span(both, 0.5, 1.5))
    china = brightness(span(both, roll - 0.5, roll + 1))
    setback = brightness(span(both, comeback, comeback + 1.5))
    mug = brightness(span(both, lap - 1, lap))
    teaspoon = brightness(span(both, lap + 1, length))
    heard = (dough, china, setback, mug, teaspoon)
    assert 1.5 * dough < setback and 1.5 * setback < min(china, mug) and mug < teaspoon, heard

    # The hole's note is there in every second, at the same pitch.
    for second in range(length):
        sound = span(both, second, second + 1)
        note = level_at(sound, 98) + level_at(sound, 196)
        assert note > loudness(sound) / 5, second
        for shift in (-1, 1):
            assert note > level_at(sound, 98 + shift) + level_at(sound, 196 + 2 * shift), second


listen(tempo=132, length=75, stubbornness=5)
listen(tempo=90, length=60, stubbornness=10)
listen(tempo=200, length=30, stubbornness=0)

# Each step of stubbornness can be heard in the mug that wins, from 98% down to 71%.
for stubbornness in range(11):
    shape = final_shape(stubbornness)
    assert abs(shape - (98 - 2.7 * stubbornness)) < 0.5, (stubbornness, shape)

# Each seed gives a file of its own, and the defaults are those in README.md.
seeds = [-1, 0, 1, 2, 3, 2**32 + 1, 2**63 - 1, -(2**63)]
assert len({record("-l", 20, "--seed", seed) for seed in seeds}) == len(seeds)
assert record() == record("-t", 132, "-l", 75, "-s", 5, "--seed", 1)
