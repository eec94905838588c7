#!/usr/bin/env python3
"""Adds bands to some pairs of a simulated sweep, and expects the figures that it has without them."""
import glob
import os

from helpers import editing, run, simulate_sweep

WIDTH, HEIGHT = 1002, 200  # These are read in three strips.


def flicker(name):
    """Makes two rows 20% brighter and two as much dimmer, all in the last strip."""
    with editing(name) as frame:
        for y in range(HEIGHT - 4, HEIGHT):
            share = 1.2 if y < HEIGHT - 2 else 0.8
            for x in range(WIDTH):
                frame[x, y] = round(frame.black + (frame[x, y] - frame.black) * share)


simulate_sweep("iso200-high", WIDTH, HEIGHT)
spoiled = sorted(glob.glob("sweep/*-lit-b.raw"))[3:8:2]
for name in spoiled:
    flicker(name)

banded = run("analyze", "sweep").splitlines()
for name in spoiled:
    os.remove(name)
    os.remove(name.replace("-b.raw", "-a.raw"))

without = run("analyze", "sweep").splitlines()
assert "mismatched lighting (4)" in banded.pop(7)  # The simulated lamp adds one of its own.
assert "no lit pair (3), mismatched lighting (1)" in without.pop(7)
assert banded == without and "use high gain" in banded[-1]
