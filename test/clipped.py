#!/usr/bin/env python3
"""Clips the same few pixels of a sweep in different ways, and expects the same report each time."""
import glob
import random

from helpers import editing, run, simulate_sweep

WIDTH, HEIGHT = 1002, 200  # Three strips, and rows that aren't whole vectors.


def report_with(first, second):
    for suffix, level in ("a", first), ("b", second):
        for name in glob.glob(f"sweep/*-{suffix}.raw"):
            with editing(name) as frame:
                for place in places:
                    frame.pixels[place] = level

    return run("analyze", "sweep", "--exposures")


simulate_sweep("iso200-high", WIDTH, HEIGHT)
random.seed(1)
places = [0, WIDTH * HEIGHT - 1, *random.sample(range(WIDTH * HEIGHT), 16)]
stuck = report_with(4095, 4095)
assert "use high gain" in stuck
for first, second in (0, 0), (65535, 65535), (4095, 256), (256, 0):
    assert report_with(first, second) == stuck, f"pixels of {first} and {second} changed the report"
