#!/usr/bin/env python3
"""Clips the same few pixels of a sweep in different ways, and expects the same report each time."""
import glob
import os
import random
import struct
import subprocess

WIDTH, HEIGHT = 1002, 200  # Three strips, and rows that aren't whole vectors.


def run(*args):
    return subprocess.check_output([os.environ["PROGRAM"], *args], text=True)


def report_with(first, second):
    for suffix, level in ("a", first), ("b", second):
        for name in glob.glob(f"sweep/*-{suffix}.raw"):
            with open(name, "r+b") as file:
                for place in places:
                    file.seek(24 + 2 * place)
                    file.write(struct.pack("<H", level))

    return run("analyze", "sweep", "--exposures")


run("simulate", "--out", "all", "--width", str(WIDTH), "--height", str(HEIGHT))
for name in glob.glob("all/iso200-high-*"):
    os.renames(name, f"sweep/{os.path.basename(name)}")

random.seed(1)
places = [0, WIDTH * HEIGHT - 1, *random.sample(range(WIDTH * HEIGHT), 16)]
stuck = report_with(4095, 4095)
assert "use high gain" in stuck
for first, second in (0, 0), (65535, 65535), (4095, 256), (256, 0):
    assert report_with(first, second) == stuck, f"pixels of {first} and {second} changed the report"
