#!/usr/bin/env python3
"""Adds bands to some pairs of a simulated sweep, and expects the figures that it has without them."""
import glob
import os
import struct
import subprocess

WIDTH, HEIGHT = 1002, 200  # These are read in three parts.


def run(*args):
    return subprocess.check_output([os.environ["PROGRAM"], *args], text=True)


def flicker(name):
    """Makes two rows 20% brighter and two as much dimmer, all in the last part that's read."""
    with open(name, "r+b") as file:
        for y in range(HEIGHT - 4, HEIGHT):
            file.seek(24 + 2 * WIDTH * y)
            row = struct.unpack(f"<{WIDTH}H", file.read(2 * WIDTH))
            share = 1.2 if y < HEIGHT - 2 else 0.8
            file.seek(24 + 2 * WIDTH * y)
            file.write(struct.pack(f"<{WIDTH}H", *(round(256 + (p - 256) * share) for p in row)))


run("simulate", "--out", "all", "--width", str(WIDTH), "--height", str(HEIGHT))
for name in glob.glob("all/iso200-high-*"):
    os.renames(name, f"sweep/{os.path.basename(name)}")

spoiled = sorted(glob.glob("sweep/*-lit-b.raw"))[3:8:2]
for name in spoiled:
    flicker(name)

banded = run("analyze", "sweep").splitlines()
for name in spoiled:
    os.remove(name)
    os.remove(name.replace("-b.raw", "-a.raw"))

without = run("analyze", "sweep").splitlines()
assert "mismatched lighting (4)" in banded.pop(7)  # The simulated lamp adds one of its own.
assert "no lit pair (3), mismatched lighting (1)" in without.pop(7)
assert banded == without and "use high gain" in banded[-1]
