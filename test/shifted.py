#!/usr/bin/env python3
"""Stores a quiet 10-bit sweep shifted up to 16 bits, and expects the same ranges and defects."""
import glob

from helpers import editing, run, simulate_sweep, write_list

WIDTH, HEIGHT = 1002, 200  # Three strips, and rows that aren't whole vectors.


def rescale(names, change):
    for name in names:
        with editing(name) as frame:
            frame.rescale(change)


def retouch(names, place, change):
    for name in names:
        with editing(name) as frame:
            frame[place] = change(frame[place])


def cells(column, *options):
    rows = run("analyze", "sweep", *options).splitlines()
    return [row.split()[column] for row in rows if row.endswith(" DN")]


simulate_sweep("iso100-high", WIDTH, HEIGHT)
frames, dark = glob.glob("sweep/*"), sorted(glob.glob("sweep/*-dark-?.raw"))[:2]
rescale(frames, lambda value: value // 4)
retouch(dark, (5, 7), lambda value: value + 20)
ranges = cells(8)
assert cells(2) == ["<0.50"] * 4 and run("defects", *dark) == "5,7,high\n"

rescale(frames, lambda value: value * 64)
assert cells(2) == ["<32.00"] * 4 and cells(8) == ranges
assert run("analyze", "sweep").endswith(" Noise under 32 DN was counted as 32.\n")
assert run("defects", *dark) == "5,7,high\n"

# The last pixel of all halves blue's step, unless it's listed or clipped.
last = WIDTH - 1, HEIGHT - 1
retouch(dark[:1], last, lambda value: value + 32)
assert cells(2)[:3] == ["<32.00"] * 3 and cells(2)[3] != "<32.00"
write_list([last])
assert cells(2, "--defects", "bad.txt") == ["<32.00"] * 4
retouch(dark[:1], last, lambda _: 65535)
assert cells(2) == ["<32.00"] * 4
