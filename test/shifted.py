#!/usr/bin/env python3
"""Stores a quiet 10-bit sweep shifted up to 16 bits, and expects the same ranges and defects."""
import array
import glob
import os
import subprocess

WIDTH, HEIGHT = 1002, 200  # Three strips, and rows that aren't whole vectors.


def run(*args):
    return subprocess.check_output([os.environ["PROGRAM"], *args], text=True, timeout=20)


def retouch(names, places, change):
    """`places` count words from the start of a file, whose pixels begin at 12."""
    for name in names:
        with open(name, "r+b") as file:
            words = array.array("H", file.read())
            for at in places:
                words[at] = change(words[at])
            file.seek(0)
            file.write(words.tobytes())


def cells(column, *options):
    rows = run("analyze", "sweep", *options).splitlines()
    return [row.split()[column] for row in rows if row.endswith(" DN")]


run("simulate", "--out", "all", "--width", str(WIDTH), "--height", str(HEIGHT))
for name in glob.glob("all/iso100-high-*"):
    os.renames(name, f"sweep/{os.path.basename(name)}")

frames, dark = glob.glob("sweep/*"), sorted(glob.glob("sweep/*-dark-?.raw"))[:2]
levels_and_pixels = [4, 5, *range(12, 12 + WIDTH * HEIGHT)]
retouch(frames, levels_and_pixels, lambda value: value // 4)
retouch(dark, [12 + 7 * WIDTH + 5], lambda value: value + 20)
ranges = cells(8)
assert cells(2) == ["<0.50"] * 4 and run("defects", *dark) == "5,7,high\n"

retouch(frames, levels_and_pixels, lambda value: value * 64)
assert cells(2) == ["<32.00"] * 4 and cells(8) == ranges
assert run("analyze", "sweep").endswith(" Noise under 32 DN was counted as 32.\n")
assert run("defects", *dark) == "5,7,high\n"

# The last pixel of all halves blue's step, unless it's listed or clipped.
last = [11 + WIDTH * HEIGHT]
retouch(dark[:1], last, lambda value: value + 32)
assert cells(2)[:3] == ["<32.00"] * 3 and cells(2)[3] != "<32.00"
with open("bad.txt", "w") as file:
    file.write(f"{WIDTH - 1},{HEIGHT - 1}\n")
assert cells(2, "--defects", "bad.txt") == ["<32.00"] * 4
retouch(dark[:1], last, lambda _: 65535)
assert cells(2) == ["<32.00"] * 4
