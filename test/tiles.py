#!/usr/bin/env python3
"""Measures the simulated session in small tiles, whose gains should scatter around the truth."""
import csv
import statistics

from helpers import run

TRIM = {"R": 1.05, "Gr": 1, "Gb": 1, "B": 0.95}

run("simulate", "--out", "frames")
shares = []
for y in range(0, 192, 16):
    for x in range(0, 256, 16):
        figures = run("analyze", "frames", "--csv", "--region", f"{x},{y},16,16")
        for row in csv.DictReader(figures.splitlines()):
            if row["gain_dn_per_e"]:
                truth = 0.0015 * int(row["iso"]) * TRIM[row["channel"]]
                shares.append(float(row["gain_dn_per_e"]) / truth)

mean = statistics.mean(shares)
assert abs(mean - 0.992) < 0.001, f"the tiles' gains average {mean:.3f} of the truth"
