#!/usr/bin/env python3
"""Compares the built program's sums, which use real vector instructions, with Python's."""
import random

from helpers import run, write_pair

# For each mosaic, the row and column in a cell of R, Gr, Gb and B.
CORNERS = [
    [(0, 0), (0, 1), (1, 0), (1, 1)],
    [(0, 1), (0, 0), (1, 1), (1, 0)],
    [(1, 0), (1, 1), (0, 0), (0, 1)],
    [(1, 1), (1, 0), (0, 1), (0, 0)],
]


def program_sums(*options):
    lines = run("sums", "a.raw", "b.raw", *options).splitlines()
    return [[int(cell) for cell in line.split(",")[1:]] for line in lines[1:]]


def check(width, height, white, first_values, second_values, mosaic=0):
    first = random.choices(first_values, k=width * height)
    second = random.choices(second_values, k=width * height)
    write_pair(width, height, white, mosaic, first, second)

    expected = []
    for top, left in CORNERS[mosaic]:
        places = [y * width + x for y in range(top, height, 2) for x in range(left, width, 2)]
        a = [first[i] for i in places]
        b = [second[i] for i in places]
        expected.append([
            len(places),
            sum(a),
            sum(b),
            sum((p - q) ** 2 for p, q in zip(a, b)),
            sum(p * q for p, q in zip(a, b)),
            sum(p >= white for p in a + b),
            (a + b).count(0),
        ])

    assert program_sums() == expected, f"the vector sums of {width}x{height} are wrong"
    assert program_sums("--plain") == expected, f"the plain sums of {width}x{height} are wrong"


random.seed(1)
edges = [0, 1, 4094, 4095, 4096, 32767, 32768, 65535]
for width in range(2, 52, 2):  # Every length of a row's tail.
    check(width, 4, 4095, edges, edges)

check(1002, 334, 60000, range(65536), range(65536))  # Several strips, and a short last one.
for a, b in (65535, 65535), (65535, 0), (1, 65535):  # The fullest lanes.
    check(65534, 4, 65535, [a], [b])

# Pixels of up to 14 bits have code of their own.
for width in range(62, 132, 2):
    check(width, 4, 4000, [0, 1, 3999, 4000, 4095], range(4096))

check(1002, 334, 1023, range(1024), range(1024))
check(1002, 334, 16383, range(16384), [*range(16384)] * 4 + [65535])  # Some strips don't fit it.
for white in 1023, 4095, 16383, 32767:
    for a, b in (white, white), (white, 0), (0, white):
        check(65534, 2, white, [a], [b])

# The proofs take the mosaics from the program's own table.
for mosaic in range(4):
    for white in 4095, 65535:
        check(70, 6, white, range(white + 1), range(white + 1), mosaic)
