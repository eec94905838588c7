#!/usr/bin/env python3
"""Holds the built program's regions and lists to Python's, and does the whole job on a sweep."""
import array
import glob
import random

from helpers import editing, run, simulate_sweep, write_list, write_pair

CELLS = ["R Gr Gb B", "Gr R B Gb", "Gb B R Gr", "B Gb Gr R"]


def places_in(left, top, width, height):
    return [(x, y) for y in range(top, top + height) for x in range(left, left + width)]


def option(region):
    return "--region=" + ",".join(map(str, region))


def check_sums(width, height, white, mosaic, region):
    first, second = (random.choices(range(white + 1), k=width * height) for _ in range(2))
    listed = random.choices(places_in(0, 0, width, height), k=width * height // 10)
    write_pair(width, height, white, mosaic, first, second)
    write_list(listed)

    expected = {name: [0] * 7 for name in CELLS[0].split()}
    for x, y in set(places_in(*region)) - set(listed):
        a, b = first[y * width + x], second[y * width + x]
        terms = 1, a, b, (a - b) ** 2, a * b, (a >= white) + (b >= white), (a == 0) + (b == 0)
        name = CELLS[mosaic].split()[2 * (y % 2) + x % 2]
        expected[name] = [total + term for total, term in zip(expected[name], terms)]

    lines = [",".join(map(str, [name, *sums])) for name, sums in expected.items()]
    for method in [], ["--plain"]:
        found = run("sums", "a.raw", "b.raw", option(region), "--defects", "bad.txt", *method)
        assert found.splitlines()[1:] == lines, f"the sums of {region} are wrong"


def median(values):
    return sorted(values)[(len(values) - 1) // 2]


def standing_out(pixels, width, region):
    values = {(x, y): pixels[y * width + x] for x, y in places_in(*region)}
    around = [(i, j) for i in (-2, 0, 2) for j in (-2, 0, 2) if i or j]
    by_corner = {}
    for (x, y), value in values.items():
        neighbors = [values[x + i, y + j] for i, j in around if (x + i, y + j) in values]
        by_corner.setdefault((x % 2, y % 2), []).append((y, x, value - median(neighbors)))

    found = set()
    for offsets in by_corner.values():
        limit = max(10 * median([abs(offset) for _, _, offset in offsets]), 10)
        found |= {(y, x, "high" if by > 0 else "low") for y, x, by in offsets if abs(by) > limit}

    return found


def check_defects(width, height, level, region):
    flaws = [random.randint(-90, 90) * (random.random() < 0.05) for _ in range(width * height)]
    first, second = ([level + flaw + random.randrange(12) for flaw in flaws] for _ in range(2))
    write_pair(width, height, 65535, 0, first, second)
    both = sorted(standing_out(first, width, region) & standing_out(second, width, region))
    assert both
    expected = "".join(f"{x},{y},{kind}\n" for y, x, kind in both)
    assert run("defects", "a.raw", "b.raw", option(region)) == expected, f"{region} is wrong"


def check_whole_job():
    """Spoils a sweep's border and 2.5% of its pixels, and expects to find and leave out just those."""
    width, height, region = 400, 300, (21, 11, 360, 280)
    simulate_sweep("iso200-high", width, height)
    inside = places_in(*region)
    border = set(places_in(0, 0, width, height)) - set(inside)
    stuck = [(x, y) for x, y in inside if x % 27 == 0 and y % 7 == 0]
    focus = [(x, y) for x, y in inside if x % 9 == 4 and y % 7 == 3]
    write_list(stuck + focus)
    expected = run("analyze", "sweep", "--exposures", option(region), "--defects", "bad.txt")
    assert "use high gain" in expected

    for name in glob.glob("sweep/*"):
        with editing(name) as frame:
            for place in [*focus, *border]:
                frame[place] = frame.black + (frame[place] - frame.black) // 4
            for place in stuck:
                frame[place] = 65535

    assert "no mode has enough" in run("analyze", "sweep")
    dark, lit = sorted(glob.glob("sweep/*-dark-?.raw")), sorted(glob.glob("sweep/*-lit-?.raw"))
    found = run("defects", *dark[-2:], option(region)) + run("defects", *lit[18:20], option(region))
    with open("bad.txt", "w") as file:
        file.write(found)

    assert run("analyze", "sweep", "--exposures", option(region), "--defects", "bad.txt") == expected


def check_12_megapixels():
    """Finds and then leaves out 3% of the pixels."""
    row = array.array("H", [1000] * 4000)
    spotted = array.array("H", [4095 if x % 11 == 0 else 1000 for x in range(4000)])
    pixels = (spotted + row + row) * 1000
    write_pair(4000, 3000, 4096, 0, pixels, pixels)
    with open("bad.txt", "w") as file:
        file.write(run("defects", "a.raw", "b.raw"))

    left = 3_000_000 - 364 * 1000 // 4
    for line in run("sums", "a.raw", "b.raw", "--defects", "bad.txt").splitlines()[1:]:
        assert line.split(",")[1:4] == [str(left), str(1000 * left), str(1000 * left)]


random.seed(1)
for mosaic in range(4):
    for left, top in places_in(0, 0, 2, 2):
        check_sums(80, 8, 4095, mosaic, (left, top, 62 + 4 * mosaic, 6))

check_sums(1002, 334, 1023, 1, (3, 5, 900, 320))  # Several strips, and a short last one.
check_sums(1002, 334, 60000, 2, (0, 1, 1002, 332))
check_sums(65534, 6, 16383, 3, (65001, 1, 532, 4))
check_defects(200, 80, 1000, (0, 0, 200, 80))
check_defects(200, 80, 32760, (3, 5, 150, 70))
check_whole_job()
check_12_megapixels()
