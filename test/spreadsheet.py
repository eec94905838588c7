#!/usr/bin/env python3
"""Reads the built program's CSV as a spreadsheet would, and holds it to the report."""
import csv
import glob
import re

from helpers import editing, run, write_list

NUMBER = re.compile(r"-?\d+(\.\d+)?")


def check(*options):
    """Returns the rows, without the heading."""
    report = run("analyze", "frames", *options)
    advised = re.findall(r"^ISO (\d+): (?:use|stay in|switch to) (\w+) gain", report, re.M)
    expected = []
    for line in report.splitlines():
        if title := re.fullmatch(r"ISO (\d+), (\w+) gain", line):
            setting = title.groups()
        elif re.match(r"(R|Gr|Gb|B) ", line):
            channel, *figures, _, note = line.split(maxsplit=10)
            if figures[1].startswith("<"):
                note += f". Noise is under 0.50 DN ({figures[2][1:]} e-)"
                note += f" and range is over {figures[7][1:]} stops."
            assert all(figure == "-" or NUMBER.fullmatch(figure.lstrip("<>")) for figure in figures)
            cells = [figure if NUMBER.fullmatch(figure) else "" for figure in figures]
            expected.append([*setting, channel, *cells, "yes" if setting in advised else "no", note])

    heading, *rows = csv.reader(run("analyze", "frames", "--csv", *options).splitlines())
    assert len(heading) == 13 and len(rows) == 32 and rows == expected, f"{options} is wrong"
    return rows


def drop_two_bits():
    """Makes the sensor a 10-bit one, whose quieter settings' noise is under 0.5 DN."""
    for name in glob.glob("frames/*"):
        with editing(name) as frame:
            frame.rescale(lambda value: value // 4)


run("simulate", "--out", "frames", "--width", "128", "--height", "96")
assert all(all(row) for row in check())

write_list([(5, 5), (20, 9)])
check("--region", "3,1,100,80", "--defects", "bad.txt")
assert any(row[12] == "too few valid exposures" for row in check("--region", "0,0,4,4"))

drop_two_bits()
assert {"Noise is under" in row[12] for row in check()} == {True, False}
