#!/usr/bin/env python3
"""Runs the built program, $PROGRAM, on boundaries that cross one line thousands of times.

Each test of speed compares two runs, so that the machine's speed doesn't matter.
"""
import os
import resource
import subprocess

TICKS = 10**9  # Every length here is in ticks.
SQUARE = [(x * TICKS, y * TICKS) for x in (0, 100) for y in (0, 100)]


def measure(depth, boundary):
    """Returns the printed cut and fill where level ground goes down by `depth`, and the seconds taken."""
    before = [(x, y, 10 * TICKS) for x, y in SQUARE]
    after = [(x, y, 10 * TICKS - depth(x, y)) for x, y in SQUARE]
    for name, rows in (("before", before), ("after", after), ("boundary", boundary)):
        with open(name, "w") as file:
            for row in rows:
                print(*(f"{value}e-9" for value in row), file=file)
    command = [os.environ["PROGRAM"], "before", "after", "boundary"]
    start = resource.getrusage(resource.RUSAGE_CHILDREN).ru_utime
    report = subprocess.run(command, check=True, stdout=subprocess.PIPE, text=True).stdout
    seconds = resource.getrusage(resource.RUSAGE_CHILDREN).ru_utime - start
    return [line.split()[1] for line in report.splitlines()[-2:]], seconds


def expect(found, expected):
    if found != expected:
        raise SystemExit(f"expected {expected}, but got {found}")


def wavering(corners, north):
    """Its south side runs from x = 30 to x = 90, and `north` gives the y of each corner there."""
    xs = [30 * TICKS + 60 * TICKS * at // corners for at in range(corners)]
    side = [(x, north(x, 1 if at % 2 else -1)) for at, x in enumerate(xs)]
    return side + [(90 * TICKS, 90 * TICKS), (30 * TICKS, 90 * TICKS)]


def a_boundary_along_the_edge_of_the_cut_takes_seconds():
    def along(y, corners):
        boundary = wavering(corners, lambda _, sign: y * TICKS + sign * TICKS // 1000)
        return measure(lambda _, y: y // 10 - 8 * TICKS, boundary)

    for corners, cut in ((8000, "299.987"), (24_000, "299.996")):
        (totals, on_edge), (_, off_edge) = along(80, corners), along(81, corners)
        expect(totals, [cut, "0.000"])
        if on_edge > 100 * off_edge:
            raise SystemExit(f"{corners} corners took {on_edge:.2f} s, but {off_edge:.2f} s off the edge")


a_boundary_along_the_edge_of_the_cut_takes_seconds()
