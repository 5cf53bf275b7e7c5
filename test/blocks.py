#!/usr/bin/env python3
"""Runs the built program, $PROGRAM, with twenty blocks on surveys of 100,000 points."""
import os
import random
import resource
import subprocess

POINTS, BLOCKS = 100_000, 20
SIDE = 1_000_000  # Every length here is in millimeters.
FAR_AWAY = (-39_512_345_678, 3_999_000_000_001, 4_321_987)

random.seed(1)


def write(name, rows):
    with open(name, "w") as file:
        for row in rows:
            print(*(f"{value + shift}e-3" for value, shift in zip(row, FAR_AWAY)), file=file)


def rough_ground():
    spots = {(random.randrange(SIDE), random.randrange(SIDE)) for _ in range(POINTS)}
    spots |= {(0, 0), (0, SIDE), (SIDE, 0), (SIDE, SIDE)}
    return [(x, y, random.randrange(2000)) for x, y in sorted(spots)]


def border(x):
    """It runs north, and winds through 500 corners unless it's at the bench's edge."""
    reach = 5000 if 0 < x < SIDE else 0
    return [(x + random.randint(-reach, reach), y) for y in range(0, SIDE + 1, SIDE // 500)]


def run(boundaries):
    """Returns the outcome, and the processor's seconds."""
    start = resource.getrusage(resource.RUSAGE_CHILDREN).ru_utime
    command = [os.environ["PROGRAM"], "before", "after", *boundaries]
    outcome = subprocess.run(command, capture_output=True, text=True)
    return outcome, resource.getrusage(resource.RUSAGE_CHILDREN).ru_utime - start


def expect(found, expected):
    if found != expected:
        raise SystemExit(f"expected {expected}, but got {found}")


def blocks_that_fill_an_outline_give_its_totals_in_little_more_time():
    (whole, whole_seconds), (split, split_seconds) = run(["whole"]), run(names)
    expect((whole.returncode, split.returncode), (0, 0))
    expect(split.stdout.count("Boundary"), BLOCKS)
    for line in (0, 1, -2, -1):
        expect(split.stdout.splitlines()[line].split(), whole.stdout.splitlines()[line].split())
    if split_seconds > 2.5 * whole_seconds:
        raise SystemExit(f"one outline took {whole_seconds:.1f} s, but its blocks took {split_seconds:.1f} s")


def one_corner_a_millimeter_over_a_border_withholds_the_volumes():
    east = list(borders[8])
    east[250] = (east[250][0] + 1, east[250][1])
    write(names[7], east + borders[7][::-1])
    outcome, _ = run(names)
    expect((outcome.returncode, outcome.stdout), (1, ""))
    expect([line.split(" at ")[0] for line in outcome.stderr.splitlines()[:-1]], ["b7: overlaps b8"])


write("before", rough_ground())
write("after", rough_ground())
write("whole", [(0, 0), (SIDE, 0), (SIDE, SIDE), (0, SIDE)])
borders = [border(x) for x in range(0, SIDE + 1, SIDE // BLOCKS)]
names = [f"b{block}" for block in range(BLOCKS)]
for name, west, east in zip(names, borders, borders[1:]):
    write(name, east + west[::-1])

blocks_that_fill_an_outline_give_its_totals_in_little_more_time()
one_corner_a_millimeter_over_a_border_withholds_the_volumes()
