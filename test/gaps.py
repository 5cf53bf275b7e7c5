#!/usr/bin/env python3
"""Runs the built program, $PROGRAM, with a limit, on a grid of 100,000 points far from the origin."""
import os
import subprocess

# Every length here is in millimeters. A square's diagonal is 7.072 meters, once it's rounded up.
STEP, SQUARES = 5000, 320
SIDE = STEP * SQUARES
FAR_AWAY = (-39_512_345_678, 3_999_000_000_001, 4_321_987)


def write(name, rows):
    with open(name, "w") as file:
        for row in rows:
            print(*(f"{value + shift}e-3" for value, shift in zip(row, FAR_AWAY)), file=file)


def run(after, east, limit):
    """The boundary has all of the grid that's west of `east`."""
    write("boundary", [(0, 0), (east, 0), (east, SIDE), (0, SIDE)])
    command = [os.environ["PROGRAM"], "full", after, "boundary", "--max-side", limit]
    return subprocess.run(command, capture_output=True, text=True)


def expect(found, expected):
    if found != expected:
        raise SystemExit(f"expected {expected}, but got {found}")


def a_hole_beside_the_boundary_is_no_gap():
    outcome = run("holed", 200 * STEP, "7.072")
    expect((outcome.returncode, outcome.stdout.count("longest side 7.072\n")), (0, 2))


def a_sliver_of_the_hole_brings_in_each_side_across_it():
    outcome = run("holed", 200 * STEP + 1, "7.072")
    expect((outcome.returncode, outcome.stdout), (1, ""))
    straight, slanted = "holed: a gap of 50.000", "holed: a gap of 50.250"
    expect(
        [line.split(" from ")[0] for line in outcome.stderr.splitlines()[:-1]],
        [straight] + [slanted, straight] * SQUARES,
    )


def every_diagonal_is_named_once_for_each_survey():
    outcome = run("same", SIDE, "7.071")
    gaps = outcome.stderr.splitlines()[:-1]
    expect((outcome.returncode, len(gaps), len(set(gaps))), (1, 2 * SQUARES**2, 2 * SQUARES**2))


steps = range(0, SIDE + 1, STEP)
grid = [(x, y, 0) for x in steps for y in steps]
write("full", grid)
write("same", grid)
write("holed", [(x, y, z) for x, y, z in grid if not 200 * STEP < x < 210 * STEP])

a_hole_beside_the_boundary_is_no_gap()
a_sliver_of_the_hole_brings_in_each_side_across_it()
every_diagonal_is_named_once_for_each_survey()
