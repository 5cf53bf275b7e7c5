#!/usr/bin/env python3
"""Runs the built program, $PROGRAM, with a limit, on a grid of 100,000 points far from the origin."""
from harness import FAR_AWAY, expect, run, write

# Every length here is in millimeters. A square's diagonal is 7.072 meters, once it's rounded up.
STEP, SQUARES = 5000, 320
SIDE = STEP * SQUARES


def run_west_of(east, after, limit, exit_code):
    """The boundary has all of the grid that's west of `east`."""
    write("boundary", [(0, 0), (east, 0), (east, SIDE), (0, SIDE)], FAR_AWAY)
    return run("full", after, "boundary", "--max-side", limit, exit_code=exit_code)


def a_hole_beside_the_boundary_is_no_gap():
    outcome = run_west_of(200 * STEP, "holed", "7.072", exit_code=0)
    expect(outcome.report.count("longest side 7.072\n"), 2)


def a_sliver_of_the_hole_brings_in_each_side_across_it():
    outcome = run_west_of(200 * STEP + 1, "holed", "7.072", exit_code=1)
    expect(outcome.report, "")
    straight, slanted = "holed: a gap of 50.000", "holed: a gap of 50.250"
    expect(
        [line.split(" from ")[0] for line in outcome.problems],
        [straight] + [slanted, straight] * SQUARES,
    )


def every_diagonal_is_named_once_for_each_survey():
    gaps = run_west_of(SIDE, "same", "7.071", exit_code=1).problems
    expect((len(gaps), len(set(gaps))), (2 * SQUARES**2, 2 * SQUARES**2))


steps = range(0, SIDE + 1, STEP)
grid = [(x, y, 0) for x in steps for y in steps]
write("full", grid, FAR_AWAY)
write("same", grid, FAR_AWAY)
write("holed", [(x, y, z) for x, y, z in grid if not 200 * STEP < x < 210 * STEP], FAR_AWAY)

a_hole_beside_the_boundary_is_no_gap()
a_sliver_of_the_hole_brings_in_each_side_across_it()
every_diagonal_is_named_once_for_each_survey()
