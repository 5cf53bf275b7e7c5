#!/usr/bin/env python3
"""Runs the built program, $PROGRAM, with twenty blocks on surveys of 100,000 points.

Every length here is in millimeters.
"""
import random

from harness import FAR_AWAY, SIDE, expect, expect_time_within, rough_ground, run, write

BLOCKS = 20

random.seed(1)


def border(x):
    """It runs north, and winds through 500 corners unless it's at the bench's edge."""
    reach = 5000 if 0 < x < SIDE else 0
    return [(x + random.randint(-reach, reach), y) for y in range(0, SIDE + 1, SIDE // 500)]


def blocks_that_fill_an_outline_give_its_totals_in_little_more_time():
    whole, split = run("before", "after", "whole"), run("before", "after", *names)
    expect(split.report.count("Boundary"), BLOCKS)
    for line in (0, 1, -2, -1):
        expect(split.report.splitlines()[line].split(), whole.report.splitlines()[line].split())
    expect_time_within(2.5, split, whole, "splitting the outline into blocks")


def one_corner_a_millimeter_over_a_border_withholds_the_volumes():
    east = list(borders[8])
    east[250] = (east[250][0] + 1, east[250][1])
    write(names[7], east + borders[7][::-1], FAR_AWAY)
    outcome = run("before", "after", *names, exit_code=1)
    expect(outcome.report, "")
    expect([line.split(" at ")[0] for line in outcome.problems], ["b7: overlaps b8"])


write("before", rough_ground(), FAR_AWAY)
write("after", rough_ground(), FAR_AWAY)
write("whole", [(0, 0), (SIDE, 0), (SIDE, SIDE), (0, SIDE)], FAR_AWAY)
borders = [border(x) for x in range(0, SIDE + 1, SIDE // BLOCKS)]
names = [f"b{block}" for block in range(BLOCKS)]
for name, west, east in zip(names, borders, borders[1:]):
    write(name, east + west[::-1], FAR_AWAY)

blocks_that_fill_an_outline_give_its_totals_in_little_more_time()
one_corner_a_millimeter_over_a_border_withholds_the_volumes()
