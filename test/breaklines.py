#!/usr/bin/env python3
"""Runs the built program, $PROGRAM, on surveys of 100,000 points with 5,000 short segments."""
import random

from harness import SIDE, expect, expect_time_within, run, write_lines

# Every length here is in millimeters. The ground rises to the north in benches, and each ends in a
# face whose toe and crest are shot more sparsely than the ground between them.
POINTS = 95_000
BENCH, RISE, SHOTS = 40_000, 10_000, 100

# The middle of each of 25 faces, 10 meters high and 1,000 long, goes back by 4.5.
EXACT_TOTALS = "Cut   1125000.000 cubic units\nFill        0.000 cubic units\n"

random.seed(1)


def write_survey(name, toe, crest):
    """`toe` and `crest` are how far north those are within each bench."""

    def height(y):
        climbed = min(max(y % BENCH - toe, 0), crest - toe)
        return y // BENCH * RISE + climbed * (RISE // (crest - toe))

    rows = [(x, y, "") for x in (0, SIDE) for y in (0, SIDE)]
    rows += [(random.randrange(SIDE), random.randrange(SIDE), "SPOT") for _ in range(POINTS)]
    for bench, south in enumerate(range(0, SIDE, BENCH)):
        for x in range(0, SIDE + 1, SIDE // SHOTS):
            rows += [(x, south + toe, f"TOE{bench}"), (x, south + crest, f"CREST{bench}")]
    write_lines(name, (f"P{at},{x}e-3,{y}e-3,{height(y)}e-3,{code}" for at, (x, y, code) in enumerate(sorted(rows))))


def following_the_faces_gives_their_exact_volume():
    expect(followed.report.split("\n\n")[1], EXACT_TOTALS)
    expect(followed.report.count(", 50 breaklines, "), 2)


def ignoring_the_faces_gives_another_volume():
    expect(ignored.report.endswith(EXACT_TOTALS), False)


def short_segments_cost_little_time():
    expect_time_within(2, followed, ignored, "following the breaklines")


write_survey("before", toe=10_000, crest=12_000)
write_survey("after", toe=13_000, crest=18_000)
write_lines("boundary", ["0 0", "1000 0", "1000 1000", "0 1000"])
followed = run("before", "after", "boundary", "--breaklines", "CREST,TOE")
ignored = run("before", "after", "boundary")

following_the_faces_gives_their_exact_volume()
ignoring_the_faces_gives_another_volume()
short_segments_cost_little_time()
