#!/usr/bin/env python3
"""Runs the built program, $PROGRAM, on surveys of 100,000 points with 5,000 short segments."""
import os
import random
import resource
import subprocess

# Every length here is in millimeters. The ground rises to the north in benches, and each ends in a
# face whose toe and crest are shot more sparsely than the ground between them.
POINTS, SIDE = 95_000, 1_000_000
BENCH, RISE, SHOTS = 40_000, 10_000, 100

random.seed(1)


def write_survey(name, toe, crest):
    """`toe` and `crest` are how far north those are within each bench."""

    def height(y):
        climbed = min(max(y % BENCH - toe, 0), crest - toe)
        return y // BENCH * RISE + climbed * (RISE // (crest - toe))

    rows = [(x, y, "") for x in (0, SIDE) for y in (0, SIDE)]
    rows += [(random.randrange(SIDE), random.randrange(SIDE), "SPOT") for _ in range(POINTS)]
    for bench, south in enumerate(range(0, SIDE, BENCH)):
        for x in range(0, SIDE + 1, SIDE // SHOTS):
            rows += [(x, south + toe, f"TOE{bench}"), (x, south + crest, f"CREST{bench}")]
    with open(name, "w") as file:
        for number, (x, y, code) in enumerate(sorted(rows)):
            print(f"P{number},{x}e-3,{y}e-3,{height(y)}e-3,{code}", file=file)


def run(*options):
    """Returns the report, and the processor's time."""
    start = resource.getrusage(resource.RUSAGE_CHILDREN).ru_utime
    command = [os.environ["PROGRAM"], "before", "after", "boundary", *options]
    report = subprocess.run(command, check=True, stdout=subprocess.PIPE, text=True).stdout
    return report, resource.getrusage(resource.RUSAGE_CHILDREN).ru_utime - start


def expect(found, expected):
    if found != expected:
        raise SystemExit(f"expected {expected}, but got {found}")


write_survey("before", toe=10_000, crest=12_000)
write_survey("after", toe=13_000, crest=18_000)
with open("boundary", "w") as file:
    file.write("0 0\n1000 0\n1000 1000\n0 1000\n")

followed, followed_seconds = run("--breaklines", "CREST,TOE")
ignored, ignored_seconds = run()

# The middle of each of 25 faces, 10 meters high and 1,000 long, goes back by 4.5.
exact = "Cut   1125000.000 cubic units\nFill        0.000 cubic units\n"
expect(followed.split("\n\n")[1], exact)
expect(followed.count(", 50 breaklines, "), 2)
expect(ignored.endswith(exact), False)

# It compares two runs, so that the machine's speed doesn't matter.
if followed_seconds > 2 * ignored_seconds:
    raise SystemExit(f"it took {ignored_seconds:.1f} s, but {followed_seconds:.1f} s with breaklines")
