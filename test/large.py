#!/usr/bin/env python3
"""Runs the built program, $PROGRAM, on surveys of 100,000 points."""
import itertools
import math
import os
import random
import resource
import subprocess
from fractions import Fraction

POINTS = 100_000
SIDE = 1_000_000  # Every length here is in millimeters.
ORIGIN = (0, 0, 0)
FAR_AWAY = (-39_512_345_678, 3_999_000_000_001, 4_321_987)

random.seed(1)


def scatter(height):
    spots = {(random.randrange(SIDE), random.randrange(SIDE)) for _ in range(POINTS)}
    spots |= {(0, 0), (0, SIDE), (SIDE, 0), (SIDE, SIDE)}
    return [(x, y, height(x, y)) for x, y in sorted(spots)]


def measure(before, after, boundary, offset):
    """Returns the cut and the fill, as they're printed."""
    for name, rows in (("before", before), ("after", after), ("boundary", boundary)):
        with open(name, "w") as file:
            for row in rows:
                print(*(f"{value + shift}e-3" for value, shift in zip(row, offset)), file=file)
    command = [os.environ["PROGRAM"], "before", "after", "boundary"]
    report = subprocess.run(command, check=True, stdout=subprocess.PIPE, text=True).stdout
    return [Fraction(line.split()[1]) for line in report.splitlines()[-2:]]


def expect(found, expected):
    if found != expected:
        raise SystemExit(f"expected {expected}, but got {found}")


def comb(teeth):
    """A spine along the south, with teeth running north. Returns its corners and its rectangles."""
    width, spine, tip = SIDE // (2 * teeth), 100_001, 900_007
    corners, rectangles = [(0, 0), (SIDE, 0), (SIDE, spine)], [(0, SIDE, spine)]
    for tooth in reversed(range(teeth)):
        west, east = 2 * tooth * width, (2 * tooth + 1) * width
        corners += [(east, spine), (east, tip), (west, tip), (west, spine)]
        rectangles.append((west, east, tip - spine))
    return corners, rectangles


def grid(height):
    """Every square has two equally good diagonals, and hundreds of points lie along each edge."""
    steps = range(0, SIDE + 1, SIDE // 320)
    return [(x, y, height(x, y)) for x in steps for y in steps]


def four_corners(height):
    return [(x, y, height(x, y)) for x in (0, SIDE) for y in (0, SIDE)]


def planes_give_the_exact_answer(survey_before, survey_after):
    """The ground goes down by `hinge - x`, so each rectangle holds one or two wedges."""
    hinge = 401_003
    before = survey_before(lambda x, y: 2 * y + hinge)
    after = survey_after(lambda x, y: 2 * y + x)
    corners, rectangles = comb(250)

    def wedges(depth):
        doubled = sum(
            abs(max(depth(west), 0) ** 2 - max(depth(east), 0) ** 2) * length
            for west, east, length in rectangles
        )
        return Fraction((doubled + 10**6) // (2 * 10**6), 1000)

    expected = [wedges(lambda x: hinge - x), wedges(lambda x: x - hinge)]
    expect(measure(before, after, corners, FAR_AWAY), expected)


def rough_ground_can_be_swapped_moved_and_shuffled():
    before = scatter(lambda x, y: random.randrange(2000))
    after = scatter(lambda x, y: random.randrange(2000))
    star = []
    for corner in range(2000):
        reach, angle = random.uniform(0.3, 0.5) * SIDE, math.tau * corner / 2000
        star.append((SIDE // 2 + int(reach * math.cos(angle)), SIDE // 2 + int(reach * math.sin(angle))))

    cut, fill = measure(before, after, star, ORIGIN)
    expect(cut > 0 and fill > 0 and cut != fill, True)
    random.shuffle(before)
    random.shuffle(after)
    expect(measure(after, before, star[::-1], FAR_AWAY), [fill, cut])


def circle(corners):
    angles = [math.tau * corner / corners for corner in range(corners)]
    return [(int(SIDE * (0.5 + 0.49 * math.cos(a))), int(SIDE * (0.5 + 0.49 * math.sin(a)))) for a in angles]


def processor_seconds(before, after, boundary):
    start = resource.getrusage(resource.RUSAGE_CHILDREN).ru_utime
    measure(before, after, boundary, ORIGIN)
    return resource.getrusage(resource.RUSAGE_CHILDREN).ru_utime - start


def patch(count, west, east):
    """Rough points in one strip, and the four corners."""
    spots = {(random.randrange(west, east), random.randrange(1, SIDE)) for _ in range(count)}
    return four_corners(lambda x, y: 0) + [(x, y, random.randrange(2000)) for x, y in sorted(spots)]


def wherever_the_points_are_a_detailed_boundary_costs_little_more():
    """It compares two runs, so that the machine's speed doesn't matter."""
    strips = {
        "all over": (1, SIDE),
        "in the west": (1, SIDE // 2),
        "in the east": (SIDE // 2, SIDE),
        "next door": (SIDE + 1, 2 * SIDE),
    }
    # Points that are all next door take no time to overlay, so there'd be nothing to compare with.
    for larger, smaller in itertools.product(strips, ["all over", "in the west"]):
        before, after = patch(30_000, *strips[larger]), patch(25_000, *strips[smaller])
        plain, detailed = (processor_seconds(before, after, circle(corners)) for corners in (20, 8000))
        if detailed > 5 * plain:
            raise SystemExit(
                f"with more points {larger} and fewer {smaller}, "
                f"20 corners took {plain:.1f} s, but 8,000 took {detailed:.1f} s"
            )


planes_give_the_exact_answer(scatter, scatter)
planes_give_the_exact_answer(four_corners, grid)
rough_ground_can_be_swapped_moved_and_shuffled()
wherever_the_points_are_a_detailed_boundary_costs_little_more()
