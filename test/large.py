#!/usr/bin/env python3
"""Runs the built program, $PROGRAM, on surveys of 100,000 points. Lengths are in millimeters."""
import itertools
import math
import random
from fractions import Fraction

from harness import FAR_AWAY, SIDE, expect, expect_time_within, measure, rough_ground, scatter

random.seed(1)


def exact_totals(outcome):
    return [Fraction(figure) for figure in outcome.totals()]


def comb(teeth):
    """A spine along the south, with teeth running north. Returns its corners and its rectangles."""
    width, spine, tip = SIDE // (2 * teeth), 100_001, 900_007
    corners, rectangles = [(0, 0), (SIDE, 0), (SIDE, spine)], [(0, SIDE, spine)]
    for tooth in reversed(range(teeth)):
        west, east = 2 * tooth * width, (2 * tooth + 1) * width
        corners += [(east, spine), (east, tip), (west, tip), (west, spine)]
        rectangles.append((west, east, tip - spine))
    return corners, rectangles


def grid(height):
    """Every square has two equally good diagonals, and hundreds of points lie along each edge."""
    steps = range(0, SIDE + 1, SIDE // 320)
    return [(x, y, height(x, y)) for x in steps for y in steps]


def four_corners(height):
    return [(x, y, height(x, y)) for x in (0, SIDE) for y in (0, SIDE)]


def planes_give_the_exact_answer(survey_before, survey_after):
    """The ground goes down by `hinge - x`, so each rectangle holds one or two wedges."""
    hinge = 401_003
    before = survey_before(lambda x, y: 2 * y + hinge)
    after = survey_after(lambda x, y: 2 * y + x)
    corners, rectangles = comb(250)

    def wedges(depth):
        doubled = sum(
            abs(max(depth(west), 0) ** 2 - max(depth(east), 0) ** 2) * length
            for west, east, length in rectangles
        )
        return Fraction((doubled + 10**6) // (2 * 10**6), 1000)

    expected = [wedges(lambda x: hinge - x), wedges(lambda x: x - hinge)]
    expect(exact_totals(measure(before, after, corners, FAR_AWAY)), expected)


def rough_ground_can_be_swapped_moved_and_shuffled():
    before, after = rough_ground(), rough_ground()
    star = []
    for corner in range(2000):
        reach, angle = random.uniform(0.3, 0.5) * SIDE, math.tau * corner / 2000
        star.append((SIDE // 2 + int(reach * math.cos(angle)), SIDE // 2 + int(reach * math.sin(angle))))

    cut, fill = exact_totals(measure(before, after, star))
    expect(cut > 0 and fill > 0 and cut != fill, True)
    random.shuffle(before)
    random.shuffle(after)
    expect(exact_totals(measure(after, before, star[::-1], FAR_AWAY)), [fill, cut])


def circle(corners):
    angles = [math.tau * corner / corners for corner in range(corners)]
    return [(int(SIDE * (0.5 + 0.49 * math.cos(a))), int(SIDE * (0.5 + 0.49 * math.sin(a)))) for a in angles]


def patch(count, west, east):
    """Rough points in one strip, and the four corners."""
    spots = {(random.randrange(west, east), random.randrange(1, SIDE)) for _ in range(count)}
    return four_corners(lambda x, y: 0) + [(x, y, random.randrange(2000)) for x, y in sorted(spots)]


def wherever_the_points_are_a_detailed_boundary_costs_little_more():
    strips = {
        "all over": (1, SIDE),
        "in the west": (1, SIDE // 2),
        "in the east": (SIDE // 2, SIDE),
        "next door": (SIDE + 1, 2 * SIDE),
    }
    # Points that are all next door take no time to overlay, so there'd be nothing to compare with.
    for larger, smaller in itertools.product(strips, ["all over", "in the west"]):
        before, after = patch(30_000, *strips[larger]), patch(25_000, *strips[smaller])
        plain, detailed = (measure(before, after, circle(corners)) for corners in (20, 8000))
        expect_time_within(5, detailed, plain, f"8,000 corners, with more points {larger} and fewer {smaller},")


planes_give_the_exact_answer(scatter, scatter)
planes_give_the_exact_answer(four_corners, grid)
rough_ground_can_be_swapped_moved_and_shuffled()
wherever_the_points_are_a_detailed_boundary_costs_little_more()
