#!/usr/bin/env python3
"""Runs the built program, $PROGRAM, on boundaries that cross one line thousands of times."""
import random
from fractions import Fraction

from harness import expect, expect_time_within, measure

TICKS = 10**9  # Every length here is in ticks.
SQUARE = [(x * TICKS, y * TICKS) for x in (0, 100) for y in (0, 100)]

random.seed(1)


def dig(depth, boundary):
    """Runs a job in which level ground goes down by `depth`."""
    before = [(x, y, 10 * TICKS) for x, y in SQUARE]
    after = [(x, y, 10 * TICKS - depth(x, y)) for x, y in SQUARE]
    return measure(before, after, boundary, places=9)


def wavering(corners, north):
    """Its south side runs from x = 30 to x = 90, and `north` gives the y of each corner there."""
    xs = [30 * TICKS + 60 * TICKS * at // corners for at in range(corners)]
    side = [(x, north(x, 1 if at % 2 else -1)) for at, x in enumerate(xs)]
    return side + [(90 * TICKS, 90 * TICKS), (30 * TICKS, 90 * TICKS)]


def a_boundary_along_the_edge_of_the_cut_takes_seconds():
    def along(y, corners):
        boundary = wavering(corners, lambda _, sign: y * TICKS + sign * TICKS // 1000)
        return dig(lambda _, y: y // 10 - 8 * TICKS, boundary)

    for corners, cut in ((8000, "299.987"), (24_000, "299.996")):
        on_edge, off_edge = along(80, corners), along(81, corners)
        expect(on_edge.totals(), [cut, "0.000"])
        expect_time_within(100, on_edge, off_edge, f"{corners} corners on the edge")


def volume_where_positive(depth, boundary):
    """As it's printed. Each side is the far edge of a wedge whose apex is where the depth is zero."""
    apex = (0, Fraction(depth(0, 0) * 100 * TICKS, depth(0, 0) - depth(0, 100 * TICKS)))
    total = 0
    for p, q in zip(boundary, boundary[1:] + boundary[:1]):
        here, there = depth(*p), depth(*q)
        if max(here, there) > 0:
            share = Fraction(max(here, 0) + max(there, 0), abs(here) + abs(there))
            doubled_area = (p[0] - apex[0]) * (q[1] - apex[1]) - (p[1] - apex[1]) * (q[0] - apex[0])
            total += share * doubled_area * (max(here, 0) + max(there, 0)) // 6
    thousandths = (2000 * total + TICKS**3) // (2 * TICKS**3)
    return f"{thousandths // 1000}.{thousandths % 1000:03}"


def the_time_grows_about_as_the_corners_do(name, north):
    """The ground tilts both ways, and no two sides cross a line at the same fraction of a tick."""
    east_slope, north_slope = (Fraction(random.randrange(size, 2 * size), 10**11) for size in (10**8, 10**10))

    def depth(x, y):
        return east_slope * x + north_slope * y - int(north_slope * 80 * TICKS)

    def edge_of_cut(x):
        return int(-depth(x, 0) / north_slope)

    def checked_run(corners):
        boundary = wavering(corners, lambda x, sign: north(x, edge_of_cut(x), sign))
        outcome = dig(depth, boundary)
        expect(outcome.totals(), [volume_where_positive(f, boundary) for f in (depth, lambda x, y: -depth(x, y))])
        return outcome

    # Sixteen times the corners would take 256 times as long, if the time grew as their square.
    few, many = checked_run(1000), checked_run(16_000)
    expect_time_within(128, many, few, f"16,000 corners {name}")


def some(most):
    return random.randrange(1, most * TICKS)


a_boundary_along_the_edge_of_the_cut_takes_seconds()
the_time_grows_about_as_the_corners_do("along the cut", lambda _, cut, sign: cut + sign * some(1))
the_time_grows_about_as_the_corners_do("along a triangle", lambda x, _, sign: 100 * TICKS - x + sign * some(1))
the_time_grows_about_as_the_corners_do("across both", lambda _, cut, sign: cut + some(1) if sign > 0 else some(1))
