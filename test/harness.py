"""What the Python scripts here share. It has no #! line, so it isn't run as a test itself."""
import os
import random
import resource
import subprocess
from typing import NamedTuple

# These are in millimeters.
SIDE = 1_000_000
ORIGIN = (0, 0, 0)
FAR_AWAY = (-39_512_345_678, 3_999_000_000_001, 4_321_987)


def scatter(height):
    """About 100,000 points that cover a square of SIDE, in order."""
    spots = {(random.randrange(SIDE), random.randrange(SIDE)) for _ in range(100_000)}
    spots |= {(0, 0), (0, SIDE), (SIDE, 0), (SIDE, SIDE)}
    return [(x, y, height(x, y)) for x, y in sorted(spots)]


def rough_ground():
    return scatter(lambda x, y: random.randrange(2000))


def write_lines(name, lines):
    with open(name, "w") as file:
        file.writelines(f"{line}\n" for line in lines)


def write(name, rows, offset=ORIGIN, places=3):
    """Writes points or corners, moved by `offset`. Their numbers count in the last of `places` places."""
    write_lines(name, (" ".join(f"{value + shift}e-{places}" for value, shift in zip(row, offset)) for row in rows))


class Outcome(NamedTuple):
    report: str
    problems: list  # Without the last line, which only says that the volumes are withheld.
    seconds: float  # The processor's time, on all cores.

    def totals(self):
        """The cut and the fill, as they're printed."""
        return [line.split()[1] for line in self.report.splitlines()[-2:]]


def run(*arguments, exit_code=0):
    """Runs the built program, $PROGRAM, which has to end with `exit_code`."""
    start = resource.getrusage(resource.RUSAGE_CHILDREN).ru_utime
    done = subprocess.run([os.environ["PROGRAM"], *arguments], capture_output=True, text=True)
    seconds = resource.getrusage(resource.RUSAGE_CHILDREN).ru_utime - start
    if done.returncode != exit_code:
        raise AssertionError(f"expected exit code {exit_code}, but got {done.returncode}: {done.stderr[:500]}")
    return Outcome(done.stdout, done.stderr.splitlines()[:-1], seconds)


def measure(before, after, boundary, offset=ORIGIN, places=3):
    """Writes a job's three files, and runs it."""
    for name, rows in (("before", before), ("after", after), ("boundary", boundary)):
        write(name, rows, offset, places)
    return run("before", "after", "boundary")


def expect(found, expected):
    if found != expected:
        raise AssertionError(f"expected {expected}, but got {found}")


def expect_time_within(factor, outcome, baseline, what):
    """It compares two runs, so that the machine's speed doesn't matter."""
    if outcome.seconds > factor * baseline.seconds:
        raise AssertionError(f"{what} took {outcome.seconds:.2f} s, over {factor} times {baseline.seconds:.2f} s")
