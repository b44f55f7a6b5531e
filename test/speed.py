#!/usr/bin/env python3
"""Times the built program, $PROGRAM, on shapes of input that could keep it busy. Each is compared
with an ordinary exchange, in processor time, so the machine's speed and load matter little."""
import resource
from random import Random

from exchanges import star, whole_year, long_lists, with_single_days
from program import run


def timed(households, max_circle, limit=None):
    """Returns the seconds that a run takes, and its report. It fails if they're over the limit."""
    before = resource.getrusage(resource.RUSAGE_CHILDREN).ru_utime
    report = run({"households": households}, f"--max-circle={max_circle}")
    seconds = resource.getrusage(resource.RUSAGE_CHILDREN).ru_utime - before
    assert limit is None or seconds <= limit, f"it took {seconds:.1f} s, and may take {limit:.1f}"
    return seconds, report


year = whole_year(Random(1))
usual, plan = timed(year, 4)
print(f"a year as one range: {usual:.1f} s")

seconds, report = timed(with_single_days(Random(2), year, 1), 4, 2 * usual)
print(f"a year as single days: {seconds:.1f} s")
assert report == plan

seconds, report = timed(with_single_days(Random(3), year, 0.5), 4, 2 * usual)
print(f"half of a year, scattered: {seconds:.1f} s")
assert report["moving"] == plan["moving"]

_, swaps = timed(star(3000), 2)
assert swaps["moving"] == 4
for max_circle in range(3, 7):
    seconds, report = timed(star(3000), max_circle, max_circle * usual)
    print(f"two who would take any home, in circles of up to {max_circle}: {seconds:.1f} s")
    assert report == swaps

for seed in range(6):
    households = long_lists(Random(seed), 1500, keen_count=2 + seed % 3, extras=seed % 2)
    seconds, report = timed(households, 6, 5 * usual)
    print(f"long lists, seed {seed}: {report['moving']} move, in {seconds:.1f} s")
