#!/usr/bin/env python3
"""Times the built program, $PROGRAM, on shapes of input that could keep it busy. Each is compared
with an ordinary exchange, in processor time, so the machine's speed and load matter little."""
import datetime
import json
import os
import random
import resource
import subprocess

EARLIEST = datetime.date(2027, 3, 1)
rng = random.Random(1)


def day(offset):
    return str(EARLIEST + datetime.timedelta(offset))


def days(first, last):
    return {"first": day(first), "last": day(last)}


def household(number, wishes, can_move):
    return {
        "id": f"h{number}",
        "people": 1,
        "waiting_since": f"{2000 + number % 25}-01-01",
        "home": {"id": f"home{number}", "max_people": 2},
        "wishes": [f"home{wish}" for wish in dict.fromkeys(wishes) if wish != number],
        "can_move": can_move,
    }


def timed(households, max_circle, limit=None):
    """Returns the seconds that a run takes, and its report. It fails if they're over the limit."""
    before = resource.getrusage(resource.RUSAGE_CHILDREN).ru_utime
    printed = subprocess.run(
        [os.environ["PROGRAM"], "--json", "--earliest", day(0), f"--max-circle={max_circle}"],
        input=json.dumps({"households": households}).encode(),
        stdout=subprocess.PIPE,
        check=True,
    )
    seconds = resource.getrusage(resource.RUSAGE_CHILDREN).ru_utime - before
    assert limit is None or seconds <= limit, f"it took {seconds:.1f} s, and may take {limit:.1f}"
    return seconds, json.loads(printed.stdout)


def single_days(share):
    """A range for each of a random share of the year's days, in any order."""
    return [days(offset, offset) for offset in rng.sample(range(365), int(share * 365))]


def with_long_lists(seed, count=1500):
    """A few tenants, anywhere in the input, would take most homes or any. The others wish for some
    of their homes, and maybe for one more, and may have days of their own."""
    own = random.Random(seed)
    keen = own.sample(range(count), 2 + seed % 3)
    length, extras, latest = own.choice([count * 3 // 4, count]), seed % 2, own.choice([0, 30])
    households = []
    for number in range(count):
        if number in keen:
            households.append(household(number, own.sample(range(count), length), [days(0, 70)]))
        else:
            wishes = own.choices(keen, k=3) + own.sample(range(count), extras)
            first = own.randint(0, latest)
            households.append(household(number, wishes, [days(first, first + 20)]))
    return households


year = [household(number, rng.sample(range(200), 50), [days(0, 364)]) for number in range(200)]
usual, plan = timed(year, 4)
print(f"a year as one range: {usual:.1f} s")

seconds, report = timed([{**each, "can_move": single_days(1)} for each in year], 4, 2 * usual)
print(f"a year as single days: {seconds:.1f} s")
assert report == plan

seconds, report = timed([{**each, "can_move": single_days(0.5)} for each in year], 4, 2 * usual)
print(f"half of a year, scattered: {seconds:.1f} s")
assert report["moving"] == plan["moving"]

# Two tenants would take any of the other homes, and everybody else wishes for just their two.
star = [household(at, range(2, 3000) if at < 2 else [0, 1], [days(0, 30)]) for at in range(3000)]
_, swaps = timed(star, 2)
assert swaps["moving"] == 4
for max_circle in range(3, 7):
    seconds, report = timed(star, max_circle, max_circle * usual)
    print(f"two who would take any home, in circles of up to {max_circle}: {seconds:.1f} s")
    assert report == swaps

for seed in range(6):
    seconds, report = timed(with_long_lists(seed), 6, 5 * usual)
    print(f"long lists, seed {seed}: {report['moving']} move, in {seconds:.1f} s")
