#!/usr/bin/env python3
"""Runs the built program, $PROGRAM, on large generated exchanges, and checks the printed plans
against the rules. An argument sets the size of the first one."""
import collections
import datetime
import json
import sys
from random import Random

from checks import check_report, is_new
from exchanges import any_home_towns, everybody_wants_everything, first_choices, ladder, next_round
from exchanges import planted, popular_homes, scarce, strict_towns, towns
from model import carried, changes, promises, shared_days
from program import day, offset, run


def check(name, households, least_share, max_circle=4, is_best=False):
    """Checks the plan for these households, and returns it."""
    report = run({"households": households}, f"--max-circle={max_circle}")
    check_report(name, report, households, max_circle)
    assert report["is_best"] == is_best
    assert report["moving"] >= least_share * len(households)
    return report


def check_next_round(rng, name, households, report, max_circle):
    """Carries most of the report's circles into another round. Returns its households and plan."""
    agreed = [circle for circle in report["circles"] if rng.random() < 0.9]
    with open("plan.json", "w") as file:
        json.dump({**report, "circles": agreed}, file)
    document = next_round(rng, households)
    later = run(document, "--carry=plan.json", f"--max-circle={max_circle}")
    check_report(name, later, document["households"], max_circle)

    by_id = {each["id"]: each for each in document["households"]}
    assert sorted(move for circle in agreed for move in carried(circle, by_id)) == sorted(
        (move["household"], move["to"], circle["date"], circle["status"])
        for circle in later["circles"]
        if not is_new(circle)
        for move in circle["moves"]
    ), "just the circles that stand are carried"
    changed = changes(agreed, later["circles"])
    assert later["changes"] == changed, "just those whose move differs are listed"
    statuses = collections.Counter(circle["status"] for circle in later["circles"])
    print(f"{name}: {dict(statuses)}, and {len(later['changes'])} changes")
    assert len(statuses) == 3, "the test needs circles of every status"
    return document["households"], later


def check_rounds(rng, count, max_circles):
    households = towns(rng, count)
    report = run({"households": households}, f"--max-circle={max_circles[0]}")
    for number, max_circle in enumerate(max_circles[1:], 2):
        name = f"round {number}"
        households, report = check_next_round(rng, name, households, report, max_circle)


def check_put_off(document, agreed, *options):
    """Works out from the usual report what --avoid-weekends prints, and returns the usual one."""
    usual = run(document, *options)
    by_id = {each["id"]: each for each in document["households"]}
    promised, circles, fates = promises(agreed), [], collections.Counter()
    for circle in usual["circles"]:
        members, date = [by_id[move["household"]] for move in circle["moves"]], circle["date"]
        to_monday = 7 - datetime.date.fromisoformat(date).weekday()
        if to_monday > 2:
            fate = "on a weekday"
        elif not is_new(circle) and promised[members[0]["id"]]["date"] == date:
            fate = "agreed"
        elif not shared_days(members) >> (offset(date) + to_monday) & 1:
            fate = "not free on Monday"
        else:
            fate, date = "put off", day(offset(date) + to_monday)
        fates[fate] += 1
        circles.append({**circle, "date": date})

    position = {name: at for at, name in enumerate(by_id)}
    circles.sort(key=lambda circle: (circle["date"], position[circle["moves"][0]["household"]]))
    expected = {**usual, "circles": circles}
    if agreed:
        expected["changes"] = changes(agreed, circles)
    assert run(document, *options, "--avoid-weekends") == expected
    print(f"weekends: {dict(fates)}")
    assert len(fates) == (4 if agreed else 3), "the test needs circles of every kind"
    return usual


def check_weekends(rng, count):
    households = strict_towns(rng, count)
    report = check_put_off({"households": households}, [])
    with open("plan.json", "w") as file:
        json.dump(report, file)
    check_put_off(next_round(rng, households), report["circles"], "--carry=plan.json")


def check_long_waiters(rng, homes):
    households = scarce(rng, homes)
    waiting = {each["household"] for each in check("scarce", households, 0.66, 2)["waiting"]}
    moved = sum(each["id"] not in waiting for each in households[2 * homes :])
    print(f"scarce: {moved} of the {homes} longest waiters move")
    assert moved == homes, "without regard to waiting, about 89% would"


def check_first_choices(rng, count):
    circles = check("first choices", first_choices(rng, count), 1, is_best=True)["circles"]
    assert all(move["choice"] == 1 for circle in circles for move in circle["moves"])


# Each scenario has a seed of its own, so adding one changes no other's exchange.
check("towns", towns(Random(1), int(sys.argv[1]) if sys.argv[1:] else 10_000), 0.95)
check("planted", planted(Random(2), 2000), 1)
check("dense", everybody_wants_everything(Random(3), 101), 1)
check("ladder", ladder(Random(4)), 0, max_circle=6, is_best=True)
check("strict towns", strict_towns(Random(5), 2000), 0.63)
check("strict towns, long circles", strict_towns(Random(6), 1000), 0.72, max_circle=6)
check_long_waiters(Random(7), 700)
check_first_choices(Random(8), 2000)
check_rounds(Random(9), 2000, [4, 4])
check_rounds(Random(10), 1000, [6, 3, 4])
check_weekends(Random(11), 1000)
check("any home", any_home_towns(Random(12), 1000, 5), 0.715, max_circle=5)

# In these, a household only has a place if a circle's members go round in another order.
for seed in [3374, 4401]:
    check(f"popular homes, seed {seed}", popular_homes(Random(seed)), 0.9)
