#!/usr/bin/env python3
"""Runs the built program, $PROGRAM, on large generated exchanges, and checks the printed plans
against the rules. It shares no code with the program. An argument sets the size of the first one."""
import datetime
import itertools
import json
import os
import random
import subprocess
import sys

EARLIEST = datetime.date(2027, 3, 1)
TOWN_SIZE = 500
rng = random.Random(1)


def day(offset):
    return str(EARLIEST + datetime.timedelta(offset))


def household(number, wishes):
    return {
        "id": f"h{number}",
        "people": 1,
        "waiting_since": day(-rng.randrange(2000)),
        "home": {"id": f"home{number}", "max_people": rng.randint(2, 6)},
        "wishes": [f"home{wish}" for wish in dict.fromkeys(wishes) if wish != number],
        "can_move": [{"first": day(0), "last": day(30)}],
    }


def towns(count):
    """People mostly wish for homes in their own town, and landlords have conditions."""
    households = []
    for number in range(count):
        start = number - number % TOWN_SIZE
        town = range(start, min(start + TOWN_SIZE, count))
        each = household(number, rng.choices(town, k=20) + [rng.randrange(count)])
        first = rng.randrange(-20, 60)
        each["can_move"] = [{"first": day(first), "last": day(first + rng.randrange(20, 90))}]
        each["people"] = rng.choice([1, 1, 2, 2, 3, 4])
        each["has_pets"] = rng.random() < 0.2
        each["income"] = rng.randrange(10_000, 80_000)
        each["home"]["no_pets"] = rng.random() < 0.3
        each["home"]["min_income"] = rng.choice([0, 0, 0, 30_000])
        households.append(each)
    return households


def planted(count):
    """Everybody could move, in circles of four that are hidden among other wishes."""
    return [
        household(number, rng.sample(range(count), 8) + [number - number % 4 + (number + 1) % 4])
        for number in range(count)
    ]


def everybody_wants_everything(count):
    return [household(number, range(count)) for number in range(count)]


def ladder():
    """Everybody wants a home one rung up. The only household that would move down can't do so on a
    day that suits the second rung, so billions of paths fail at their last step."""
    households = []
    for number in range(1000):
        rung = number // 200
        above = rng.sample(range(200 * rung + 200, 200 * rung + 400), 60) if rung < 4 else [1000]
        households.append(household(number, above))
        if rung == 1:
            households[-1]["can_move"] = [{"first": day(0), "last": day(9)}]
    households.append(household(1000, range(200)))
    households[-1]["can_move"] = [{"first": day(20), "last": day(30)}]
    return households


def may_move(mover, home):
    return (
        home["id"] in mover["wishes"]
        and mover["people"] <= home["max_people"]
        and mover.get("income", 0) >= home.get("min_income", 0)
        and not (home.get("no_pets") and mover["has_pets"])
    )


def check_moves(moves, date, by_id, max_circle):
    """Checks one circle or fallback, and returns its members."""
    members = [by_id[move["household"]] for move in moves]
    assert 2 <= len(members) == len({member["id"] for member in members}) <= max_circle, moves
    assert date >= day(0), date
    for move, mover, tenant in zip(moves, members, members[1:] + members[:1]):
        assert (move["from"], move["to"]) == (mover["home"]["id"], tenant["home"]["id"]), move
        assert mover["wishes"][move["choice"] - 1] == move["to"], move
        assert may_move(mover, tenant["home"]), move
        assert any(each["first"] <= date <= each["last"] for each in mover["can_move"]), move
    return members


def largest_circle(members):
    sizes = [
        size
        for size in range(2, len(members) + 1)
        for order in itertools.permutations(members, size)
        if all(may_move(order[at - 1], order[at]["home"]) for at in range(size))
    ]
    return max(sizes, default=0)


def check(name, households, least_share, max_circle=4):
    printed = subprocess.run(
        [os.environ["PROGRAM"], "--json", "--earliest", day(0), f"--max-circle={max_circle}"],
        input=json.dumps({"households": households}).encode(),
        stdout=subprocess.PIPE,
        check=True,
    )
    report = json.loads(printed.stdout)
    by_id = {each["id"]: each for each in households}
    moving = []
    for circle in report["circles"]:
        members = check_moves(circle["moves"], circle["date"], by_id, max_circle)
        moving += [member["id"] for member in members]
        fallbacks = {each["without"]: each["moves"] for each in circle["fallbacks"]}
        for member in members:
            others = [other for other in members if other is not member]
            moves = fallbacks.pop(member["id"], [])
            assert len(moves) == largest_circle(others), circle
            if moves:
                remaining = check_moves(moves, circle["date"], by_id, max_circle)
                assert all(each in others for each in remaining), circle
        assert not fallbacks, circle

    waiting = [each["household"] for each in report["waiting"]]
    assert sorted(moving + waiting) == sorted(by_id), "everybody is listed exactly once"
    print(f"{name}: {len(moving)} of {len(households)} move")
    assert report["moving"] == len(moving) >= least_share * len(households)


check("towns", towns(int(sys.argv[1]) if sys.argv[1:] else 10_000), 0.95)
check("planted", planted(2000), 1)
check("dense", everybody_wants_everything(101), 1)
check("ladder", ladder(), 0, max_circle=6)
