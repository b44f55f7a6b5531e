#!/usr/bin/env python3
"""Runs the built program, $PROGRAM, on large generated exchanges, and checks the printed plans
against the rules. It shares no code with the program. An argument sets the size of the first one."""
import collections
import datetime
import functools
import itertools
import json
import math
import operator
import os
import random
import subprocess
import sys

EARLIEST = datetime.date(2027, 3, 1)
TOWN_SIZE = 500
PAPERS = ["permit", "no-arrears"]
rng = random.Random(1)


def day(offset):
    return str(EARLIEST + datetime.timedelta(offset))


def household(number, wishes):
    return {
        "id": f"h{number}",
        "people": 1,
        "waiting_since": day(-rng.randrange(2000)),
        "home": {"id": f"home{number}", "max_people": rng.randint(2, 6)},
        "wishes": [f"home{wish}" for wish in dict.fromkeys(wishes) if wish != number],
        "can_move": [{"first": day(0), "last": day(30)}],
    }


def towns(count):
    """People mostly wish for homes in their own town, and landlords have conditions."""
    households = []
    for number in range(count):
        start = number - number % TOWN_SIZE
        town = range(start, min(start + TOWN_SIZE, count))
        each = household(number, rng.choices(town, k=20) + [rng.randrange(count)])
        first = rng.randrange(-20, 60)
        each["can_move"] = [{"first": day(first), "last": day(first + rng.randrange(20, 90))}]
        each["people"] = rng.choice([1, 1, 2, 2, 3, 4])
        each["has_pets"] = rng.random() < 0.2
        each["income"] = rng.randrange(10_000, 80_000)
        each["home"]["no_pets"] = rng.random() < 0.3
        each["home"]["min_income"] = rng.choice([0, 0, 0, 30_000])
        households.append(each)
    return households


def strict_towns(count):
    """The same, with every kind of condition, unstated facts, and scattered or past days."""
    households = towns(count)
    for each in households:
        each["oldest_age"] = rng.choice([30, 54, 55, 70])
        each["income"] = rng.choice([29_999, 30_000, 60_000, 60_001])
        each["papers"] = [paper for paper in PAPERS if rng.random() < 0.8]
        for fact in ["oldest_age", "income", "has_pets", "papers"]:
            if rng.random() < 0.1:
                del each[fact]
        for condition, limit in [("min_people", 2), ("max_income", 60_000), ("min_age", 55)]:
            if rng.random() < 0.2:
                each["home"][condition] = limit
        each["home"]["needs_papers"] = [paper for paper in PAPERS if rng.random() < 0.2]
        each["can_move"] = [
            {"first": day(first), "last": day(first + rng.randrange(25))}
            for first in [rng.randrange(-30, 50) for _ in range(3)]
        ]
    return households


def scarce(homes):
    """Twice as many households as there are scarce homes would swap with their tenants. Half of
    them have waited far longer than anyone else, and there's a way for all of that half to move."""
    wishes = [[] for _ in range(3 * homes)]
    for applicant in range(homes, 3 * homes):
        for tenant in [applicant % homes, *rng.sample(range(homes), 2)]:
            wishes[applicant].append(tenant)
            wishes[tenant].append(applicant)
    households = [household(number, each) for number, each in enumerate(wishes)]
    for each in households[2 * homes :]:
        each["waiting_since"] = day(-5000 - rng.randrange(100))
    return households


def planted(count):
    """Everybody could move, in circles of four that are hidden among other wishes."""
    return [
        household(number, rng.sample(range(count), 8) + [number - number % 4 + (number + 1) % 4])
        for number in range(count)
    ]


def first_choices(count):
    """Towns in which everybody could have their first choice, in circles of two."""
    households = []
    for number in range(count):
        start = number - number % TOWN_SIZE
        town = rng.sample(range(start, start + TOWN_SIZE), 20)
        households.append(household(number, [number ^ 1, *town]))
    return households


def popular_homes(seed):
    """A hundred households, whose wishes lean toward the first homes."""
    own, households = random.Random(seed), []
    for number in range(100):
        since = day(-own.randrange(3000))
        each = household(number, [int(100 * own.random() ** 3) for _ in range(12)])
        households.append({**each, "waiting_since": since})
    return households


def everybody_wants_everything(count):
    return [household(number, range(count)) for number in range(count)]


def with_any_home(households, count):
    """A few of the tenants would take any home, and half of the others wish for one of theirs."""
    keen = rng.sample(households, count)
    for each in households:
        if each in keen:
            each["wishes"] = [other["home"]["id"] for other in households if other is not each]
        elif rng.random() < 0.5:
            each["wishes"] = list(dict.fromkeys([rng.choice(keen)["home"]["id"], *each["wishes"]]))
    return households


def ladder():
    """Everybody wants a home one rung up. The only household that would move down can't do so on a
    day that suits the second rung, so billions of paths fail at their last step."""
    households = []
    for number in range(1000):
        rung = number // 200
        above = rng.sample(range(200 * rung + 200, 200 * rung + 400), 60) if rung < 4 else [1000]
        households.append(household(number, above))
        if rung == 1:
            households[-1]["can_move"] = [{"first": day(0), "last": day(9)}]
    households.append(household(1000, range(200)))
    households[-1]["can_move"] = [{"first": day(20), "last": day(30)}]
    return households


def may_move(mover, home):
    return (
        home["id"] in mover["wishes"]
        and home.get("min_people", 1) <= mover["people"] <= home["max_people"]
        and mover.get("income", -1) >= home.get("min_income", -1)
        and mover.get("income", math.inf) <= home.get("max_income", math.inf)
        and mover.get("oldest_age", -1) >= home.get("min_age", -1)
        and not (home.get("no_pets") and mover.get("has_pets", True))
        and set(home.get("needs_papers", [])) <= set(mover.get("papers", []))
    )


def offset(date):
    return (datetime.date.fromisoformat(date) - EARLIEST).days


def free_days(household):
    """A mask with a bit for each day, from the earliest on, on which the household can move."""
    mask = 0
    for each in household["can_move"]:
        for at in range(max(offset(each["first"]), 0), offset(each["last"]) + 1):
            mask |= 1 << at
    return mask


def shared_days(members):
    return functools.reduce(operator.and_, map(free_days, members))


def usable_wishes(households):
    """For each household, the tenants whose homes it may take, and the days that suit both."""
    tenants = {each["home"]["id"]: each for each in households}
    days = {each["id"]: free_days(each) for each in households}
    return {
        mover["id"]: [
            (tenant["id"], shared)
            for tenant in filter(None, map(tenants.get, mover["wishes"]))
            if may_move(mover, tenant["home"])
            and (shared := days[mover["id"]] & days[tenant["id"]])
        ]
        for mover in households
    }


def is_in_circle(start, wishes, among, max_circle):
    """Spreads out a move at a time, keeping the days on which each household can be reached. The
    shortest way back on any day passes nobody twice, so it's a circle."""
    reached = {start: -1}
    for _ in range(max_circle):
        further = {}
        for mover, days in reached.items():
            for tenant, shared in wishes[mover]:
                if days & shared and tenant in among:
                    further[tenant] = further.get(tenant, 0) | days & shared
        if start in further:
            return True
        reached = further
    return False


def check_waiting(entries, by_id, max_circle):
    """Checks the order and the reasons, and that those who wait can't form a circle."""
    wishes = usable_wishes(by_id.values())
    waiting = {entry["household"] for entry in entries}
    dates = [entry["since"] for entry in entries]
    assert dates == sorted(dates), "the longest wait comes first"
    for entry in entries:
        name = entry["household"]
        if not free_days(by_id[name]):
            reason = "no_moving_day"
        elif not wishes[name]:
            reason = "no_usable_wish"
        elif not is_in_circle(name, wishes, by_id, max_circle):
            reason = "no_circle"
        else:
            reason = "not_chosen"
            assert not is_in_circle(name, wishes, waiting, max_circle), f"{name} was overlooked"
        assert (entry["reason"], entry["since"]) == (reason, by_id[name]["waiting_since"]), entry


def can_go_round(members):
    """Whether all of these households can form one circle, in any order."""
    orders = ([members[0], *rest] for rest in itertools.permutations(members[1:]))
    return shared_days(members) and any(
        all(may_move(order[at - 1], each["home"]) for at, each in enumerate(order))
        for order in orders
    )


def check_places(report, by_id, max_circle):
    """Checks that nobody who waits could join a circle, or take the place of a shorter waiter."""
    circle_at = {}
    for circle in report["circles"]:
        members = [by_id[move["household"]] for move in circle["moves"]]
        circle_at.update({member["home"]["id"]: members for member in members})

    for entry in report["waiting"]:
        name, newcomer = entry["household"], by_id[entry["household"]]
        for members in filter(None, map(circle_at.get, newcomer["wishes"])):
            if not any(may_move(member, newcomer["home"]) for member in members):
                continue
            if len(members) < max_circle:
                assert not can_go_round([newcomer, *members]), f"{name} could join a circle"
            for leaver in members:
                if leaver["waiting_since"] > entry["since"]:
                    others = [member for member in members if member is not leaver]
                    assert not can_go_round([newcomer, *others]), f"{name} was passed over"


def lowest_ranks(names, ranks, days, max_circle):
    """The lowest sum of ranks with which all of these households can move among themselves."""
    inner = {name: [other for other in names if other in ranks[name]] for name in names}

    @functools.cache
    def rest(free):
        if not free:
            return 0
        first = min(free)
        return onward(first, first, free - {first}, days[first], 1)

    def onward(first, last, free, shared, size):
        best = ranks[last][first] + rest(free) if first in ranks[last] else math.inf
        for tenant in inner[last] if size < max_circle else []:
            if tenant in free and (both := shared & days[tenant]):
                further = onward(first, tenant, free - {tenant}, both, size + 1)
                best = min(best, ranks[last][tenant] + further)
        return best

    return rest(frozenset(names))


def check_ranks(circles, by_id, max_circle):
    """Checks that no circle could get better choices, alone or with one that it wishes into."""
    days = {name: free_days(each) for name, each in by_id.items()}
    ranks = {
        name: {
            tenant: by_id[name]["wishes"].index(by_id[tenant]["home"]["id"]) + 1
            for tenant, _ in wishes
        }
        for name, wishes in usable_wishes(by_id.values()).items()
    }
    index = {move["household"]: at for at, circle in enumerate(circles) for move in circle["moves"]}
    links = {(at, index[to]) for name, at in index.items() for to in ranks[name] if to in index}
    for one, other in links:
        if one <= other and (other, one) in links:
            moves = [move for at in {one, other} for move in circles[at]["moves"]]
            lowest = lowest_ranks([move["household"] for move in moves], ranks, days, max_circle)
            assert lowest == sum(move["choice"] for move in moves), f"{moves} could do better"


def check_order(circles, by_id):
    """Checks that circles begin with their first member in the input, and are listed by day and
    then by that member."""
    position = {name: at for at, name in enumerate(by_id)}
    keys = []
    for circle in circles:
        positions = [position[move["household"]] for move in circle["moves"]]
        assert positions[0] == min(positions), circle
        keys.append((circle["date"], positions[0]))
    assert keys == sorted(keys), "the circles are in order"


def check_moves(moves, date, by_id, max_circle):
    """Checks one circle or fallback, and returns its members."""
    members = [by_id[move["household"]] for move in moves]
    assert 2 <= len(members) == len({member["id"] for member in members}) <= max_circle, moves
    assert date >= day(0), date
    for move, mover, tenant in zip(moves, members, members[1:] + members[:1]):
        assert (move["from"], move["to"]) == (mover["home"]["id"], tenant["home"]["id"]), move
        assert mover["wishes"][move["choice"] - 1] == move["to"], move
        assert may_move(mover, tenant["home"]), move
        assert any(each["first"] <= date <= each["last"] for each in mover["can_move"]), move
    return members


def merit(circle):
    """Circles compare by households, then days waited, and then low ranks."""
    waited = sum(-offset(member["waiting_since"]) for member in circle)
    homes = [member["home"]["id"] for member in circle]
    ranks = sum(circle[at - 1]["wishes"].index(home) for at, home in enumerate(homes))
    return (len(circle), waited, -ranks)


def best_merit(members):
    merits = [
        merit(order)
        for size in range(2, len(members) + 1)
        for order in itertools.permutations(members, size)
        if all(may_move(order[at - 1], order[at]["home"]) for at in range(size))
    ]
    return max(merits, default=merit([]))


def run(document, *options):
    printed = subprocess.run(
        [os.environ["PROGRAM"], "--json", "--earliest", day(0), *options],
        input=json.dumps(document).encode(),
        stdout=subprocess.PIPE,
        check=True,
    )
    return json.loads(printed.stdout)


def check(name, households, least_share, max_circle=4, is_best=False):
    """Checks the plan for these households, and returns it."""
    report = run({"households": households}, f"--max-circle={max_circle}")
    check_report(name, report, households, max_circle)
    assert report["is_best"] == is_best
    assert report["moving"] >= least_share * len(households)
    return report


def is_new(circle):
    return circle.get("status", "new") == "new"


def check_report(name, report, households, max_circle):
    by_id = {each["id"]: each for each in households}
    moving = []
    for circle in report["circles"]:
        limit = max_circle if is_new(circle) else 6
        members = check_moves(circle["moves"], circle["date"], by_id, limit)
        moving += [member["id"] for member in members]
        if is_new(circle):
            shared = shared_days(members)
            assert shared & -shared == 1 << offset(circle["date"]), "it's on the first shared day"
        fallbacks = {each["without"]: each["moves"] for each in circle["fallbacks"]}
        for member in members:
            others = [other for other in members if other is not member]
            moves = fallbacks.pop(member["id"], [])
            remaining = check_moves(moves, circle["date"], by_id, limit) if moves else []
            assert all(each in others for each in remaining), circle
            assert merit(remaining) == best_merit(others), circle
        assert not fallbacks, circle

    waiting = [each["household"] for each in report["waiting"]]
    assert sorted(moving + waiting) == sorted(by_id), "everybody is listed exactly once"
    check_waiting(report["waiting"], by_id, max_circle)
    new_circles = list(filter(is_new, report["circles"]))
    check_places({**report, "circles": new_circles}, by_id, max_circle)
    check_ranks(new_circles, by_id, max_circle)
    check_order(report["circles"], by_id)
    reasons = collections.Counter(each["reason"] for each in report["waiting"])
    print(f"{name}: {len(moving)} of {len(households)} move, and these wait: {dict(reasons)}")
    assert report["moving"] == len(moving)


def next_round(households):
    """The input some time later, when one household in ten has changed in some way."""
    listed = []
    for each in households:
        first = rng.randrange(20)
        change = rng.choice([
            None,  # It has left.
            {"can_move": []},
            {"can_move": [{"first": day(first), "last": day(first + 40)}]},
            {"id": f"after {each['id']}"},
            {"people": each["people"] + 2},
            {"wishes": rng.sample(each["wishes"], len(each["wishes"]) // 2)},
        ]) if rng.random() < 0.1 else {}
        if change is not None:
            listed.append({**each, **change})
    rng.shuffle(listed)
    homes = {each["home"]["id"] for each in listed}
    gone = [wish for each in listed for wish in each["wishes"] if wish not in homes]
    return {"households": listed, "homes_gone": gone}


def standing(moves, by_id):
    """The members of a circle or a fallback, or None if it doesn't stand."""
    members = [by_id.get(move["household"]) for move in moves]
    if all(each and each["home"]["id"] == move["from"] for each, move in zip(members, moves)):
        if all(may_move(members[at - 1], each["home"]) for at, each in enumerate(members)):
            return members if shared_days(members) else None


def dropouts(circle, by_id):
    """The members who are no longer listed in their old homes, or can't move on the agreed day."""
    return {
        move["household"]
        for move in circle["moves"]
        if not (each := by_id.get(move["household"]))
        or each["home"]["id"] != move["from"]
        or not free_days(each) >> offset(circle["date"]) & 1
    }


def carried(circle, by_id):
    """Each move that's carried of an agreed circle, as a household, a home, a day and a status."""
    members, status = standing(circle["moves"], by_id), "kept"
    if not members:
        stand = [each for each in circle["fallbacks"] if standing(each["moves"], by_id)]
        due = [each for each in stand if each["without"] in dropouts(circle, by_id)]
        fallbacks = (standing(each["moves"], by_id) for each in due or stand)
        members, status = max(fallbacks, key=merit, default=None), "fallback"
    if not members:
        return []
    shared, date = shared_days(members), circle["date"]
    if not shared >> offset(date) & 1:
        date = day((shared & -shared).bit_length() - 1)
    homes = [member["home"]["id"] for member in members]
    return [(members[at - 1]["id"], home, date, status) for at, home in enumerate(homes)]


def promises(circles):
    return {
        move["household"]: {"home": move["to"], "date": circle["date"]}
        for circle in circles
        for move in circle["moves"]
    }


def changes(agreed, circles):
    now = promises(circles)
    return [
        {"household": household, "was": was, "now": now.get(household)}
        for household, was in promises(agreed).items()
        if was != now.get(household)
    ]


def check_next_round(name, households, report, max_circle):
    """Carries most of the report's circles into another round. Returns its households and plan."""
    agreed = [circle for circle in report["circles"] if rng.random() < 0.9]
    with open("plan.json", "w") as file:
        json.dump({**report, "circles": agreed}, file)
    document = next_round(households)
    later = run(document, "--carry=plan.json", f"--max-circle={max_circle}")
    check_report(name, later, document["households"], max_circle)

    by_id = {each["id"]: each for each in document["households"]}
    assert sorted(move for circle in agreed for move in carried(circle, by_id)) == sorted(
        (move["household"], move["to"], circle["date"], circle["status"])
        for circle in later["circles"]
        if not is_new(circle)
        for move in circle["moves"]
    ), "just the circles that stand are carried"
    changed = changes(agreed, later["circles"])
    assert later["changes"] == changed, "just those whose move differs are listed"
    statuses = collections.Counter(circle["status"] for circle in later["circles"])
    print(f"{name}: {dict(statuses)}, and {len(later['changes'])} changes")
    assert len(statuses) == 3, "the test needs circles of every status"
    return document["households"], later


def check_rounds(households, max_circles):
    report = run({"households": households}, f"--max-circle={max_circles[0]}")
    for number, max_circle in enumerate(max_circles[1:], 2):
        households, report = check_next_round(f"round {number}", households, report, max_circle)


def check_put_off(document, agreed, *options):
    """Works out from the usual report what --avoid-weekends prints, and returns the usual one."""
    usual = run(document, *options)
    by_id = {each["id"]: each for each in document["households"]}
    promised, circles, fates = promises(agreed), [], collections.Counter()
    for circle in usual["circles"]:
        members, date = [by_id[move["household"]] for move in circle["moves"]], circle["date"]
        to_monday = 7 - datetime.date.fromisoformat(date).weekday()
        if to_monday > 2:
            fate = "on a weekday"
        elif not is_new(circle) and promised[members[0]["id"]]["date"] == date:
            fate = "agreed"
        elif not shared_days(members) >> (offset(date) + to_monday) & 1:
            fate = "not free on Monday"
        else:
            fate, date = "put off", day(offset(date) + to_monday)
        fates[fate] += 1
        circles.append({**circle, "date": date})

    position = {name: at for at, name in enumerate(by_id)}
    circles.sort(key=lambda circle: (circle["date"], position[circle["moves"][0]["household"]]))
    expected = {**usual, "circles": circles}
    if agreed:
        expected["changes"] = changes(agreed, circles)
    assert run(document, *options, "--avoid-weekends") == expected
    print(f"weekends: {dict(fates)}")
    assert len(fates) == (4 if agreed else 3), "the test needs circles of every kind"
    return usual


def check_weekends(households):
    report = check_put_off({"households": households}, [])
    with open("plan.json", "w") as file:
        json.dump(report, file)
    check_put_off(next_round(households), report["circles"], "--carry=plan.json")


def check_long_waiters(homes):
    households = scarce(homes)
    waiting = {each["household"] for each in check("scarce", households, 0.66, 2)["waiting"]}
    moved = sum(each["id"] not in waiting for each in households[2 * homes :])
    print(f"scarce: {moved} of the {homes} longest waiters move")
    assert moved == homes, "without regard to waiting, about 89% would"


check("towns", towns(int(sys.argv[1]) if sys.argv[1:] else 10_000), 0.95)
check("planted", planted(2000), 1)
check("dense", everybody_wants_everything(101), 1)
check("ladder", ladder(), 0, max_circle=6, is_best=True)
check("strict towns", strict_towns(2000), 0.62)
check("strict towns, long circles", strict_towns(1000), 0.72, max_circle=6)
check_long_waiters(700)
circles = check("first choices", first_choices(2000), 1, is_best=True)["circles"]
assert all(move["choice"] == 1 for circle in circles for move in circle["moves"])
check_rounds(towns(2000), [4, 4])
check_rounds(towns(1000), [6, 3, 4])
check_weekends(strict_towns(1000))
for seed in [3374, 4401]:
    check(f"popular homes, seed {seed}", popular_homes(seed), 0.9)
check("any home", with_any_home(strict_towns(1000), 5), 0.69, max_circle=5)
