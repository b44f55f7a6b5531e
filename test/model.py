"""A slow and plain version of the rules. It shares no code with the program."""
import functools
import itertools
import math
import operator

from program import day, offset


def may_move(mover, home):
    return (
        home["id"] in mover["wishes"]
        and home.get("min_people", 1) <= mover["people"] <= home["max_people"]
        and mover.get("income", -1) >= home.get("min_income", -1)
        and mover.get("income", math.inf) <= home.get("max_income", math.inf)
        and mover.get("oldest_age", -1) >= home.get("min_age", -1)
        and not (home.get("no_pets") and mover.get("has_pets", True))
        and set(home.get("needs_papers", [])) <= set(mover.get("papers", []))
    )


def free_days(household):
    """A mask with a bit for each day, from the earliest on, on which the household can move."""
    mask = 0
    for each in household["can_move"]:
        for at in range(max(offset(each["first"]), 0), offset(each["last"]) + 1):
            mask |= 1 << at
    return mask


def shared_days(members):
    return functools.reduce(operator.and_, map(free_days, members))


def usable_wishes(households):
    """For each household, the tenants whose homes it may take, and the days that suit both."""
    tenants = {each["home"]["id"]: each for each in households}
    days = {each["id"]: free_days(each) for each in households}
    return {
        mover["id"]: [
            (tenant["id"], shared)
            for tenant in filter(None, map(tenants.get, mover["wishes"]))
            if may_move(mover, tenant["home"])
            and (shared := days[mover["id"]] & days[tenant["id"]])
        ]
        for mover in households
    }


def is_in_circle(start, wishes, among, max_circle):
    """Spreads out a move at a time, keeping the days on which each household can be reached. The
    shortest way back on any day passes nobody twice, so it's a circle."""
    reached = {start: -1}
    for _ in range(max_circle):
        further = {}
        for mover, days in reached.items():
            for tenant, shared in wishes[mover]:
                if days & shared and tenant in among:
                    further[tenant] = further.get(tenant, 0) | days & shared
        if start in further:
            return True
        reached = further
    return False


def can_go_round(members):
    """Whether all of these households can form one circle, in any order."""
    orders = ([members[0], *rest] for rest in itertools.permutations(members[1:]))
    return shared_days(members) and any(
        all(may_move(order[at - 1], each["home"]) for at, each in enumerate(order))
        for order in orders
    )


def lowest_ranks(names, ranks, days, max_circle):
    """The lowest sum of ranks with which all of these households can move among themselves."""
    inner = {name: [other for other in names if other in ranks[name]] for name in names}

    @functools.cache
    def rest(free):
        if not free:
            return 0
        first = min(free)
        return onward(first, first, free - {first}, days[first], 1)

    def onward(first, last, free, shared, size):
        best = ranks[last][first] + rest(free) if first in ranks[last] else math.inf
        for tenant in inner[last] if size < max_circle else []:
            if tenant in free and (both := shared & days[tenant]):
                further = onward(first, tenant, free - {tenant}, both, size + 1)
                best = min(best, ranks[last][tenant] + further)
        return best

    return rest(frozenset(names))


def merit(circle):
    """Circles compare by households, then days waited, and then low ranks."""
    waited = sum(-offset(member["waiting_since"]) for member in circle)
    homes = [member["home"]["id"] for member in circle]
    ranks = sum(circle[at - 1]["wishes"].index(home) for at, home in enumerate(homes))
    return (len(circle), waited, -ranks)


def best_merit(members):
    merits = [
        merit(order)
        for size in range(2, len(members) + 1)
        for order in itertools.permutations(members, size)
        if all(may_move(order[at - 1], order[at]["home"]) for at in range(size))
    ]
    return max(merits, default=merit([]))


def standing(moves, by_id):
    """The members of a circle or a fallback, or None if it doesn't stand."""
    members = [by_id.get(move["household"]) for move in moves]
    if all(each and each["home"]["id"] == move["from"] for each, move in zip(members, moves)):
        if all(may_move(members[at - 1], each["home"]) for at, each in enumerate(members)):
            return members if shared_days(members) else None


def dropouts(circle, by_id):
    """The members who are no longer listed in their old homes, or can't move on the agreed day."""
    return {
        move["household"]
        for move in circle["moves"]
        if not (each := by_id.get(move["household"]))
        or each["home"]["id"] != move["from"]
        or not free_days(each) >> offset(circle["date"]) & 1
    }


def carried(circle, by_id):
    """Each move that's carried of an agreed circle, as a household, a home, a day and a status."""
    members, status = standing(circle["moves"], by_id), "kept"
    if not members:
        stand = [each for each in circle["fallbacks"] if standing(each["moves"], by_id)]
        due = [each for each in stand if each["without"] in dropouts(circle, by_id)]
        fallbacks = (standing(each["moves"], by_id) for each in due or stand)
        members, status = max(fallbacks, key=merit, default=None), "fallback"
    if not members:
        return []
    shared, date = shared_days(members), circle["date"]
    if not shared >> offset(date) & 1:
        date = day((shared & -shared).bit_length() - 1)
    homes = [member["home"]["id"] for member in members]
    return [(members[at - 1]["id"], home, date, status) for at, home in enumerate(homes)]


def promises(circles):
    return {
        move["household"]: {"home": move["to"], "date": circle["date"]}
        for circle in circles
        for move in circle["moves"]
    }


def changes(agreed, circles):
    now = promises(circles)
    return [
        {"household": household, "was": was, "now": now.get(household)}
        for household, was in promises(agreed).items()
        if was != now.get(household)
    ]
