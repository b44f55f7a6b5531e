"""Checks a printed report against the model."""
import collections

from model import best_merit, can_go_round, free_days, is_in_circle, lowest_ranks, may_move, merit
from model import shared_days, usable_wishes
from program import day, offset


def is_new(circle):
    return circle.get("status", "new") == "new"


def check_report(name, report, households, max_circle):
    by_id = {each["id"]: each for each in households}
    moving = []
    for circle in report["circles"]:
        limit = max_circle if is_new(circle) else 6
        members = check_moves(circle["moves"], circle["date"], by_id, limit)
        moving += [member["id"] for member in members]
        if is_new(circle):
            shared = shared_days(members)
            assert shared & -shared == 1 << offset(circle["date"]), "it's on the first shared day"
        fallbacks = {each["without"]: each["moves"] for each in circle["fallbacks"]}
        for member in members:
            others = [other for other in members if other is not member]
            moves = fallbacks.pop(member["id"], [])
            remaining = check_moves(moves, circle["date"], by_id, limit) if moves else []
            assert all(each in others for each in remaining), circle
            assert merit(remaining) == best_merit(others), circle
        assert not fallbacks, circle

    waiting = [each["household"] for each in report["waiting"]]
    assert sorted(moving + waiting) == sorted(by_id), "everybody is listed exactly once"
    check_waiting(report["waiting"], by_id, max_circle)
    new_circles = list(filter(is_new, report["circles"]))
    check_places({**report, "circles": new_circles}, by_id, max_circle)
    check_ranks(new_circles, by_id, max_circle)
    check_order(report["circles"], by_id)
    reasons = collections.Counter(each["reason"] for each in report["waiting"])
    print(f"{name}: {len(moving)} of {len(households)} move, and these wait: {dict(reasons)}")
    assert report["moving"] == len(moving)


def check_moves(moves, date, by_id, max_circle):
    """Checks one circle or fallback, and returns its members."""
    members = [by_id[move["household"]] for move in moves]
    assert 2 <= len(members) == len({member["id"] for member in members}) <= max_circle, moves
    assert date >= day(0), date
    for move, mover, tenant in zip(moves, members, members[1:] + members[:1]):
        assert (move["from"], move["to"]) == (mover["home"]["id"], tenant["home"]["id"]), move
        assert mover["wishes"][move["choice"] - 1] == move["to"], move
        assert may_move(mover, tenant["home"]), move
        assert any(each["first"] <= date <= each["last"] for each in mover["can_move"]), move
    return members


def check_waiting(entries, by_id, max_circle):
    """Checks the order and the reasons, and that those who wait can't form a circle."""
    wishes = usable_wishes(by_id.values())
    waiting = {entry["household"] for entry in entries}
    dates = [entry["since"] for entry in entries]
    assert dates == sorted(dates), "the longest wait comes first"
    for entry in entries:
        name = entry["household"]
        if not free_days(by_id[name]):
            reason = "no_moving_day"
        elif not wishes[name]:
            reason = "no_usable_wish"
        elif not is_in_circle(name, wishes, by_id, max_circle):
            reason = "no_circle"
        else:
            reason = "not_chosen"
            assert not is_in_circle(name, wishes, waiting, max_circle), f"{name} was overlooked"
        assert (entry["reason"], entry["since"]) == (reason, by_id[name]["waiting_since"]), entry


def check_places(report, by_id, max_circle):
    """Checks that nobody who waits could join a circle, or take the place of a shorter waiter."""
    circle_at = {}
    for circle in report["circles"]:
        members = [by_id[move["household"]] for move in circle["moves"]]
        circle_at.update({member["home"]["id"]: members for member in members})

    for entry in report["waiting"]:
        name, newcomer = entry["household"], by_id[entry["household"]]
        for members in filter(None, map(circle_at.get, newcomer["wishes"])):
            if not any(may_move(member, newcomer["home"]) for member in members):
                continue
            if len(members) < max_circle:
                assert not can_go_round([newcomer, *members]), f"{name} could join a circle"
            for leaver in members:
                if leaver["waiting_since"] > entry["since"]:
                    others = [member for member in members if member is not leaver]
                    assert not can_go_round([newcomer, *others]), f"{name} was passed over"


def check_ranks(circles, by_id, max_circle):
    """Checks that no circle could get better choices, alone or with one that it wishes into."""
    days = {name: free_days(each) for name, each in by_id.items()}
    ranks = {
        name: {
            tenant: by_id[name]["wishes"].index(by_id[tenant]["home"]["id"]) + 1
            for tenant, _ in wishes
        }
        for name, wishes in usable_wishes(by_id.values()).items()
    }
    index = {move["household"]: at for at, circle in enumerate(circles) for move in circle["moves"]}
    links = {(at, index[to]) for name, at in index.items() for to in ranks[name] if to in index}
    for one, other in links:
        if one <= other and (other, one) in links:
            moves = [move for at in {one, other} for move in circles[at]["moves"]]
            lowest = lowest_ranks([move["household"] for move in moves], ranks, days, max_circle)
            assert lowest == sum(move["choice"] for move in moves), f"{moves} could do better"


def check_order(circles, by_id):
    """Checks that circles begin with their first member in the input, and are listed by day and
    then by that member."""
    position = {name: at for at, name in enumerate(by_id)}
    keys = []
    for circle in circles:
        positions = [position[move["household"]] for move in circle["moves"]]
        assert positions[0] == min(positions), circle
        keys.append((circle["date"], positions[0]))
    assert keys == sorted(keys), "the circles are in order"
