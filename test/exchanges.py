"""Made-up exchanges for the scripts. Each draws only from the `rng` that it's given."""
from program import day

TOWN_SIZE = 500
PAPERS = ["permit", "no-arrears"]


def days(first, last):
    return {"first": day(first), "last": day(last)}


def household(number, wishes, waiting_since=None, max_people=2, can_move=None):
    return {
        "id": f"h{number}",
        "people": 1,
        "waiting_since": waiting_since or f"{2000 + number % 25}-01-01",
        "home": {"id": f"home{number}", "max_people": max_people},
        "wishes": [f"home{wish}" for wish in dict.fromkeys(wishes) if wish != number],
        "can_move": [days(0, 30)] if can_move is None else can_move,
    }


def drawn_household(rng, number, wishes):
    return household(number, wishes, day(-rng.randrange(2000)), max_people=rng.randint(2, 6))


def towns(rng, count):
    """People mostly wish for homes in their own town, and landlords have conditions."""
    households = []
    for number in range(count):
        start = number - number % TOWN_SIZE
        town = range(start, min(start + TOWN_SIZE, count))
        each = drawn_household(rng, number, rng.choices(town, k=20) + [rng.randrange(count)])
        first = rng.randrange(-20, 60)
        each["can_move"] = [days(first, first + rng.randrange(20, 90))]
        each["people"] = rng.choice([1, 1, 2, 2, 3, 4])
        each["has_pets"] = rng.random() < 0.2
        each["income"] = rng.randrange(10_000, 80_000)
        each["home"]["no_pets"] = rng.random() < 0.3
        each["home"]["min_income"] = rng.choice([0, 0, 0, 30_000])
        households.append(each)
    return households


def strict_towns(rng, count):
    """The same, with every kind of condition, unstated facts, and scattered or past days."""
    households = towns(rng, count)
    for each in households:
        each["oldest_age"] = rng.choice([30, 54, 55, 70])
        each["income"] = rng.choice([29_999, 30_000, 60_000, 60_001])
        each["papers"] = [paper for paper in PAPERS if rng.random() < 0.8]
        for fact in ["oldest_age", "income", "has_pets", "papers"]:
            if rng.random() < 0.1:
                del each[fact]
        for condition, limit in [("min_people", 2), ("max_income", 60_000), ("min_age", 55)]:
            if rng.random() < 0.2:
                each["home"][condition] = limit
        each["home"]["needs_papers"] = [paper for paper in PAPERS if rng.random() < 0.2]
        firsts = [rng.randrange(-30, 50) for _ in range(3)]
        each["can_move"] = [days(first, first + rng.randrange(25)) for first in firsts]
    return households


def scarce(rng, homes):
    """Twice as many households as there are scarce homes would swap with their tenants. Half of
    them have waited far longer than anyone else, and there's a way for all of that half to move."""
    wishes = [[] for _ in range(3 * homes)]
    for applicant in range(homes, 3 * homes):
        for tenant in [applicant % homes, *rng.sample(range(homes), 2)]:
            wishes[applicant].append(tenant)
            wishes[tenant].append(applicant)
    households = [drawn_household(rng, number, each) for number, each in enumerate(wishes)]
    for each in households[2 * homes :]:
        each["waiting_since"] = day(-5000 - rng.randrange(100))
    return households


def planted(rng, count):
    """Everybody could move, in circles of four that are hidden among other wishes."""
    return [
        drawn_household(
            rng, number, rng.sample(range(count), 8) + [number - number % 4 + (number + 1) % 4]
        )
        for number in range(count)
    ]


def first_choices(rng, count):
    """Towns in which everybody could have their first choice, in circles of two."""
    households = []
    for number in range(count):
        start = number - number % TOWN_SIZE
        town = rng.sample(range(start, start + TOWN_SIZE), 20)
        households.append(drawn_household(rng, number, [number ^ 1, *town]))
    return households


def popular_homes(rng):
    """A hundred households, whose wishes lean toward the first homes."""
    households = []
    for number in range(100):
        since = day(-rng.randrange(3000))
        wishes = [int(100 * rng.random() ** 3) for _ in range(12)]
        households.append(household(number, wishes, since))
    return households


def everybody_wants_everything(rng, count):
    return [drawn_household(rng, number, range(count)) for number in range(count)]


def any_home_towns(rng, count, keen_count):
    """Strict towns in which a few tenants would take any home, and half of the others wish for one
    of theirs."""
    households = strict_towns(rng, count)
    keen = rng.sample(households, keen_count)
    for each in households:
        if each in keen:
            each["wishes"] = [other["home"]["id"] for other in households if other is not each]
        elif rng.random() < 0.5:
            each["wishes"] = list(dict.fromkeys([rng.choice(keen)["home"]["id"], *each["wishes"]]))
    return households


def ladder(rng):
    """Everybody wants a home one rung up. The only household that would move down can't do so on a
    day that suits the second rung, so billions of paths fail at their last step."""
    households = []
    for number in range(1000):
        rung = number // 200
        above = rng.sample(range(200 * rung + 200, 200 * rung + 400), 60) if rung < 4 else [1000]
        households.append(drawn_household(rng, number, above))
        if rung == 1:
            households[-1]["can_move"] = [days(0, 9)]
    households.append(drawn_household(rng, 1000, range(200)))
    households[-1]["can_move"] = [days(20, 30)]
    return households


def whole_year(rng):
    """Two hundred households with 50 wishes each, who can all move on any day for a year."""
    return [household(at, rng.sample(range(200), 50), can_move=[days(0, 364)]) for at in range(200)]


def with_single_days(rng, households, share):
    """Gives each household a range for each of a random share of the year's days, in any order."""
    return [
        {**each, "can_move": [days(at, at) for at in rng.sample(range(365), int(share * 365))]}
        for each in households
    ]


def star(count):
    """Two tenants would take any of the other homes, and everybody else wishes for just theirs."""
    return [household(at, range(2, count) if at < 2 else [0, 1]) for at in range(count)]


def long_lists(rng, count, keen_count, extras):
    """A few tenants, anywhere in the input, would take most homes or any. The others wish for some
    of their homes and for `extras` more, and may have days of their own."""
    keen = rng.sample(range(count), keen_count)
    length, latest = rng.choice([count * 3 // 4, count]), rng.choice([0, 30])
    households = []
    for number in range(count):
        if number in keen:
            wishes, free = rng.sample(range(count), length), days(0, 70)
        else:
            wishes = rng.choices(keen, k=3) + rng.sample(range(count), extras)
            first = rng.randint(0, latest)
            free = days(first, first + 20)
        households.append(household(number, wishes, can_move=[free]))
    return households


def next_round(rng, households):
    """The input some time later, when one household in ten has changed in some way."""
    listed = []
    for each in households:
        first = rng.randrange(20)
        change = rng.choice([
            None,  # It has left.
            {"can_move": []},
            {"can_move": [days(first, first + 40)]},
            {"id": f"after {each['id']}"},
            {"people": each["people"] + 2},
            {"wishes": rng.sample(each["wishes"], len(each["wishes"]) // 2)},
        ]) if rng.random() < 0.1 else {}
        if change is not None:
            listed.append({**each, **change})
    rng.shuffle(listed)
    homes = {each["home"]["id"] for each in listed}
    gone = [wish for each in listed for wish in each["wishes"] if wish not in homes]
    return {"households": listed, "homes_gone": gone}
