# Home Swap Circles

Tenants on a housing exchange rarely want exactly each other's homes. `swap-circles` helps a housing office find circles of them who could each move into the next one's home on the same day. A direct swap is a circle of two.

It moves as many households as it can, and favors those who have waited longest. Where it can, it also offers a smaller fallback circle in case a member withdraws.

## Making a plan

    stet build -o tmp/swap-circles
    tmp/swap-circles examples/riverside.json --earliest 2027-03-01

The second command prints:

    4 of 5 households can move, in 1 circle.
    This is the best possible plan.

    Circle 1, moving on 2027-04-01
      Abbott  2 Alder Row    -> 9 Birch Lane   (choice 1)
      Bello   9 Birch Lane   -> 5 Cedar Court  (choice 1)
      Chen    5 Cedar Court  -> 1 Dock Street  (choice 1)
      Dunn    1 Dock Street  -> 2 Alder Row    (choice 2)
      If Dunn withdraws:
        Abbott  2 Alder Row    -> 9 Birch Lane   (choice 1)
        Bello   9 Birch Lane   -> 5 Cedar Court  (choice 1)
        Chen    5 Cedar Court  -> 2 Alder Row    (choice 2)
      No fallback if anyone else withdraws.

    Still waiting
      Evans  since 2026-08-14  has no wish that it qualifies for and shares a moving day with

Each circle moves on the first day that its members share. The report's second line says whether the plan is the best possible, or only the best that was found, as is usual for a large exchange.

| Argument | Meaning |
|-|-|
| `FILE` | The households. Without it, they're read from standard input. |
| `--earliest DATE` | The first day on which anyone may move. The default is tomorrow. |
| `--max-circle N` | The most households in a new circle, from 2 to 6. The default is 4. |
| `--carry PLAN` | Keeps the circles that were agreed in an earlier round. It can only be given once. |
| `--avoid-weekends` | Puts Saturday and Sunday moves off until Monday where it can. Some stay, with no mark. |
| `--json` | Prints the plan as JSON. |

## Listing the households

    {"households": [
      {"id": "Abbott", "people": 4, "waiting_since": "2024-05-10", "income": 41000,
       "home": {"id": "2 Alder Row", "max_people": 3},
       "wishes": ["9 Birch Lane"],
       "can_move": [{"first": "2027-03-01", "last": "2027-04-30"}]},
      {"id": "Bello", "people": 2, "waiting_since": "2025-11-02",
       "home": {"id": "9 Birch Lane", "max_people": 5, "min_income": 30000},
       "wishes": ["2 Alder Row"],
       "can_move": [{"first": "2027-03-15", "last": "2027-05-15"}]}
    ]}

`wishes` lists the homes that the household would accept, best first. `can_move` has any number of date ranges, which include both ends. A `home` holds its landlord's conditions for whoever moves in, of which only `max_people` is required.

| The home's condition | The household's field |
|-|-|
| `min_people`, `max_people` | `people` |
| `min_income`, `max_income` | `income`, a whole number in the same unit |
| `min_age` | `oldest_age`, the age of its oldest member |
| `"no_pets": true` | `"has_pets": false` |
| `needs_papers`, a list of any names, such as `["no-arrears"]` | `papers`, which has to have them all |

Limits include their ends. A household that leaves out a field doesn't meet a condition on it.

To take a household off the exchange, remove it and name its home in `"homes_gone": ["9 Birch Lane"]`, beside `households`. Others' wishes for that home can then stay as they are.

## The next round

Without `--carry`, each run starts afresh, so a few withdrawals can change most people's homes. To keep what was agreed, save the plan, and delete from its `circles` any that weren't agreed:

    tmp/swap-circles examples/riverside.json --earliest 2027-03-01 --json > tmp/plan.json

Then bring the households up to date. A tenant withdraws by emptying `can_move` or being removed, and declines a home by dropping the wish. Two weeks later, Dunn has left, Farah has joined, and Evans would take Farah's home:

    tmp/swap-circles examples/riverside_later.json --earliest 2027-03-15 --carry tmp/plan.json

That prints:

    5 of 5 households can move, in 2 circles.
    This is the best possible plan around the carried circles.

    Circle 1, moving on 2027-04-01 (fallback)
      Abbott  2 Alder Row    -> 9 Birch Lane   (choice 1)
      Bello   9 Birch Lane   -> 5 Cedar Court  (choice 1)
      Chen    5 Cedar Court  -> 2 Alder Row    (choice 2)
      No fallback if anyone withdraws.

    Circle 2, moving on 2027-05-01 (new)
      Evans  7 Elm Yard   -> 3 Fern Walk  (choice 2)
      Farah  3 Fern Walk  -> 7 Elm Yard   (choice 2)
      No fallback if anyone withdraws.

    Changes
      Chen  1 Dock Street on 2027-04-01  -> 2 Alder Row on 2027-04-01
      Dunn  2 Alder Row on 2027-04-01    -> no move

Each circle is `kept` as agreed, a `fallback` of one that was agreed, or `new`. `Changes` lists those whose promised home or day has changed, so the office phones Chen and Dunn. Adding `--json` gives the PLAN for a third round.

An agreed circle that's dated before `--earliest` is taken as done, and ignored. The run is refused if one of its members is still listed in its old home. What to do then depends on the circle:
- **If it has moved,** remove its members and name their homes in `homes_gone`, or list them in their new homes.
- **If it's still to come,** leave it in PLAN, remove its members and name their homes in `homes_gone`. It won't be printed again, so keep the earlier plan for its fallbacks. Don't just delete it from PLAN, since that can break its promises with nobody listed under `Changes`.
- **If it has fallen through,** delete it from PLAN and tell its members yourself. They're planned afresh, and won't be under `Changes`.

## What's proved, and what's tested

The proofs cover what happens after the input is read and before the report is printed. They don't show that a run finishes. Here and in the report, "possible" means within the size limit, so a higher `--max-circle` may move more.

These rules are **checked on every run**, for carried circles too, and a plan that broke one wouldn't be printed. It's **proved** that the checks catch every such plan.
- Every home that's given up is taken by exactly one household, no other home is taken, and nobody is in two circles.
- Each mover wished for the new home, meets its landlord's conditions, and doesn't already live there.
- Each circle is a single circle, listed in order, and within the size limit, which is 6 for a carried one. All of its members can move on its day, which isn't before the earliest.
- A fallback keeps those rules on the same day, with only its circle's remaining members. No member has two.
- Those left waiting can't form a possible circle among themselves.

These are **proved**, with no check at run time:
- If a member withdraws and some of the others can form a circle, there's a fallback for that member.
- Everybody who doesn't move is listed as waiting exactly once, and nobody else is. One who's said to have no moving day, no usable wish or no possible circle really has none.
- An agreed circle that [stands](#carried-circles) is kept, with its promised homes, and on its day if that suits all of its members. Otherwise one of its fallbacks that stands is carried in the same way, and a dropout's comes first. Every other circle is `new`.
- A member of an agreed circle that isn't done is under `Changes` exactly when its promised home or day has changed, with the right old and new move. Nobody else is.
- Avoiding weekends changes only the circles' days and order, and puts off exactly the circles that are [described below](#weekends).
- Once their fields are read, the households' ids, wishes and waiting dates are refused exactly as [described below](#mistakes). Past circles are ignored or refused exactly as described above.
- Unless it takes a sample, the search finds every possible circle among the households that it's given.
- The report copies the plan's dates, households, homes, choice numbers, reasons for waiting and verdict correctly.

The rest is **only tested**, against slow versions that try everything on up to 30 households, and by independent scripts on up to 10,000:
- The program reads its JSON and options, finds the faults in a PLAN, and prints the report, with the right totals and order. The search's plans pass the checks above.
- A plan that's called the best possible is. That's compared with every other plan only on up to 18 households.
- The fallback that's offered or carried is the best of its kind, and a circle that keeps no agreed day and isn't put off gets its first shared day.
- Those who aren't carried are planned as if they were the whole exchange.
- Nobody waits who could join a new circle with room, or take a shorter waiter's place in one. One who's told that others are needed elsewhere really is in a possible circle.
- No one or two new circles could be regrouped for better choices in total. If everybody can have their first choice at once, they do.
- A higher `--max-circle` never gives a worse plan, and splitting the same days into other ranges gives the same plan.
- Large groups favor long waiters. Where those could all have scarce homes, the tests ask that all do in direct swaps, and 96% in circles of three.

## The finer rules

NOTES.md has the rules that must always hold, and some smaller ones.

### Carried circles

A circle or fallback *stands* if each member is still listed in its old home, still wishes and qualifies for its new one, and they share a day from the earliest on. A member has *dropped out* if it's no longer listed in its old home, or can no longer move on the agreed day. Declining a home isn't dropping out.

An agreed circle that stands is `kept`. Otherwise the best of its fallbacks in PLAN that stands is carried, and the first listed wins a tie. Those printed for a dropout come before all others, even larger ones.

Nobody joins, displaces or regroups a carried circle, and `--max-circle` doesn't apply to it or its fallbacks. Its choice numbers and fallbacks are worked out afresh. It keeps its date if that suits all of its members. Otherwise it takes their first shared day, as a new circle does, even if that's sooner.

`Changes` is in PLAN's order, and covers members who are no longer listed.

### Weekends

With `--avoid-weekends`, a circle that would move on a Saturday or Sunday moves on the Monday after, and its fallbacks go with it. Public holidays count as ordinary days. It stays at the weekend in two cases:
- One of its members can't move on that Monday. No later weekday is tried.
- It's carried, and its agreed day still suits all of its members. To move it, agree on another day with them and change its `date` in PLAN.

The circles' order and `Changes` go by the days that are printed. An earliest day at a weekend still counts as given for waiting dates, and for telling which circles are done.

### JSON

The JSON has `households`, `moving`, `is_best`, `circles` and `waiting`. With `--carry`, each circle has a `status`, and each of the `changes` has a `household`, and a `home` and `date` under both `was` and `now`. For no move, `now` is null. A PLAN's totals, verdict, choice numbers, statuses, waiting list and changes are ignored.

### Mistakes

The program exits with 0 even if nobody can move, with 1 for a mistake in the households or the PLAN, with 2 for a bad option or a file that can't be read, and with 3 if the output can't be written. If a plan failed its checks, it would exit with 101.

The households are refused if a household or home is listed twice, or a home is both listed and gone. So is a wish that's repeated, for one's own home, or for one that's neither listed nor gone. Every `waiting_since` has to be from 1950-01-01 to the earliest moving day, including both, even for a household that can't move. The message names the first that isn't, and any other date is taken at its word.

A PLAN is refused if it isn't in the form that `--json` prints, has a household or home in two circles, has moves that don't make one circle of 2 to 6, or has a fallback that isn't a circle of the remaining members in their same homes.

## How it searches

Plans are compared by the number of households that move, then by the total days that those have waited, then by the total of their choice numbers, and last by having shorter circles. Each only breaks ties in those before it.

Households that compete for circles form a group. Groups of up to about 12 are usually solved exactly, as are sparser ones of up to 64. Others are searched by simulated annealing, on a sample of the circles if there are too many. Circles through a household with over 100 usable wishes, and over 8 times the usual number, are sampled too, unless its group may be small enough to solve exactly. When circles are carried, it tries less hard to solve groups exactly once three have proved too hard.

It then finds places for those left out, longest wait first. Last, it looks for better choices, by searching again among the keenest wishes and by regrouping pairs of circles. A plan is called the best possible if every group was solved exactly, or if every household gets its first choice.

A plan that's only the best found can fall well short, and there's no known floor. On four generated exchanges of 500 to 2,000 households, it moved at least 93% of the most that could move. But on one of 12,000 that could all have moved, only 87% did. Choices can be poor too: in towns of 500 with 20 wishes each, the average mover gets about the tenth.

### How long it takes

These are rough times for generated exchanges, on one core.

| Exchange | By default | With `--max-circle 6` |
|-|-|-|
| 1,000 households with 20 wishes each | under 1 s | 8 s |
| 10,000 of them | 5 s | 40 s |
| 100,000 of them, which take about 700 MB | 10 s | 55 s |
| 100 households with 50 wishes each | 2 s | 9 s |
| 3,000 who all want the homes of two tenants who'd take any home | 2 s | 5 s |
| 30,000 or 100,000 of those | 25 s | 65 s |
| 3,000 with a hundred such tenants | 20 s | 45 s |

Long wish lists can also be slow if most households have them. Scattered days take about a quarter longer over five years, and twice as long over twenty. Carrying most of a plan takes a fraction of the time, and carrying little can take somewhat longer than starting afresh.
