# Home Swap Circles

`swap-circles` finds circles of tenants who could each move into the next one's home on the same day. It chooses circles that share nobody, and gives a smaller fallback circle, where there is one, for each member who might withdraw.

## Running it

    stet build -o tmp/swap-circles
    tmp/swap-circles examples/riverside.json --earliest 2027-03-01

prints

    4 of 5 households can move, in 1 circle.
    This is the best possible plan.

    Circle 1, moving on 2027-04-01
      Abbott  2 Alder Row    -> 9 Birch Lane   (choice 1)
      Bello   9 Birch Lane   -> 5 Cedar Court  (choice 1)
      Chen    5 Cedar Court  -> 1 Dock Street  (choice 1)
      Dunn    1 Dock Street  -> 2 Alder Row    (choice 2)
      If Dunn withdraws:
        Abbott  2 Alder Row    -> 9 Birch Lane   (choice 1)
        Bello   9 Birch Lane   -> 5 Cedar Court  (choice 1)
        Chen    5 Cedar Court  -> 2 Alder Row    (choice 2)
      No fallback if anyone else withdraws.

    Still waiting
      Evans  since 2026-08-14  has no wish that it qualifies for and shares a moving day with

| Argument | Meaning |
|-|-|
| `FILE` | The households. Without it, they're read from standard input. |
| `--earliest DATE` | The first day on which anyone may move. The default is tomorrow. |
| `--max-circle N` | The most households in a new circle, from 2 to 6. The default is 4. |
| `--carry PLAN` | Keeps the circles that were agreed in an earlier round. It can only be given once. See [The next round](#the-next-round). |
| `--avoid-weekends` | Puts Saturday and Sunday moves off until Monday, where it can. See [Avoiding weekends](#avoiding-weekends). |
| `--json` | Prints JSON, with `households`, `moving`, `is_best`, `circles` and `waiting`. With `--carry`, it also has `changes`, and each circle has a `status`. |

It exits with 0 even if nobody can move, with 1 for a mistake in the input or the PLAN, with 2 for a bad option or a file that can't be read, and with 3 if the output can't be written.

## The input

    {"households": [
      {"id": "Abbott", "people": 4, "waiting_since": "2024-05-10", "income": 41000,
       "home": {"id": "2 Alder Row", "max_people": 3},
       "wishes": ["9 Birch Lane"],
       "can_move": [{"first": "2027-03-01", "last": "2027-04-30"}]},
      {"id": "Bello", "people": 2, "waiting_since": "2025-11-02",
       "home": {"id": "9 Birch Lane", "max_people": 5, "min_income": 30000},
       "wishes": ["2 Alder Row"],
       "can_move": [{"first": "2027-03-15", "last": "2027-05-15"}]}
    ]}

`wishes` are the homes that the household would accept, best first. `can_move` has any number of date ranges, which include both ends. Only the days count, so it makes no difference how they're split, ordered or repeated. A `home` holds its landlord's conditions for whoever moves in. Only `max_people` is required, and limits include their ends.

| The home's condition | The household's field |
|-|-|
| `min_people`, `max_people` | `people` |
| `min_income`, `max_income` | `income`, a whole number in the same unit |
| `min_age` | `oldest_age`, the age of its oldest member |
| `"no_pets": true` | `"has_pets": false` |
| `needs_papers`, a list of any names, such as `["no-arrears"]` | `papers`, which has to have them all |

A household that leaves out a field doesn't meet a condition on it.

To take a household off the exchange without editing others' wishes, remove it and name its home in `"homes_gone": ["9 Birch Lane"]`, beside `households`. Wishes for those homes are skipped, and later wishes keep their ranks. A home can't be both gone and listed, and a wish for any other home that isn't listed is refused.

Every `waiting_since` has to be from 1950-01-01 to the earliest moving day, including both, even for a household that can't move. Otherwise the whole input is refused, and the message names the first such household. Other wrong dates can't be told from true ones, so any date within those limits is taken at its word.

## The next round

Without `--carry`, each run starts afresh, and a few withdrawals can change most people's homes. To keep what was agreed, save the first round's plan:

    tmp/swap-circles examples/riverside.json --earliest 2027-03-01 --json > tmp/plan.json

Delete from its `circles` any that weren't agreed. Here the one circle was, so the file stays as it is. There's no need to correct its totals, choice numbers, statuses, waiting list or changes, which are ignored.

Then bring the households up to date. A tenant withdraws by emptying `can_move` or being removed, and declines a home by dropping the wish. Two weeks later, in examples/riverside_later.json, Dunn has been removed, with 1 Dock Street in `homes_gone`. Farah has joined, and Evans would take Farah's home.

    tmp/swap-circles examples/riverside_later.json --earliest 2027-03-15 --carry tmp/plan.json

prints

    5 of 5 households can move, in 2 circles.
    This is the best possible plan around the carried circles.

    Circle 1, moving on 2027-04-01 (fallback)
      Abbott  2 Alder Row    -> 9 Birch Lane   (choice 1)
      Bello   9 Birch Lane   -> 5 Cedar Court  (choice 1)
      Chen    5 Cedar Court  -> 2 Alder Row    (choice 2)
      No fallback if anyone withdraws.

    Circle 2, moving on 2027-05-01 (new)
      Evans  7 Elm Yard   -> 3 Fern Walk  (choice 2)
      Farah  3 Fern Walk  -> 7 Elm Yard   (choice 2)
      No fallback if anyone withdraws.

    Changes
      Chen  1 Dock Street on 2027-04-01  -> 2 Alder Row on 2027-04-01
      Dunn  2 Alder Row on 2027-04-01    -> no move

So the office phones Chen and Dunn about their promises, and proposes circle 2. Adding `--json` gives the PLAN for a third round.

A circle or fallback *stands* if each member is still listed in its old home, still wishes and qualifies for its new one, and they share a day, the earliest or later. A member has *dropped out* if it's no longer listed in its old home, or can no longer move on the agreed day. Declining a home isn't dropping out.

| Status | Meaning |
|-|-|
| `kept` | The agreed circle stands, even if on another day. |
| `fallback` | It doesn't, and this is one of its fallbacks in PLAN that does. Those printed for a member who has dropped out come before all others, even larger ones. Within either kind it's the best on today's input, and the first listed wins a tie. |
| `new` | It was chosen among everybody who isn't in one of those. |

A carried circle keeps its date if that still suits all of its members, and otherwise takes their first shared day, which `--avoid-weekends` may put off. Nobody joins, displaces or regroups it, and `--max-circle` doesn't apply to it. Its choice numbers and fallbacks are worked out afresh.

`Changes` lists, in PLAN's order, each member of an agreed circle whose new home or day now differs, even one who is no longer listed. In JSON, each has `household`, `was` and `now`. The last two have a `home` and a `date`, and `now` is null for no move.

A circle that's dated before the earliest day is taken as done, and ignored. But if one of its members is still listed in its old home, the run is refused. Then update that household if it moved, or delete the circle from PLAN if it didn't. A PLAN is also refused if it isn't in the form that `--json` prints, has a household or home in two circles, has moves that don't make one circle of 2 to 6, or has a fallback that isn't a circle of the remaining members in their same homes.

## Avoiding weekends

With `--avoid-weekends`, a circle that would have moved on a Saturday or Sunday moves on the Monday after, and its fallbacks go with it. Public holidays count as ordinary days. A circle stays at the weekend in two cases, so the office should still look out for those dates:
- One of its members doesn't have that Monday in `can_move`. No later weekday is tried.
- It's carried, as `kept` or `fallback`, and its agreed day still suits all of its members. To move it, agree on another day with them and change its `date` in PLAN.

The Monday is printed in place of the weekend day, with no mark. The circles' order and numbers, and `Changes`, go by the days that are printed. Everything else is as without the option: who moves where, the fallbacks, the statuses, those still waiting and the verdict. An earliest day at a weekend is still taken as given for waiting dates, and for telling which circles are done.

## How it chooses

With `--carry`, all of this applies among the households that aren't carried.

Plans are compared by the number of households that move, then by the total days that those have waited, then by the ranks of the wishes granted, and last by having shorter circles. Each only breaks ties in those before it.

Households that compete for circles form a group. Groups of up to about 12 are usually solved exactly, as are those of 20 with 5 wishes each, and sparser ones of up to 64. Others are searched by simulated annealing, on a sample of the circles if there are too many. Circles through a household with over 100 usable wishes, and over 8 times as many as is usual, are sampled too, unless its group may be small enough to solve exactly. Then those left out, longest wait first, join a circle that has room or take a shorter waiter's place, even if the members then have to go round in another order or on another day, or to change circles to make way. On four generated exchanges of 500 to 2,000 households, the best found moved 93% or more of the most that any plan could.

Then it looks for better choices. It searches again among just the keenest wishes, and keeps what does better by the order above. If everybody can have their first choice at once, this finds that plan, at any size. Last, it regroups circles until the members of no one or two of them could all move with a lower total of choice numbers.

That helps most where wishes are dense: among 100 households with 20 random wishes each, the average goes from the tenth choice to about the fourth. In towns of 500 with as many wishes it stays near the tenth, since nearly any other circles would cost somebody a move.

The output says whether the plan is the best possible or only the best found. It's called the best if every group was solved exactly, or if every household moves to its first choice.

With 20 wishes each, 10,000 households take about 15 seconds, and 100,000 take about 30 seconds and 700 MB. Circles of 6 take several times as long. Where wishes are dense, up to about half of the time goes on better choices.

Some exchanges still take longer than their size suggests:
- **Dense wishes with long circles.** Even 100 households with 50 wishes each take about 10 seconds at `--max-circle 6`.
- **Scattered days over several years.** Days that adjoin cost no more than one range, apart from reading them. A random half of one year takes under a tenth longer than the whole year, of five years about a quarter longer, and of twenty nearly twice as long.
- **Tenants who'd take any home, when everybody wants theirs.** With two of them, 3,000 households take about 2 seconds by default, and 4 at `--max-circle 6`. For 30,000 that's 20 seconds and a minute, and for 100,000 a little more. With twenty of them among 3,000, it's about 20 seconds at `--max-circle 6`, and with a hundred about 40.
- **Long lists that are searched in full.** That happens if most households' lists are long, or if the group may be small enough to solve exactly. The time can then grow with the lists' length.

Carrying most of a plan takes a fraction of that time, and carrying little takes about as long. To keep it so, a later round tries less hard to solve groups exactly once three have proved too hard, when the plan can no longer be shown to be the best that way.

## What's proved, and what's tested

The proofs cover what happens after the input is read, and before the report is printed. They don't show that a run finishes, or how soon.

Below, "possible" always means within the size limit. A household that's in no possible circle may still be in one with a higher `--max-circle`, and the best possible plan may then move more.

These rules are **checked on every run**, before anything is printed, against the households and limits that the planner was given. It's **proved** that a plan passes the check if it keeps them, and only then. They cover carried circles too, on today's input:
- Every home that's given up is taken by exactly one household, and nobody takes a home that isn't given up.
- Nobody is in two chosen circles, and no home is promised in two.
- Each mover wished for the new home, meets its landlord's conditions, and doesn't already live there.
- A circle is a single circle within the size limit, which is 6 for a carried one, and its moves are listed in order around it.
- A circle's day is one that all of its members listed, and isn't before the earliest day.
- A fallback keeps the same rules on the same day, is smaller, and has only its circle's remaining members. No member has two.

It's also **checked on every run** that those left waiting can't form a circle within the size limit among themselves. It's **proved** that this check misses no such circle.

These are **proved**, with no check at run time:
- Unless it takes a sample, the search finds every possible circle among the households that it's given. With `--carry`, picking out those households and their wishes is only tested.
- If a member withdraws and some of the others can form a circle, there's a fallback for that member.
- Everybody who doesn't move is listed as waiting exactly once, and nobody else is.
- A household that's told that it has no moving day, no usable wish or no possible circle really has none.
- The report copies the plan's dates, households, homes, choice numbers, reasons for waiting and verdict correctly. Whether a plan that's called the best really is the best is only tested.
- Once its fields have been read without a mistake, a list of households is accepted exactly when no household or home is listed twice, no listed home is gone, and no wish is repeated, for one's own home or for one that's neither listed nor gone.
- Its waiting dates are accepted exactly when none is before 1950 or after the earliest moving day, and no plan is made from any others.
- An agreed circle that stands is in the plan as `kept`, with each member's promised home, and on its day if that suits them all. Otherwise, if any of its fallbacks in PLAN stands, one of those is in the plan in the same way, as `fallback`. It's one for a member who has dropped out, if any of those stands. Every other circle is `new`.
- A member of an agreed circle that isn't done is under Changes exactly when the plan doesn't give it its promised home on its promised day, and nobody else is. The entry has that promise, and the household's move in the plan, if it has one.
- An agreed circle is left out as done exactly when it's dated before the earliest day. Such a circle refuses the run exactly when one of its members is still listed in its old home.
- Avoiding weekends changes only the circles' days and order. Nobody gains or loses a move or gets another home, and a move that's on a weekday keeps its day.
- It puts a weekend circle off until the Monday after exactly when all of its members can move then and it isn't carried on its agreed day. Every other circle keeps its day.

The rest is **only tested**, mostly against slow versions that try everything on exchanges of up to 30 households, and by an independent script on ones of up to 10,000:
- Reading the JSON and the options, finding the faults in a PLAN, passing them to the planner, and printing the report, with its totals and the order of its lists.
- The search's plans pass both checks. If one didn't, the program would stop with exit code 101 and print no plan.
- A plan that's called the best possible is. The search for circles is proved, but not scoring them, choosing among them, or that a plan from a sample is never called the best. Plans are compared with every possible one only on exchanges of up to 18 households.
- No new circle, alone or with any one other new one, could be regrouped so that all of them still move with a lower total of choice numbers.
- If everybody can have their first choice at once, they do, and the plan is called the best possible.
- A higher `--max-circle` never gives a worse plan.
- The same days give the same plan, however they're split into ranges.
- The fallback that's offered is the best one, and one that's carried is the best of its kind. A circle moves on the first day that its members share, unless it keeps an agreed day or is put off until Monday.
- Those who aren't carried get a plan that keeps the rules in this list, as if they were the whole exchange.
- A household that's told that its circles' other members are needed elsewhere really is in a possible circle.
- Nobody is left waiting who could join a new circle that has room, or take the place in one of a household that has waited less, with its members in any order and on any day that they share.
- Large groups favor long waiters. Where they compete for direct swaps into scarce homes and could all move, the tests ask that they all do. Where it takes circles of three, they ask for 96%, even among dates that are centuries apart.
