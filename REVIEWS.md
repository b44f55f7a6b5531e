# Reviews

## 2027-01-09, at 746bf89

I found one bug, which is about time, and no wrong plan.

### Bug: two tenants who'd take any home keep a small exchange busy for minutes

Two households have sought-after homes, and would accept any of the others'. Everybody else wishes for just those two homes. That's four wishes each on average. Save this as star.py:

    import json, sys
    n = int(sys.argv[1])
    print(json.dumps({"households": [
      {"id": f"h{i}", "people": 1, "waiting_since": f"{2000 + i % 25}-01-01",
       "home": {"id": f"H{i}", "max_people": 2},
       "wishes": [f"H{j}" for j in (range(2, n) if i < 2 else range(2))],
       "can_move": [{"first": "2027-03-01", "last": "2027-03-31"}]} for i in range(n)]}))

and run

    python3 star.py 3000 | tmp/main --earliest 2027-03-01 --max-circle 6

**The right answer** is two direct swaps, in seconds. At most four households can move, and no circle of more than four exists. README.md gives about 15 seconds for 10,000 households with 20 wishes each, and several times that for circles of 6.

**The program** took six and a half minutes, to print the same bytes that `--max-circle 2` prints in 0.4 seconds. These times are on four cores, with up to three runs at once:

| Households | `--max-circle` | Time |
|-|-|-|
| 3,000 | 2 | 0.4 s |
| 3,000 | 4 | 14 s |
| 3,000 | 5 | 51 s |
| 3,000 | 6 | 390 s |
| 1,000 | 6 | 35 s |
| 30,000 | 4, the default | 81 s |

It needs very long wish lists, as a site's "any home" box would give, but not so tidy an input. With varied moving days and one more random wish each, 3,000 households took 166 s at `--max-circle 6`.

### For the owner to decide

I saw each of these. None breaks a rule as it's written, but each could hurt a tenant.

1. **On a tie, the fallback that's carried may not be the one that was printed for that withdrawal.** A wishes for B's home, B for C's and then A's, C for D's and then B's, and D for A's. All have the same `waiting_since` and days. Round one moves all four, and says that if D withdraws, A and B swap. Empty D's `can_move`, change nothing else, and run with `--carry`. Now B and C swap, and A has no move, because the fallback for A's withdrawal ties and is listed first. `Changes` does list A. Should a tie go to the fallback that was printed for the member who withdrew?
2. **`--avoid-weekends` leaves some circles at the weekend, with no mark.** Two households that can both move on Saturday 2027-03-06, and on every day from Tuesday the 9th to the 31st, are given the Saturday. So is a `kept` circle that was agreed for that Saturday, even if the Monday suits everybody. Both are open questions in NOTES.md. Should the report at least point these circles out?
3. **"No possible circle" and "the best possible plan" don't mention the size limit.** Five households who each wish for the next one's home are all told that they're "in no possible circle", under "This is the best possible plan", though `--max-circle 5` would move them all. Should the report name the limit?
4. **A second `--carry` silently replaces the first.** With `--carry march.json --carry april.json`, the circles in march.json are planned afresh, and none of their members is under `Changes`. Should that be refused?
5. **A carried circle whose day no longer suits can be brought forward by weeks.** One that was agreed for 2027-03-26 went to the earliest day, 2027-03-01, although its members also shared the 21st to the 25th. It's under `Changes`. Should it take the nearest shared day?

### What I tried

- A new brute-force checker, on 7,000 random exchanges of up to 12 households and 1,700 of 30 to 130, with many ties. Each ran for three rounds with `--carry`, with withdrawals, renamed households and changed days and wishes, with and without `--avoid-weekends`, and at two size limits. It checked the circles, days, fallbacks, statuses, reasons, order and `Changes`, rules 6 and 8, the verdict on the small exchanges and rule 10 on the others. Nothing differed.
- Exchanges of up to 100,000 households, with popular homes, scarce homes, wishes that nearly all point one way, hundreds of wishes each, and a hundred separate moving days each. Apart from the bug's shape, each took under a minute. Carrying 100,000 took 3 to 9 s, against 8 s afresh.
- A PLAN that's empty, cut short, doubled, piped in, behind a link or from another exchange, and the program's own output as its households.
- Ids in other scripts or with quotes and invisible characters, nulls, huge numbers, bad dates, the ends of the calendar, no households, and the default earliest day in far time zones.

## 2027-01-09, at 56bbae3

A second review of the same code, looking where the first didn't. I found two bugs: a rare break of rule 8 in NOTES.md, and another slow case. No plan gave anybody a wrong home or day.

### Bug 1: a household is left waiting, though a circle with room could take it

A hundred households have up to 12 wishes each, and some homes are popular. Save this as place.py (I used Python 3.11):

    import datetime, json, random, sys
    rng = random.Random(int(sys.argv[1]))
    print(json.dumps({"households": [
      {"id": f"h{i}", "people": 1,
       "waiting_since": str(datetime.date(2027, 3, 1) - datetime.timedelta(rng.randrange(3000))),
       "home": {"id": f"H{i}", "max_people": 2},
       "wishes": [f"H{j}" for j in dict.fromkeys(int(100 * rng.random() ** 3) for _ in range(12)) if j != i],
       "can_move": [{"first": "2027-03-01", "last": "2027-03-31"}]} for i in range(100)]}))

and run

    python3 place.py 3374 | tmp/main --earliest 2027-03-01

**The right answer** moves h74. Rule 8 says "I'm never left waiting when I could join a new circle that has room", and README.md says the same. Circle 14 has just h17, h44 and h81, and the limit is 4. With h74 they can all move on the same day: h17 to H81, h81 to H44, h44 to H74 and h74 to H17. That moves 97, and touches no other circle. The three's choice numbers even fall from 23 to 18 in total. Given just those four, the program prints that circle.

**The program** moves 96. It tells h74 that it "could move only in circles whose other members are needed elsewhere", though those three are needed nowhere else.

The rule's other half fails too. With 4401 in place of 3374, h59, waiting since 2019-08-20, is left out, while h86, waiting since 2024-09-22, moves with h0, h17 and h40. Those three could move with h59 instead: h59 to H40, h40 to H17, h17 to H0 and h0 to H59.

It's rare: 15 of about 8,900 random exchanges had such a household, and only this one could have moved more. In the cases that I looked at, the members who stay have to go round in another order. Neither NOTES.md nor README.md makes an exception for that. If the owner meant one, the rule and the reason that's printed both promise too much.

### Bug 2: listing moving days one by one turns seconds into minutes

Everybody can move on any day for a year. A site with a calendar to tick might export that as a range for each day, and README.md allows "any number of date ranges". Save this as days.py:

    import datetime, json, random, sys
    n, wishes, step = map(int, sys.argv[1:])
    rng = random.Random(1)
    day = lambda d: str(datetime.date(2027, 3, 1) + datetime.timedelta(d))
    print(json.dumps({"households": [
      {"id": f"h{i}", "people": 1, "waiting_since": day(-rng.randrange(3000)),
       "home": {"id": f"H{i}", "max_people": 2},
       "wishes": [f"H{j}" for j in rng.sample([j for j in range(n) if j != i], wishes)],
       "can_move": [{"first": day(d), "last": day(d + step - 1)} for d in range(0, 365, step)]}
      for i in range(n)]}))

and compare

    python3 days.py 100 50 365 | tmp/main --earliest 2027-03-01 --max-circle 6
    python3 days.py 100 50 1 | tmp/main --earliest 2027-03-01 --max-circle 6

**The right answer** is the same plan in about the same time, since the days are the same.

**The program** prints the same bytes, but takes about ten times as long. The first two rows were timed alone, and the others with up to four runs at once, on four cores:

| Households | Wishes each | `--max-circle` | One range | A range for each day |
|-|-|-|-|-|
| 100 | 50 | 6 | 10 s | 91 s |
| 200 | 50 | 4, the default | 2 s | 27 s |
| 100 | 20 | 6 | 6 s | 56 s |
| 1,000 | 30 | 6 | 11 s | 140 s |

Unlike the first review's slow case, it needs no long wish lists. Days that aren't adjacent are slow too: 100 households with 20 wishes and a random half of the year's days took 25 s at `--max-circle 6`.

### For the owner to decide

I saw each of these, and each is as README.md describes.

1. **A member who puts off their own move can cost another member theirs.** A wishes for B's home, B for C's and then A's, C for D's and then B's, and D for A's and then B's. A and D can move in March, and B and C until December. Round one moves all four on 1 March, and says that if D withdraws, A and B swap. D then changes its days to November. `--carry` picks the fallback for *A's* withdrawal, since it's larger. So A, who changed nothing, has no move, and B and C wait eight months. A and B could still have swapped on the agreed day. `Changes` lists all four. Should a fallback that keeps the agreed day come first?
2. **A circle that's still to come can't be carried if it's before `--earliest`.** Say that A and B agreed on 10 March, and the office runs a round on 1 March with `--earliest 2027-03-15`, to give new circles notice. The run is refused, and README.md says to delete the circle from PLAN if they didn't move. When I did, A was put in a circle with a longer waiter, B had no move, and neither was under `Changes`. Should such a circle be kept, or README.md say to list them in their new homes?
3. **A large plan can fall further short than the 93% that README.md reports.** I hid circles of six that move all of 12,000 households among 20 other wishes each, mostly for popular homes. `--max-circle 6` moved 10,474, or 87%. It does say that this is only the best found.

### What I tried

- About 740 exchanges made of classes of households that wish for each other's homes, with five kinds of moving days, each forwards, reversed and at a lower size limit. None panicked, did worse at the higher limit, or beat a plan that was called the best. Reversing the input once changed the number who move from 40 to 44, of 54.
- Rule 8 with the circle's members in every order, on about 8,900 exchanges of up to 2,000 households.
- Exchanges of 120 to 12,000 built so that everybody could move, ones in which everybody ranks the homes alike, hundreds of separate estates, and a town among 99,500 households that have withdrawn. Each took under a minute.
- Later rounds in which a member postpones, is renamed, or has withdrawn from a circle that's now past.
- JSON with repeated keys, misspelled conditions, a byte order mark, other encodings, deep nesting, and numbers and dates in other forms. Odd file names and options, `TZ` as a rule or a path, and a full or closed output. Each was read rightly or refused with a message.
