# Reviews

## 2027-01-09, at 746bf89

I found one bug, which is about time, and no wrong plan.

### Bug: two tenants who'd take any home keep a small exchange busy for minutes

Two households have sought-after homes, and would accept any of the others'. Everybody else wishes for just those two homes. That's four wishes each on average. Save this as star.py:

    import json, sys
    n = int(sys.argv[1])
    print(json.dumps({"households": [
      {"id": f"h{i}", "people": 1, "waiting_since": f"{2000 + i % 25}-01-01",
       "home": {"id": f"H{i}", "max_people": 2},
       "wishes": [f"H{j}" for j in (range(2, n) if i < 2 else range(2))],
       "can_move": [{"first": "2027-03-01", "last": "2027-03-31"}]} for i in range(n)]}))

and run

    python3 star.py 3000 | tmp/main --earliest 2027-03-01 --max-circle 6

**The right answer** is two direct swaps, in seconds. At most four households can move, and no circle of more than four exists. README.md gives about 15 seconds for 10,000 households with 20 wishes each, and several times that for circles of 6.

**The program** took six and a half minutes, to print the same bytes that `--max-circle 2` prints in 0.4 seconds. These times are on four cores, with up to three runs at once:

| Households | `--max-circle` | Time |
|-|-|-|
| 3,000 | 2 | 0.4 s |
| 3,000 | 4 | 14 s |
| 3,000 | 5 | 51 s |
| 3,000 | 6 | 390 s |
| 1,000 | 6 | 35 s |
| 30,000 | 4, the default | 81 s |

It needs very long wish lists, as a site's "any home" box would give, but not so tidy an input. With varied moving days and one more random wish each, 3,000 households took 166 s at `--max-circle 6`.

### For the owner to decide

I saw each of these. None breaks a rule as it's written, but each could hurt a tenant.

1. **On a tie, the fallback that's carried may not be the one that was printed for that withdrawal.** A wishes for B's home, B for C's and then A's, C for D's and then B's, and D for A's. All have the same `waiting_since` and days. Round one moves all four, and says that if D withdraws, A and B swap. Empty D's `can_move`, change nothing else, and run with `--carry`. Now B and C swap, and A has no move, because the fallback for A's withdrawal ties and is listed first. `Changes` does list A. Should a tie go to the fallback that was printed for the member who withdrew?
2. **`--avoid-weekends` leaves some circles at the weekend, with no mark.** Two households that can both move on Saturday 2027-03-06, and on every day from Tuesday the 9th to the 31st, are given the Saturday. So is a `kept` circle that was agreed for that Saturday, even if the Monday suits everybody. Both are open questions in NOTES.md. Should the report at least point these circles out?
3. **"No possible circle" and "the best possible plan" don't mention the size limit.** Five households who each wish for the next one's home are all told that they're "in no possible circle", under "This is the best possible plan", though `--max-circle 5` would move them all. Should the report name the limit?
4. **A second `--carry` silently replaces the first.** With `--carry march.json --carry april.json`, the circles in march.json are planned afresh, and none of their members is under `Changes`. Should that be refused?
5. **A carried circle whose day no longer suits can be brought forward by weeks.** One that was agreed for 2027-03-26 went to the earliest day, 2027-03-01, although its members also shared the 21st to the 25th. It's under `Changes`. Should it take the nearest shared day?

### What I tried

- A new brute-force checker, on 7,000 random exchanges of up to 12 households and 1,700 of 30 to 130, with many ties. Each ran for three rounds with `--carry`, with withdrawals, renamed households and changed days and wishes, with and without `--avoid-weekends`, and at two size limits. It checked the circles, days, fallbacks, statuses, reasons, order and `Changes`, rules 6 and 8, the verdict on the small exchanges and rule 10 on the others. Nothing differed.
- Exchanges of up to 100,000 households, with popular homes, scarce homes, wishes that nearly all point one way, hundreds of wishes each, and a hundred separate moving days each. Apart from the bug's shape, each took under a minute. Carrying 100,000 took 3 to 9 s, against 8 s afresh.
- A PLAN that's empty, cut short, doubled, piped in, behind a link or from another exchange, and the program's own output as its households.
- Ids in other scripts or with quotes and invisible characters, nulls, huge numbers, bad dates, the ends of the calendar, no households, and the default earliest day in far time zones.
