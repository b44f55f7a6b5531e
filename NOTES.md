# Notes

## Open questions about the spec
None.

## Rules that must always hold
1. Every home that's given up is taken by exactly one household, and nobody takes a home that isn't given up.
2. Nobody is in two chosen circles.
3. I only get a home that I wished for, and whose landlord's conditions I meet.
4. Everybody in my circle moves on the same day, and it's a day that I said I could move.
5. If someone withdraws and some of the rest of us can still form a circle, we're offered one, and it keeps rules 1 to 4.
6. We're never all left waiting when we could form a circle among ourselves.
7. A plan that's called the best possible is: none with the same carried circles moves more households, or as many who have waited longer.
8. I'm never left waiting when I could join a new circle that has room, or take the place in one of a household that has waited less, in whatever order we'd then go round and on any day that we share.
9. No plan is ever made from a waiting date that is after the earliest moving day or before 1950.
10. My new circle, alone or with any one other new circle, could never be regrouped within the size limit so that we all still move and get better choices in total.
11. While my carried circle stands, I keep my promised home, whoever else joins or leaves, and my day while it suits us all.
12. I'm listed under Changes exactly when my promised home or day has changed.
13. Carried circles keep rules 1 to 5, on today's input.
14. Avoiding weekends never changes whether I move, or which home I get.
15. If my move would have been on a weekday anyway, avoiding weekends doesn't change its day.
16. If one member alone drops out and our circle no longer stands, we get a fallback that was printed for that member, if one stands.
17. How my days are split into ranges never changes the plan.

## Other rules
- A direct swap is a circle of two.
- A new circle has at most 4 households, unless the user asks for 2 to 6. That limit doesn't apply to a carried circle or to its fallbacks. Without `--carry`, every circle is new.
- The report doesn't name the size limit, though its verdict and its reasons for waiting go by it.
- The number who move comes before waiting, even if a long waiter loses to a larger circle.
- A fallback has only its circle's remaining members, and is a single circle, even where they could form two.
- If all of the households can have their first choices at once, they get them, and the plan is called the best possible. That means every household in the input that isn't carried, and the first wish that it listed.
- A new circle moves on the first day that all of its members share, even if they were regrouped from others. So does a carried one whose date no longer suits, even if that day is sooner. With `--avoid-weekends`, either is put off from a Saturday or Sunday until the Monday after, if all of its members can move then. A circle's fallbacks keep its day.
- If several fallbacks are possible, the one offered is the best by the same order as plans. It covers one withdrawal.
- The whole input is refused for an unknown field, an id that's listed twice, or a wish that's repeated, for one's own home or for a home that's neither listed nor in `homes_gone`. A repeated wish is refused even if its home is gone.
- A wish that the household doesn't qualify for isn't a mistake. It's skipped, and later wishes keep their ranks.
- Ids and the names of papers are compared exactly, including case and spaces.
- If an option other than `--carry` is repeated, its last value counts.
- Mistakes are reported in this order: the options, the households, their waiting dates, a PLAN that can't be read or is at fault, and a past circle whose member is still in its old home.
- The same input and options, including the earliest day, always give the same plan. Reordering the households may give another.
- A circle is printed from its member who comes first in the input. Circles are listed by the day that's printed, and then in the order of those members. A fallback is printed from its member who comes first in its circle, as in the owner's cases.
- Those still waiting are listed by longest wait. In JSON, the reason for waiting is `no_moving_day`, `no_usable_wish`, `no_circle` or `not_chosen`, whichever applies first.
- The parts of a PLAN that are ignored may be missing or hold anything. Any other missing or unknown field refuses it.
- A PLAN's moves may be listed in any order, so long as they make one circle, and it may have several fallbacks for one member.
- Circles that are done are checked for faults like the rest of the PLAN.
