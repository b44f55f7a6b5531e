# Notes

## Open questions about the spec
None.

## Rules that must always hold
Rules 1 to 5 hold for new and carried circles alike, on today's input.

1. Every home that's given up is taken by exactly one household, and nobody takes a home that isn't given up.
2. Nobody is in two chosen circles.
3. I only get a home that I wished for, and whose landlord's conditions I meet.
4. Everybody in my circle moves on the same day, and it's a day that I said I could move.
5. If someone withdraws and some of the rest of us can still form a circle, we're offered one, and it keeps rules 1 to 4.
6. I'm never left waiting when I could form a circle with others who wait, join a new circle that has room, or take the place in one of a household that has waited less, in whatever order we'd then go round and on any day that we share.
7. My new circle, alone or with any one other new circle, could never be regrouped within the size limit so that we all still move and get better choices in total.
8. A plan that's called the best possible is: none with the same carried circles moves more households, or as many who have waited longer.
9. No plan is ever made from a waiting date that is after the earliest moving day or before 1950.
10. While my carried circle stands, I keep my promised home, whoever else joins or leaves, and my day while it suits us all. If it no longer stands and one member alone has dropped out, we get a fallback that was printed for that member, if one stands.
11. I'm listed under Changes exactly when my promised home or day has changed.
12. Avoiding weekends never changes whether I move or which home I get, nor my day if that would have been a weekday anyway.
13. How my days are split into ranges never changes the plan.

## Other rules
- A fallback covers one withdrawal, and is a single circle, even where the remaining members could form two. If several are possible, the one offered is the best by the same order as plans.
- If everybody can have their first choice at once, the plan gives them that and is called the best possible. That means every household in the input that isn't carried, and the first wish that it listed.
- The whole input is refused for an unknown field, or for a repeated wish even if its home is gone.
- A wish for a home that's gone, or that the household doesn't qualify for, is skipped, and later wishes keep their ranks.
- A household's date ranges may overlap, repeat or come in any order.
- Ids and the names of papers are compared exactly, including case and spaces.
- If an option other than `--carry` is repeated, its last value counts.
- Mistakes are reported in this order: the options, the households, their waiting dates, a PLAN that can't be read or is at fault, and a past circle whose member is still in its old home.
- The same input and options, including the earliest day, always give the same plan. Reordering the households may give another.
- A circle is printed from its member who comes first in the input, and a fallback from its member who comes first in its circle. Circles are listed by the day that's printed, and then in the order of their first members.
- Those still waiting are listed by longest wait. In JSON, the reason for waiting is `no_moving_day`, `no_usable_wish`, `no_circle` or `not_chosen`, whichever applies first.
- The parts of a PLAN that are ignored may be missing or hold anything. Any other missing or unknown field refuses it, and so does a fault in a circle that's done.
- A PLAN's moves may be listed in any order, so long as they make one circle, and it may have several fallbacks for one member.
