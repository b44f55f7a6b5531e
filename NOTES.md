# Notes

## Open questions about the spec
None.

## Rules that must always hold
1. Every home that's given up is taken by exactly one household, and nobody takes a home that isn't given up.
2. Nobody is in two chosen circles.
3. I only get a home that I wished for, and whose landlord's conditions I meet.
4. Everybody in my circle moves on the same day, and it's a day that I said I could move.
5. If someone withdraws and some of the rest of us can still form a circle, we're offered one, and it keeps rules 1 to 4.
6. We're never all left waiting when we could form a circle among ourselves.
7. A plan that's called the best possible is: none moves more households, or as many who have waited longer.
8. I'm never left waiting when I could join a chosen circle that has room, or take the place in one of a household that has waited less.
9. No plan is ever made from a waiting date that is after the earliest moving day or before 1950.
10. My circle, alone or with any one other, could never be regrouped within the size limit so that we all still move and get better choices in total.

## Other rules
- A direct swap is a circle of two.
- A circle has at most 4 households, unless the user asks for 2 to 6.
- The number who move comes before waiting, even if a long waiter loses to a larger circle.
- A fallback has only its circle's remaining members, and is a single circle, even where they could form two.
- If all of the households can have their first choices at once, they get them, and the plan is called the best possible. That means every household in the input, and the first wish that it listed.
- A circle moves on the first day that all of its members share, even if they were regrouped from others. Its fallbacks keep that day.
- If several fallbacks are possible, the one offered is the best by the same order as plans. It covers one withdrawal.
- The whole input is refused for an unknown field, an id that's listed twice, or a wish that's repeated, for one's own home or for a home that isn't listed. So to take a household off the exchange without editing others' wishes, empty its `can_move`.
- A wish that the household doesn't qualify for isn't a mistake. It's skipped, and later wishes keep their ranks.
- Ids and the names of papers are compared exactly, including case and spaces.
- Waiting dates are checked after the rest of the input, so any other mistake is reported first.
- The same input and options, including the earliest day, always give the same plan. Reordering the households may give another.
- A circle is printed from its member who comes first in the input. Circles are listed by moving day, and then in the order of those members. A fallback is printed from its member who comes first in its circle, as in the owner's cases.
- Those still waiting are listed by longest wait. In JSON, the reason for waiting is `no_moving_day`, `no_usable_wish`, `no_circle` or `not_chosen`, whichever applies first.
