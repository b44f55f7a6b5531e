4 of 5 households can move, in 2 circles.
This is the best possible plan around the carried circles.

Circle 1, moving on 2027-03-10 (kept)
  Abbott  Abbott home  -> Bello home   (choice 1)
  Bello   Bello home   -> Abbott home  (choice 1)
  No fallback if anyone withdraws.

Circle 2, moving on 2027-03-15 (new)
  Chen   Chen home   -> Evans home  (choice 2)
  Evans  Evans home  -> Chen home   (choice 1)
  No fallback if anyone withdraws.

Still waiting
  Dunn  since 2026-01-15  has no moving day left

Changes
  Chen  Dunn home on 2027-03-11  -> Evans home on 2027-03-15
  Dunn  Chen home on 2027-03-11  -> no move
