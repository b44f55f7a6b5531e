2 of 2 households can move, in 1 circle.
This is the best possible plan around the carried circles.

Circle 1, moving on 2027-04-01 (kept)
  Chen  Chen home  -> Dunn home  (choice 1)
  Dunn  Dunn home  -> Chen home  (choice 2)
  No fallback if anyone withdraws.
