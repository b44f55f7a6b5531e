2 of 4 households can move, in 1 circle.
This is the best possible plan around the carried circles.

Circle 1, moving on 2027-03-01 (fallback)
  Abbott  Abbott home  -> Bello home   (choice 1)
  Bello   Bello home   -> Abbott home  (choice 2)
  No fallback if anyone withdraws.

Still waiting
  Chen  since 2025-01-01  could move only in circles whose other members are needed elsewhere
  Dunn  since 2025-01-01  has no moving day left

Changes
  Bello  Chen home on 2027-03-01    -> Abbott home on 2027-03-01
  Chen   Dunn home on 2027-03-01    -> no move
  Dunn   Abbott home on 2027-03-01  -> no move
