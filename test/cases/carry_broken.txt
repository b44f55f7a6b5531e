3 of 5 households can move, in 1 circle.
This is the best possible plan around the carried circles.

Circle 1, moving on 2027-03-01 (new)
  Abbott  Abbott home  -> Bello home   (choice 1)
  Bello   Bello home   -> Evans home   (choice 1)
  Evans   Evans home   -> Abbott home  (choice 1)
  No fallback if anyone withdraws.

Still waiting
  Chen  since 2023-02-20  is in no possible circle
  Dunn  since 2026-01-15  is in no possible circle

Changes
  Bello  Chen home on 2027-03-01    -> Evans home on 2027-03-01
  Chen   Dunn home on 2027-03-01    -> no move
  Dunn   Abbott home on 2027-03-01  -> no move
