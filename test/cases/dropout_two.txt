3 of 4 households can move, in 1 circle.
This is the best possible plan around the carried circles.

Circle 1, moving on 2027-03-01 (fallback)
  Abbott  Abbott home  -> Bello home   (choice 1)
  Bello   Bello home   -> Chen home    (choice 1)
  Chen    Chen home    -> Abbott home  (choice 2)
  If Chen withdraws:
    Abbott  Abbott home  -> Bello home   (choice 1)
    Bello   Bello home   -> Abbott home  (choice 2)
  No fallback if anyone else withdraws.

Still waiting
  Dunn  since 2025-01-01  has no moving day left

Changes
  Chen   Dunn home on 2027-03-01    -> Abbott home on 2027-03-01
  Dunn   Evans home on 2027-03-01   -> no move
  Evans  Abbott home on 2027-03-01  -> no move
