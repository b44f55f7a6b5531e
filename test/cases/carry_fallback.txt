3 of 5 households can move, in 1 circle.
This is the best possible plan around the carried circles.

Circle 1, moving on 2027-03-08 (fallback)
  Abbott  Abbott home  -> Bello home   (choice 1)
  Bello   Bello home   -> Chen home    (choice 1)
  Chen    Chen home    -> Abbott home  (choice 3)
  If Chen withdraws:
    Abbott  Abbott home  -> Bello home   (choice 1)
    Bello   Bello home   -> Abbott home  (choice 2)
  No fallback if anyone else withdraws.

Still waiting
  Evans  since 2012-08-14  could move only in circles whose other members are needed elsewhere
  Dunn   since 2026-01-15  has no moving day left

Changes
  Chen  Dunn home on 2027-03-08    -> Abbott home on 2027-03-08
  Dunn  Abbott home on 2027-03-08  -> no move
