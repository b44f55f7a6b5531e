3 of 4 households can move, in 1 circle.
This is the best possible plan around the carried circles.

Circle 1, moving on 2027-03-01 (fallback)
  Bello  Bello home  -> Chen home   (choice 1)
  Chen   Chen home   -> Dunn home   (choice 1)
  Dunn   Dunn home   -> Bello home  (choice 1)
  If Dunn withdraws:
    Bello  Bello home  -> Chen home   (choice 1)
    Chen   Chen home   -> Bello home  (choice 2)
  No fallback if anyone else withdraws.

Still waiting
  Abbott  since 2025-01-01  could move only in circles whose other members are needed elsewhere

Changes
  Abbott  Bello home on 2027-03-01   -> no move
  Dunn    Abbott home on 2027-03-01  -> Bello home on 2027-03-01
