4 of 4 households can move, in 1 circle.
This is the best possible plan around the carried circles.

Circle 1, moving on 2027-03-17 (kept)
  Abbott  Abbott home  -> Bello home   (choice 1)
  Bello   Bello home   -> Chen home    (choice 1)
  Chen    Chen home    -> Dunn home    (choice 1)
  Dunn    Dunn home    -> Abbott home  (choice 1)
  If Abbott withdraws:
    Bello  Bello home  -> Chen home   (choice 1)
    Chen   Chen home   -> Dunn home   (choice 1)
    Dunn   Dunn home   -> Bello home  (choice 2)
  If Chen withdraws:
    Abbott  Abbott home  -> Bello home   (choice 1)
    Bello   Bello home   -> Abbott home  (choice 2)
  If Dunn withdraws:
    Abbott  Abbott home  -> Bello home   (choice 1)
    Bello   Bello home   -> Abbott home  (choice 2)
  No fallback if anyone else withdraws.

Changes
  Abbott  Bello home on 2027-03-01   -> Bello home on 2027-03-17
  Bello   Chen home on 2027-03-01    -> Chen home on 2027-03-17
  Chen    Dunn home on 2027-03-01    -> Dunn home on 2027-03-17
  Dunn    Abbott home on 2027-03-01  -> Abbott home on 2027-03-17
