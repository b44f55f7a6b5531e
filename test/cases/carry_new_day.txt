5 of 5 households can move, in 1 circle.
This is the best possible plan around the carried circles.

Circle 1, moving on 2027-03-15 (kept)
  Abbott  Abbott home  -> Bello home   (choice 1)
  Bello   Bello home   -> Chen home    (choice 1)
  Chen    Chen home    -> Dunn home    (choice 1)
  Dunn    Dunn home    -> Evans home   (choice 2)
  Evans   Evans home   -> Abbott home  (choice 1)
  If Evans withdraws:
    Abbott  Abbott home  -> Bello home   (choice 1)
    Bello   Bello home   -> Chen home    (choice 1)
    Chen    Chen home    -> Dunn home    (choice 1)
    Dunn    Dunn home    -> Abbott home  (choice 1)
  No fallback if anyone else withdraws.

Changes
  Abbott  Bello home on 2027-03-01   -> Bello home on 2027-03-15
  Bello   Chen home on 2027-03-01    -> Chen home on 2027-03-15
  Chen    Dunn home on 2027-03-01    -> Dunn home on 2027-03-15
  Dunn    Evans home on 2027-03-01   -> Evans home on 2027-03-15
  Evans   Abbott home on 2027-03-01  -> Abbott home on 2027-03-15
