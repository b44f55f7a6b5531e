4 of 7 households can move, in 1 circle.
This is the best possible plan around the carried circles.

Circle 1, moving on 2027-03-01 (kept)
  Abbott  Abbott home  -> Bello home   (choice 1)
  Bello   Bello home   -> Chen home    (choice 1)
  Chen    Chen home    -> Dunn home    (choice 1)
  Dunn    Dunn home    -> Abbott home  (choice 1)
  If Dunn withdraws:
    Abbott  Abbott home  -> Bello home   (choice 1)
    Bello   Bello home   -> Chen home    (choice 1)
    Chen    Chen home    -> Abbott home  (choice 2)
  No fallback if anyone else withdraws.

Still waiting
  Evans  since 2025-01-01  is in no possible circle
  Farah  since 2025-01-01  is in no possible circle
  Grant  since 2025-01-01  is in no possible circle
