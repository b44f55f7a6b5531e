3 of 4 households can move, in 1 circle.
This is the best possible plan.

Circle 1, moving on 2027-03-08
  Abbott  Abbott home  -> Bello home   (choice 1)
  Bello   Bello home   -> Chen home    (choice 1)
  Chen    Chen home    -> Abbott home  (choice 1)
  If Chen withdraws:
    Abbott  Abbott home  -> Bello home   (choice 1)
    Bello   Bello home   -> Abbott home  (choice 2)
  No fallback if anyone else withdraws.

Still waiting
  Dunn  since 2026-01-15  is in no possible circle
