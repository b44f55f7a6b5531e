4 of 5 households can move, in 1 circle.
This is the best possible plan.

Circle 1, moving on 2027-03-05
  Abbott  Abbott home  -> Bello home   (choice 1)
  Bello   Bello home   -> Dunn home    (choice 2)
  Dunn    Dunn home    -> Chen home    (choice 1)
  Chen    Chen home    -> Abbott home  (choice 1)
  If Abbott withdraws:
    Bello  Bello home  -> Dunn home   (choice 2)
    Dunn   Dunn home   -> Bello home  (choice 2)
  If Bello withdraws:
    Abbott  Abbott home  -> Chen home    (choice 2)
    Chen    Chen home    -> Abbott home  (choice 1)
  If Dunn withdraws:
    Abbott  Abbott home  -> Bello home   (choice 1)
    Bello   Bello home   -> Abbott home  (choice 1)
  If Chen withdraws:
    Bello  Bello home  -> Dunn home   (choice 2)
    Dunn   Dunn home   -> Bello home  (choice 2)

Still waiting
  Evans  since 2026-05-10  is in no possible circle
