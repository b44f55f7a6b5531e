5 of 5 households can move, in 1 circle.
This is the best possible plan.

Circle 1, moving on 2027-03-01
  Abbott  Abbott home  -> Bello home   (choice 1)
  Bello   Bello home   -> Chen home    (choice 1)
  Chen    Chen home    -> Dunn home    (choice 1)
  Dunn    Dunn home    -> Evans home   (choice 1)
  Evans   Evans home   -> Abbott home  (choice 1)
  If Abbott withdraws:
    Chen  Chen home  -> Dunn home  (choice 1)
    Dunn  Dunn home  -> Chen home  (choice 2)
  If Bello withdraws:
    Chen  Chen home  -> Dunn home  (choice 1)
    Dunn  Dunn home  -> Chen home  (choice 2)
  If Chen withdraws:
    Abbott  Abbott home  -> Bello home   (choice 1)
    Bello   Bello home   -> Abbott home  (choice 2)
  If Dunn withdraws:
    Abbott  Abbott home  -> Bello home   (choice 1)
    Bello   Bello home   -> Abbott home  (choice 2)
  If Evans withdraws:
    Abbott  Abbott home  -> Bello home   (choice 1)
    Bello   Bello home   -> Abbott home  (choice 2)
