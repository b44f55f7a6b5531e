6 of 6 households can move, in 3 circles.
This is the best possible plan around the carried circles.

Circle 1, moving on 2027-03-06 (kept)
  Abbott  Abbott home  -> Bello home   (choice 1)
  Bello   Bello home   -> Abbott home  (choice 1)
  No fallback if anyone withdraws.

Circle 2, moving on 2027-03-06 (new)
  Evans  Evans home  -> Farah home  (choice 1)
  Farah  Farah home  -> Evans home  (choice 1)
  No fallback if anyone withdraws.

Circle 3, moving on 2027-03-08 (new)
  Chen  Chen home  -> Dunn home  (choice 1)
  Dunn  Dunn home  -> Chen home  (choice 1)
  No fallback if anyone withdraws.
