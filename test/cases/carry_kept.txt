4 of 5 households can move, in 2 circles.
This is the best possible plan around the carried circles.

Circle 1, moving on 2027-03-01 (new)
  Farah  Farah home  -> Gray home   (choice 1)
  Gray   Gray home   -> Farah home  (choice 2)
  No fallback if anyone withdraws.

Circle 2, moving on 2027-03-10 (kept)
  Bello   Bello home   -> Abbott home  (choice 2)
  Abbott  Abbott home  -> Bello home   (choice 1)
  No fallback if anyone withdraws.

Still waiting
  Evans  since 2012-08-14  could move only in circles whose other members are needed elsewhere
