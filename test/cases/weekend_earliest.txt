2 of 2 households can move, in 1 circle.
This is the best possible plan.

Circle 1, moving on 2027-03-08
  Abbott  Abbott home  -> Bello home   (choice 1)
  Bello   Bello home   -> Abbott home  (choice 1)
  No fallback if anyone withdraws.
