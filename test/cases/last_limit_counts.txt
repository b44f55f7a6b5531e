3 of 4 households can move, in 1 circle.
This is the best possible plan.

Circle 1, moving on 2027-03-01
  Abbott  Abbott home  -> Bello home   (choice 2)
  Bello   Bello home   -> Chen home    (choice 1)
  Chen    Chen home    -> Abbott home  (choice 1)
  No fallback if anyone withdraws.

Still waiting
  Dunn  since 1990-01-01  could move only in circles whose other members are needed elsewhere
