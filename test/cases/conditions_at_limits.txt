2 of 4 households can move, in 1 circle.
This is the best possible plan.

Circle 1, moving on 2027-03-01
  Abbott  Abbott home  -> Bello home   (choice 3)
  Bello   Bello home   -> Abbott home  (choice 1)
  No fallback if anyone withdraws.

Still waiting
  Chen  since 2025-01-01  has no wish that it qualifies for and shares a moving day with
  Dunn  since 2025-01-01  has no wish that it qualifies for and shares a moving day with
