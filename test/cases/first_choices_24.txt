24 of 24 households can move, in 8 circles.
This is the best possible plan.

Circle 1, moving on 2027-03-01
  t0   H0   -> H14  (choice 1)
  t14  H14  -> H4   (choice 1)
  t4   H4   -> H0   (choice 1)
  No fallback if anyone withdraws.

Circle 2, moving on 2027-03-01
  t1   H1   -> H13  (choice 1)
  t13  H13  -> H3   (choice 1)
  t3   H3   -> H1   (choice 1)
  If t13 withdraws:
    t1  H1  -> H3  (choice 8)
    t3  H3  -> H1  (choice 1)
  If t3 withdraws:
    t1   H1   -> H13  (choice 1)
    t13  H13  -> H1   (choice 4)
  No fallback if anyone else withdraws.

Circle 3, moving on 2027-03-01
  t2   H2   -> H19  (choice 1)
  t19  H19  -> H21  (choice 1)
  t21  H21  -> H2   (choice 1)
  If t2 withdraws:
    t19  H19  -> H21  (choice 1)
    t21  H21  -> H19  (choice 8)
  If t19 withdraws:
    t2   H2   -> H21  (choice 3)
    t21  H21  -> H2   (choice 1)
  No fallback if anyone else withdraws.

Circle 4, moving on 2027-03-01
  t5   H5   -> H6   (choice 1)
  t6   H6   -> H20  (choice 1)
  t20  H20  -> H5   (choice 1)
  If t20 withdraws:
    t5  H5  -> H6  (choice 1)
    t6  H6  -> H5  (choice 5)
  No fallback if anyone else withdraws.

Circle 5, moving on 2027-03-01
  t7   H7   -> H8   (choice 1)
  t8   H8   -> H17  (choice 1)
  t17  H17  -> H7   (choice 1)
  If t7 withdraws:
    t8   H8   -> H17  (choice 1)
    t17  H17  -> H8   (choice 5)
  If t8 withdraws:
    t7   H7   -> H17  (choice 9)
    t17  H17  -> H7   (choice 1)
  No fallback if anyone else withdraws.

Circle 6, moving on 2027-03-01
  t9   H9   -> H10  (choice 1)
  t10  H10  -> H16  (choice 1)
  t16  H16  -> H9   (choice 1)
  If t9 withdraws:
    t10  H10  -> H16  (choice 1)
    t16  H16  -> H10  (choice 8)
  If t10 withdraws:
    t9   H9   -> H16  (choice 9)
    t16  H16  -> H9   (choice 1)
  If t16 withdraws:
    t9   H9   -> H10  (choice 1)
    t10  H10  -> H9   (choice 7)

Circle 7, moving on 2027-03-01
  t11  H11  -> H23  (choice 1)
  t23  H23  -> H15  (choice 1)
  t15  H15  -> H11  (choice 1)
  If t23 withdraws:
    t11  H11  -> H15  (choice 8)
    t15  H15  -> H11  (choice 1)
  No fallback if anyone else withdraws.

Circle 8, moving on 2027-03-01
  t12  H12  -> H18  (choice 1)
  t18  H18  -> H22  (choice 1)
  t22  H22  -> H12  (choice 1)
  If t18 withdraws:
    t12  H12  -> H22  (choice 8)
    t22  H22  -> H12  (choice 1)
  If t22 withdraws:
    t12  H12  -> H18  (choice 1)
    t18  H18  -> H12  (choice 5)
  No fallback if anyone else withdraws.
