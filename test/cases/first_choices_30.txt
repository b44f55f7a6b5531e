30 of 30 households can move, in 10 circles.
This is the best possible plan.

Circle 1, moving on 2027-03-01
  t0   H0   -> H26  (choice 1)
  t26  H26  -> H19  (choice 1)
  t19  H19  -> H0   (choice 1)
  If t26 withdraws:
    t0   H0   -> H19  (choice 6)
    t19  H19  -> H0   (choice 1)
  If t19 withdraws:
    t0   H0   -> H26  (choice 1)
    t26  H26  -> H0   (choice 6)
  No fallback if anyone else withdraws.

Circle 2, moving on 2027-03-01
  t1   H1   -> H12  (choice 1)
  t12  H12  -> H24  (choice 1)
  t24  H24  -> H1   (choice 1)
  If t1 withdraws:
    t12  H12  -> H24  (choice 1)
    t24  H24  -> H12  (choice 17)
  If t12 withdraws:
    t1   H1   -> H24  (choice 3)
    t24  H24  -> H1   (choice 1)
  No fallback if anyone else withdraws.

Circle 3, moving on 2027-03-01
  t2   H2   -> H14  (choice 1)
  t14  H14  -> H4   (choice 1)
  t4   H4   -> H2   (choice 1)
  If t2 withdraws:
    t14  H14  -> H4   (choice 1)
    t4   H4   -> H14  (choice 12)
  If t14 withdraws:
    t2  H2  -> H4  (choice 4)
    t4  H4  -> H2  (choice 1)
  If t4 withdraws:
    t2   H2   -> H14  (choice 1)
    t14  H14  -> H2   (choice 9)

Circle 4, moving on 2027-03-01
  t3   H3   -> H28  (choice 1)
  t28  H28  -> H21  (choice 1)
  t21  H21  -> H3   (choice 1)
  If t3 withdraws:
    t28  H28  -> H21  (choice 1)
    t21  H21  -> H28  (choice 17)
  If t28 withdraws:
    t3   H3   -> H21  (choice 9)
    t21  H21  -> H3   (choice 1)
  No fallback if anyone else withdraws.

Circle 5, moving on 2027-03-01
  t5   H5   -> H27  (choice 1)
  t27  H27  -> H11  (choice 1)
  t11  H11  -> H5   (choice 1)
  If t27 withdraws:
    t5   H5   -> H11  (choice 10)
    t11  H11  -> H5   (choice 1)
  No fallback if anyone else withdraws.

Circle 6, moving on 2027-03-01
  t6   H6   -> H8   (choice 1)
  t8   H8   -> H20  (choice 1)
  t20  H20  -> H6   (choice 1)
  If t6 withdraws:
    t8   H8   -> H20  (choice 1)
    t20  H20  -> H8   (choice 9)
  If t20 withdraws:
    t6  H6  -> H8  (choice 1)
    t8  H8  -> H6  (choice 9)
  No fallback if anyone else withdraws.

Circle 7, moving on 2027-03-01
  t7   H7   -> H13  (choice 1)
  t13  H13  -> H22  (choice 1)
  t22  H22  -> H7   (choice 1)
  If t7 withdraws:
    t13  H13  -> H22  (choice 1)
    t22  H22  -> H13  (choice 12)
  If t13 withdraws:
    t7   H7   -> H22  (choice 10)
    t22  H22  -> H7   (choice 1)
  No fallback if anyone else withdraws.

Circle 8, moving on 2027-03-01
  t9   H9   -> H17  (choice 1)
  t17  H17  -> H25  (choice 1)
  t25  H25  -> H9   (choice 1)
  If t9 withdraws:
    t17  H17  -> H25  (choice 1)
    t25  H25  -> H17  (choice 14)
  If t25 withdraws:
    t9   H9   -> H17  (choice 1)
    t17  H17  -> H9   (choice 19)
  No fallback if anyone else withdraws.

Circle 9, moving on 2027-03-01
  t10  H10  -> H18  (choice 1)
  t18  H18  -> H29  (choice 1)
  t29  H29  -> H10  (choice 1)
  If t10 withdraws:
    t18  H18  -> H29  (choice 1)
    t29  H29  -> H18  (choice 16)
  If t18 withdraws:
    t10  H10  -> H29  (choice 8)
    t29  H29  -> H10  (choice 1)
  If t29 withdraws:
    t10  H10  -> H18  (choice 1)
    t18  H18  -> H10  (choice 9)

Circle 10, moving on 2027-03-01
  t15  H15  -> H23  (choice 1)
  t23  H23  -> H16  (choice 1)
  t16  H16  -> H15  (choice 1)
  If t16 withdraws:
    t15  H15  -> H23  (choice 1)
    t23  H23  -> H15  (choice 4)
  No fallback if anyone else withdraws.
