{"households": [
  {"id": "t0", "people": 1, "waiting_since": "2020-11-07", "home": {"id": "H0", "max_people": 2}, "wishes": ["H26", "H22", "H9", "H25", "H14", "H19", "H4", "H29", "H28", "H18", "H23", "H16", "H10", "H5", "H27", "H20", "H15", "H13", "H21", "H2"], "can_move": [{"first": "2027-03-01", "last": "2027-03-31"}]},
  {"id": "t1", "people": 1, "waiting_since": "2025-08-12", "home": {"id": "H1", "max_people": 2}, "wishes": ["H12", "H8", "H24", "H11", "H4", "H0", "H15", "H18", "H10", "H6", "H23", "H21", "H17", "H27", "H9", "H29", "H20", "H19", "H16", "H13"], "can_move": [{"first": "2027-03-01", "last": "2027-03-31"}]},
  {"id": "t2", "people": 1, "waiting_since": "2026-05-26", "home": {"id": "H2", "max_people": 2}, "wishes": ["H14", "H0", "H22", "H4", "H17", "H26", "H9", "H25", "H24", "H20", "H28", "H6", "H19", "H18", "H21", "H5", "H7", "H11", "H27", "H12"], "can_move": [{"first": "2027-03-01", "last": "2027-03-31"}]},
  {"id": "t3", "people": 1, "waiting_since": "2021-10-25", "home": {"id": "H3", "max_people": 2}, "wishes": ["H28", "H12", "H14", "H24", "H20", "H10", "H17", "H13", "H21", "H22", "H26", "H16", "H29", "H19", "H9", "H2", "H23", "H27", "H5", "H15"], "can_move": [{"first": "2027-03-01", "last": "2027-03-31"}]},
  {"id": "t4", "people": 1, "waiting_since": "2023-07-27", "home": {"id": "H4", "max_people": 2}, "wishes": ["H2", "H0", "H24", "H8", "H5", "H12", "H19", "H1", "H20", "H28", "H10", "H14", "H23", "H16", "H25", "H29", "H3", "H11", "H9", "H13"], "can_move": [{"first": "2027-03-01", "last": "2027-03-31"}]},
  {"id": "t5", "people": 1, "waiting_since": "2022-12-25", "home": {"id": "H5", "max_people": 2}, "wishes": ["H27", "H9", "H15", "H17", "H4", "H25", "H13", "H26", "H2", "H11", "H0", "H7", "H14", "H16", "H19", "H21", "H18", "H1", "H23", "H3"], "can_move": [{"first": "2027-03-01", "last": "2027-03-31"}]},
  {"id": "t6", "people": 1, "waiting_since": "2023-11-19", "home": {"id": "H6", "max_people": 2}, "wishes": ["H8", "H26", "H11", "H29", "H21", "H0", "H12", "H24", "H25", "H17", "H16", "H3", "H13", "H27", "H14", "H9", "H28", "H18", "H2", "H1"], "can_move": [{"first": "2027-03-01", "last": "2027-03-31"}]},
  {"id": "t7", "people": 1, "waiting_since": "2024-06-10", "home": {"id": "H7", "max_people": 2}, "wishes": ["H13", "H11", "H17", "H14", "H3", "H6", "H25", "H28", "H26", "H22", "H27", "H21", "H5", "H18", "H12", "H9", "H23", "H0", "H29", "H10"], "can_move": [{"first": "2027-03-01", "last": "2027-03-31"}]},
  {"id": "t8", "people": 1, "waiting_since": "2025-04-22", "home": {"id": "H8", "max_people": 2}, "wishes": ["H20", "H26", "H29", "H25", "H12", "H17", "H18", "H10", "H6", "H21", "H28", "H4", "H7", "H22", "H19", "H23", "H14", "H2", "H15", "H27"], "can_move": [{"first": "2027-03-01", "last": "2027-03-31"}]},
  {"id": "t9", "people": 1, "waiting_since": "2025-10-16", "home": {"id": "H9", "max_people": 2}, "wishes": ["H17", "H21", "H7", "H11", "H22", "H18", "H4", "H6", "H5", "H10", "H14", "H23", "H29", "H0", "H12", "H13", "H19", "H15", "H24", "H16"], "can_move": [{"first": "2027-03-01", "last": "2027-03-31"}]},
  {"id": "t10", "people": 1, "waiting_since": "2022-09-07", "home": {"id": "H10", "max_people": 2}, "wishes": ["H18", "H28", "H8", "H26", "H24", "H3", "H16", "H29", "H25", "H14", "H15", "H19", "H2", "H27", "H20", "H1", "H22", "H0", "H23", "H7"], "can_move": [{"first": "2027-03-01", "last": "2027-03-31"}]},
  {"id": "t11", "people": 1, "waiting_since": "2020-03-01", "home": {"id": "H11", "max_people": 2}, "wishes": ["H5", "H29", "H7", "H20", "H0", "H4", "H3", "H17", "H21", "H9", "H26", "H19", "H2", "H13", "H18", "H22", "H8", "H6", "H14", "H12"], "can_move": [{"first": "2027-03-01", "last": "2027-03-31"}]},
  {"id": "t12", "people": 1, "waiting_since": "2022-08-08", "home": {"id": "H12", "max_people": 2}, "wishes": ["H24", "H2", "H6", "H25", "H29", "H5", "H0", "H20", "H22", "H23", "H26", "H3", "H10", "H27", "H4", "H21", "H9", "H7", "H16", "H8"], "can_move": [{"first": "2027-03-01", "last": "2027-03-31"}]},
  {"id": "t13", "people": 1, "waiting_since": "2022-10-18", "home": {"id": "H13", "max_people": 2}, "wishes": ["H22", "H6", "H1", "H18", "H17", "H0", "H21", "H24", "H3", "H20", "H14", "H9", "H8", "H23", "H29", "H2", "H4", "H28", "H11", "H15"], "can_move": [{"first": "2027-03-01", "last": "2027-03-31"}]},
  {"id": "t14", "people": 1, "waiting_since": "2022-05-27", "home": {"id": "H14", "max_people": 2}, "wishes": ["H4", "H23", "H5", "H18", "H20", "H12", "H25", "H15", "H2", "H1", "H6", "H17", "H0", "H24", "H22", "H8", "H11", "H26", "H7", "H16"], "can_move": [{"first": "2027-03-01", "last": "2027-03-31"}]},
  {"id": "t15", "people": 1, "waiting_since": "2021-05-19", "home": {"id": "H15", "max_people": 2}, "wishes": ["H23", "H24", "H25", "H5", "H17", "H11", "H21", "H7", "H10", "H8", "H0", "H19", "H2", "H4", "H18", "H20", "H27", "H9", "H22", "H3"], "can_move": [{"first": "2027-03-01", "last": "2027-03-31"}]},
  {"id": "t16", "people": 1, "waiting_since": "2020-04-29", "home": {"id": "H16", "max_people": 2}, "wishes": ["H15", "H4", "H28", "H29", "H21", "H27", "H7", "H2", "H22", "H3", "H10", "H19", "H1", "H24", "H0", "H8", "H14", "H5", "H13", "H6"], "can_move": [{"first": "2027-03-01", "last": "2027-03-31"}]},
  {"id": "t17", "people": 1, "waiting_since": "2026-01-20", "home": {"id": "H17", "max_people": 2}, "wishes": ["H25", "H16", "H7", "H8", "H5", "H27", "H3", "H10", "H26", "H0", "H6", "H11", "H15", "H21", "H12", "H20", "H23", "H14", "H9", "H22"], "can_move": [{"first": "2027-03-01", "last": "2027-03-31"}]},
  {"id": "t18", "people": 1, "waiting_since": "2025-06-25", "home": {"id": "H18", "max_people": 2}, "wishes": ["H29", "H23", "H6", "H11", "H17", "H24", "H20", "H27", "H10", "H19", "H16", "H25", "H2", "H7", "H15", "H3", "H9", "H4", "H22", "H12"], "can_move": [{"first": "2027-03-01", "last": "2027-03-31"}]},
  {"id": "t19", "people": 1, "waiting_since": "2021-07-29", "home": {"id": "H19", "max_people": 2}, "wishes": ["H0", "H11", "H22", "H24", "H1", "H4", "H15", "H2", "H8", "H16", "H21", "H20", "H6", "H10", "H23", "H28", "H29", "H12", "H7", "H3"], "can_move": [{"first": "2027-03-01", "last": "2027-03-31"}]},
  {"id": "t20", "people": 1, "waiting_since": "2025-08-13", "home": {"id": "H20", "max_people": 2}, "wishes": ["H6", "H5", "H2", "H0", "H23", "H10", "H14", "H13", "H8", "H18", "H7", "H1", "H4", "H21", "H16", "H22", "H28", "H24", "H15", "H27"], "can_move": [{"first": "2027-03-01", "last": "2027-03-31"}]},
  {"id": "t21", "people": 1, "waiting_since": "2020-03-23", "home": {"id": "H21", "max_people": 2}, "wishes": ["H3", "H11", "H20", "H9", "H12", "H6", "H24", "H14", "H2", "H25", "H23", "H27", "H13", "H10", "H5", "H8", "H28", "H17", "H22", "H1"], "can_move": [{"first": "2027-03-01", "last": "2027-03-31"}]},
  {"id": "t22", "people": 1, "waiting_since": "2023-10-01", "home": {"id": "H22", "max_people": 2}, "wishes": ["H7", "H27", "H14", "H8", "H4", "H23", "H1", "H21", "H3", "H28", "H11", "H13", "H19", "H5", "H29", "H17", "H6", "H9", "H20", "H24"], "can_move": [{"first": "2027-03-01", "last": "2027-03-31"}]},
  {"id": "t23", "people": 1, "waiting_since": "2022-08-06", "home": {"id": "H23", "max_people": 2}, "wishes": ["H16", "H13", "H28", "H15", "H2", "H12", "H25", "H27", "H8", "H29", "H11", "H24", "H7", "H9", "H5", "H1", "H20", "H21", "H6", "H10"], "can_move": [{"first": "2027-03-01", "last": "2027-03-31"}]},
  {"id": "t24", "people": 1, "waiting_since": "2026-12-30", "home": {"id": "H24", "max_people": 2}, "wishes": ["H1", "H29", "H0", "H18", "H16", "H3", "H17", "H14", "H6", "H2", "H13", "H7", "H4", "H20", "H19", "H21", "H12", "H25", "H8", "H22"], "can_move": [{"first": "2027-03-01", "last": "2027-03-31"}]},
  {"id": "t25", "people": 1, "waiting_since": "2021-03-24", "home": {"id": "H25", "max_people": 2}, "wishes": ["H9", "H20", "H22", "H11", "H14", "H0", "H13", "H27", "H16", "H21", "H26", "H2", "H4", "H17", "H10", "H1", "H28", "H12", "H24", "H19"], "can_move": [{"first": "2027-03-01", "last": "2027-03-31"}]},
  {"id": "t26", "people": 1, "waiting_since": "2024-09-06", "home": {"id": "H26", "max_people": 2}, "wishes": ["H19", "H6", "H18", "H24", "H3", "H0", "H13", "H15", "H10", "H17", "H7", "H2", "H21", "H25", "H12", "H5", "H14", "H29", "H22", "H8"], "can_move": [{"first": "2027-03-01", "last": "2027-03-31"}]},
  {"id": "t27", "people": 1, "waiting_since": "2022-03-09", "home": {"id": "H27", "max_people": 2}, "wishes": ["H11", "H6", "H7", "H28", "H13", "H12", "H24", "H8", "H3", "H21", "H1", "H25", "H20", "H17", "H23", "H22", "H4", "H29", "H0", "H15"], "can_move": [{"first": "2027-03-01", "last": "2027-03-31"}]},
  {"id": "t28", "people": 1, "waiting_since": "2026-06-17", "home": {"id": "H28", "max_people": 2}, "wishes": ["H21", "H27", "H9", "H0", "H2", "H14", "H18", "H22", "H24", "H17", "H29", "H26", "H15", "H25", "H20", "H13", "H10", "H16", "H4", "H8"], "can_move": [{"first": "2027-03-01", "last": "2027-03-31"}]},
  {"id": "t29", "people": 1, "waiting_since": "2027-02-07", "home": {"id": "H29", "max_people": 2}, "wishes": ["H10", "H0", "H21", "H24", "H9", "H15", "H23", "H2", "H27", "H22", "H6", "H4", "H3", "H16", "H13", "H18", "H5", "H14", "H25", "H19"], "can_move": [{"first": "2027-03-01", "last": "2027-03-31"}]}
]}
