{"households": [
  {"id": "t0", "people": 1, "waiting_since": "2022-03-08", "home": {"id": "H0", "max_people": 2}, "wishes": ["H14", "H23", "H10", "H17", "H3", "H9", "H6", "H11", "H5", "H2"], "can_move": [{"first": "2027-03-01", "last": "2027-03-31"}]},
  {"id": "t1", "people": 1, "waiting_since": "2021-01-31", "home": {"id": "H1", "max_people": 2}, "wishes": ["H13", "H22", "H12", "H2", "H7", "H11", "H19", "H3", "H5", "H21"], "can_move": [{"first": "2027-03-01", "last": "2027-03-31"}]},
  {"id": "t2", "people": 1, "waiting_since": "2024-05-28", "home": {"id": "H2", "max_people": 2}, "wishes": ["H19", "H23", "H21", "H5", "H16", "H10", "H9", "H17", "H15", "H4"], "can_move": [{"first": "2027-03-01", "last": "2027-03-31"}]},
  {"id": "t3", "people": 1, "waiting_since": "2026-02-11", "home": {"id": "H3", "max_people": 2}, "wishes": ["H1", "H20", "H17", "H6", "H21", "H12", "H22", "H8", "H19", "H11"], "can_move": [{"first": "2027-03-01", "last": "2027-03-31"}]},
  {"id": "t4", "people": 1, "waiting_since": "2025-09-09", "home": {"id": "H4", "max_people": 2}, "wishes": ["H0", "H17", "H18", "H10", "H22", "H9", "H19", "H3", "H12", "H23"], "can_move": [{"first": "2027-03-01", "last": "2027-03-31"}]},
  {"id": "t5", "people": 1, "waiting_since": "2024-03-28", "home": {"id": "H5", "max_people": 2}, "wishes": ["H6", "H12", "H22", "H19", "H9", "H14", "H8", "H11", "H18", "H1"], "can_move": [{"first": "2027-03-01", "last": "2027-03-31"}]},
  {"id": "t6", "people": 1, "waiting_since": "2021-11-27", "home": {"id": "H6", "max_people": 2}, "wishes": ["H20", "H12", "H11", "H9", "H5", "H14", "H22", "H8", "H15", "H19"], "can_move": [{"first": "2027-03-01", "last": "2027-03-31"}]},
  {"id": "t7", "people": 1, "waiting_since": "2026-10-14", "home": {"id": "H7", "max_people": 2}, "wishes": ["H8", "H1", "H16", "H12", "H22", "H20", "H2", "H23", "H17", "H5"], "can_move": [{"first": "2027-03-01", "last": "2027-03-31"}]},
  {"id": "t8", "people": 1, "waiting_since": "2019-03-09", "home": {"id": "H8", "max_people": 2}, "wishes": ["H17", "H14", "H13", "H19", "H16", "H18", "H23", "H22", "H21", "H3"], "can_move": [{"first": "2027-03-01", "last": "2027-03-31"}]},
  {"id": "t9", "people": 1, "waiting_since": "2024-01-03", "home": {"id": "H9", "max_people": 2}, "wishes": ["H10", "H11", "H13", "H23", "H4", "H12", "H2", "H0", "H16", "H20"], "can_move": [{"first": "2027-03-01", "last": "2027-03-31"}]},
  {"id": "t10", "people": 1, "waiting_since": "2021-01-26", "home": {"id": "H10", "max_people": 2}, "wishes": ["H16", "H0", "H22", "H14", "H13", "H20", "H9", "H8", "H7", "H6"], "can_move": [{"first": "2027-03-01", "last": "2027-03-31"}]},
  {"id": "t11", "people": 1, "waiting_since": "2019-07-26", "home": {"id": "H11", "max_people": 2}, "wishes": ["H23", "H12", "H10", "H0", "H13", "H20", "H16", "H15", "H19", "H1"], "can_move": [{"first": "2027-03-01", "last": "2027-03-31"}]},
  {"id": "t12", "people": 1, "waiting_since": "2025-04-10", "home": {"id": "H12", "max_people": 2}, "wishes": ["H18", "H7", "H4", "H17", "H20", "H6", "H15", "H22", "H2", "H14"], "can_move": [{"first": "2027-03-01", "last": "2027-03-31"}]},
  {"id": "t13", "people": 1, "waiting_since": "2026-08-14", "home": {"id": "H13", "max_people": 2}, "wishes": ["H3", "H4", "H2", "H1", "H8", "H0", "H17", "H21", "H22", "H6"], "can_move": [{"first": "2027-03-01", "last": "2027-03-31"}]},
  {"id": "t14", "people": 1, "waiting_since": "2023-09-13", "home": {"id": "H14", "max_people": 2}, "wishes": ["H4", "H3", "H6", "H23", "H5", "H18", "H2", "H17", "H9", "H12"], "can_move": [{"first": "2027-03-01", "last": "2027-03-31"}]},
  {"id": "t15", "people": 1, "waiting_since": "2023-09-25", "home": {"id": "H15", "max_people": 2}, "wishes": ["H11", "H8", "H22", "H16", "H21", "H13", "H14", "H4", "H5", "H1"], "can_move": [{"first": "2027-03-01", "last": "2027-03-31"}]},
  {"id": "t16", "people": 1, "waiting_since": "2025-01-08", "home": {"id": "H16", "max_people": 2}, "wishes": ["H9", "H18", "H4", "H5", "H22", "H15", "H11", "H10", "H14", "H19"], "can_move": [{"first": "2027-03-01", "last": "2027-03-31"}]},
  {"id": "t17", "people": 1, "waiting_since": "2024-07-23", "home": {"id": "H17", "max_people": 2}, "wishes": ["H7", "H22", "H21", "H4", "H8", "H3", "H10", "H20", "H15", "H23"], "can_move": [{"first": "2027-03-01", "last": "2027-03-31"}]},
  {"id": "t18", "people": 1, "waiting_since": "2021-12-27", "home": {"id": "H18", "max_people": 2}, "wishes": ["H22", "H2", "H6", "H21", "H12", "H15", "H10", "H14", "H11", "H13"], "can_move": [{"first": "2027-03-01", "last": "2027-03-31"}]},
  {"id": "t19", "people": 1, "waiting_since": "2025-06-02", "home": {"id": "H19", "max_people": 2}, "wishes": ["H21", "H1", "H5", "H22", "H6", "H7", "H0", "H17", "H4", "H14"], "can_move": [{"first": "2027-03-01", "last": "2027-03-31"}]},
  {"id": "t20", "people": 1, "waiting_since": "2021-10-30", "home": {"id": "H20", "max_people": 2}, "wishes": ["H5", "H23", "H21", "H19", "H8", "H11", "H9", "H22", "H4", "H16"], "can_move": [{"first": "2027-03-01", "last": "2027-03-31"}]},
  {"id": "t21", "people": 1, "waiting_since": "2020-12-23", "home": {"id": "H21", "max_people": 2}, "wishes": ["H2", "H10", "H0", "H8", "H12", "H23", "H20", "H19", "H14", "H4"], "can_move": [{"first": "2027-03-01", "last": "2027-03-31"}]},
  {"id": "t22", "people": 1, "waiting_since": "2021-06-16", "home": {"id": "H22", "max_people": 2}, "wishes": ["H12", "H13", "H10", "H2", "H20", "H11", "H15", "H17", "H5", "H7"], "can_move": [{"first": "2027-03-01", "last": "2027-03-31"}]},
  {"id": "t23", "people": 1, "waiting_since": "2021-11-17", "home": {"id": "H23", "max_people": 2}, "wishes": ["H15", "H19", "H13", "H7", "H1", "H3", "H5", "H0", "H12", "H21"], "can_move": [{"first": "2027-03-01", "last": "2027-03-31"}]}
]}
