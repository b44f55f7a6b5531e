{"households": [
  {"id": "Abbott", "people": 2, "waiting_since": "2025-01-01", "home": {"id": "Abbott home", "max_people": 4}, "wishes": ["Bello home"], "can_move": [{"first": "2027-03-05", "last": "2027-03-05"}, {"first": "2027-03-02", "last": "2027-03-02"}, {"first": "2027-03-01", "last": "2027-03-01"}, {"first": "2027-03-03", "last": "2027-03-03"}, {"first": "2027-03-03", "last": "2027-03-03"}, {"first": "2027-03-06", "last": "2027-03-06"}]},
  {"id": "Bello", "people": 2, "waiting_since": "2025-01-01", "home": {"id": "Bello home", "max_people": 4}, "wishes": ["Abbott home"], "can_move": [{"first": "2027-03-04", "last": "2027-03-04"}, {"first": "2027-03-06", "last": "2027-03-06"}, {"first": "2027-03-05", "last": "2027-03-05"}]},
  {"id": "Chen", "people": 2, "waiting_since": "2025-01-01", "home": {"id": "Chen home", "max_people": 4}, "wishes": ["Dunn home"], "can_move": [{"first": "2027-03-08", "last": "2027-03-09"}, {"first": "2027-03-11", "last": "2027-03-11"}, {"first": "2027-03-09", "last": "2027-03-09"}, {"first": "2027-03-12", "last": "2027-03-12"}]},
  {"id": "Dunn", "people": 2, "waiting_since": "2025-01-01", "home": {"id": "Dunn home", "max_people": 4}, "wishes": ["Chen home"], "can_move": [{"first": "2027-03-10", "last": "2027-03-10"}, {"first": "2027-03-13", "last": "2027-03-13"}]}
]}
