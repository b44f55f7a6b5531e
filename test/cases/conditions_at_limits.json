{"households": [
  {"id": "Abbott", "people": 2, "waiting_since": "2025-01-01", "home": {"id": "Abbott home", "max_people": 4, "min_age": 55, "needs_papers": ["permit"]}, "wishes": ["Chen home", "Dunn home", "Bello home"], "can_move": [{"first": "2027-03-01", "last": "2027-03-31"}], "income": 30000, "has_pets": false},
  {"id": "Bello", "people": 2, "waiting_since": "2025-01-01", "home": {"id": "Bello home", "max_people": 2, "min_people": 2, "min_income": 30000, "max_income": 30000, "no_pets": true}, "wishes": ["Abbott home"], "can_move": [{"first": "2027-03-01", "last": "2027-03-31"}], "oldest_age": 55, "papers": ["permit"]},
  {"id": "Chen", "people": 2, "waiting_since": "2025-01-01", "home": {"id": "Chen home", "max_people": 4, "min_income": 30001}, "wishes": ["Bello home"], "can_move": [{"first": "2027-03-01", "last": "2027-03-31"}]},
  {"id": "Dunn", "people": 2, "waiting_since": "2025-01-01", "home": {"id": "Dunn home", "max_people": 4, "min_age": 0}, "wishes": ["Abbott home"], "can_move": [{"first": "2027-03-01", "last": "2027-03-31"}]}
]}
