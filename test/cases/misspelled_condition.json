{"households": [
  {"id": "Abbott", "people": 2, "waiting_since": "2025-01-01", "home": {"id": "Abbott home", "max_people": 4, "no_pet": true}, "wishes": ["Bello home"], "can_move": [{"first": "2027-03-01", "last": "2027-03-31"}]},
  {"id": "Bello", "people": 2, "waiting_since": "2025-01-01", "home": {"id": "Bello home", "max_people": 4}, "wishes": ["Abbott home"], "can_move": [{"first": "2027-03-01", "last": "2027-03-31"}]}
]}
