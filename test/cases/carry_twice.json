{"households": [
  {"id": "Abbott", "people": 2, "waiting_since": "2025-01-01", "home": {"id": "Abbott home", "max_people": 4}, "wishes": ["Bello home"], "can_move": [{"first": "2027-03-01", "last": "2027-03-31"}]},
  {"id": "Bello", "people": 2, "waiting_since": "2025-01-01", "home": {"id": "Bello home", "max_people": 4}, "wishes": ["Chen home", "Abbott home"], "can_move": [{"first": "2027-03-01", "last": "2027-03-31"}]},
  {"id": "Chen", "people": 2, "waiting_since": "2025-01-01", "home": {"id": "Chen home", "max_people": 4}, "wishes": ["Bello home"], "can_move": [{"first": "2027-03-01", "last": "2027-03-31"}]},
  {"id": "Evans", "people": 2, "waiting_since": "2025-01-01", "home": {"id": "Evans home", "max_people": 4}, "wishes": ["Farah home"], "can_move": [{"first": "2027-04-01", "last": "2027-04-30"}]},
  {"id": "Farah", "people": 2, "waiting_since": "2025-01-01", "home": {"id": "Farah home", "max_people": 4}, "wishes": ["Evans home"], "can_move": [{"first": "2027-03-01", "last": "2027-12-31"}]}
]}
