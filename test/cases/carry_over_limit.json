{"households": [
  {"id": "Abbott", "people": 2, "waiting_since": "2025-01-01", "home": {"id": "Abbott home", "max_people": 4}, "wishes": ["Bello home"], "can_move": [{"first": "2027-03-01", "last": "2027-03-31"}]},
  {"id": "Bello", "people": 2, "waiting_since": "2025-01-01", "home": {"id": "Bello home", "max_people": 4}, "wishes": ["Chen home"], "can_move": [{"first": "2027-03-01", "last": "2027-03-31"}]},
  {"id": "Chen", "people": 2, "waiting_since": "2025-01-01", "home": {"id": "Chen home", "max_people": 4}, "wishes": ["Dunn home", "Abbott home"], "can_move": [{"first": "2027-03-01", "last": "2027-03-31"}]},
  {"id": "Dunn", "people": 2, "waiting_since": "2025-01-01", "home": {"id": "Dunn home", "max_people": 4}, "wishes": ["Abbott home"], "can_move": [{"first": "2027-03-01", "last": "2027-03-31"}]},
  {"id": "Evans", "people": 2, "waiting_since": "2025-01-01", "home": {"id": "Evans home", "max_people": 4}, "wishes": ["Farah home"], "can_move": [{"first": "2027-03-01", "last": "2027-03-31"}]},
  {"id": "Farah", "people": 2, "waiting_since": "2025-01-01", "home": {"id": "Farah home", "max_people": 4}, "wishes": ["Grant home"], "can_move": [{"first": "2027-03-01", "last": "2027-03-31"}]},
  {"id": "Grant", "people": 2, "waiting_since": "2025-01-01", "home": {"id": "Grant home", "max_people": 4}, "wishes": ["Evans home"], "can_move": [{"first": "2027-03-01", "last": "2027-03-31"}]}
]}
