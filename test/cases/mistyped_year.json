{"households": [
  {"id": "Abbott", "people": 2, "waiting_since": "2008-01-15", "home": {"id": "Abbott home", "max_people": 4}, "wishes": ["Bello home"], "can_move": [{"first": "2027-03-01", "last": "2027-03-31"}]},
  {"id": "Bello", "people": 2, "waiting_since": "2062-06-01", "home": {"id": "Bello home", "max_people": 4}, "wishes": ["Chen home"], "can_move": [{"first": "2027-03-01", "last": "2027-03-31"}]},
  {"id": "Chen", "people": 2, "waiting_since": "2025-09-01", "home": {"id": "Chen home", "max_people": 4}, "wishes": ["Abbott home", "Dunn home"], "can_move": [{"first": "2027-03-01", "last": "2027-03-31"}]},
  {"id": "Dunn", "people": 2, "waiting_since": "2026-11-01", "home": {"id": "Dunn home", "max_people": 4}, "wishes": ["Evans home"], "can_move": [{"first": "2027-03-01", "last": "2027-03-31"}]},
  {"id": "Evans", "people": 2, "waiting_since": "2026-12-01", "home": {"id": "Evans home", "max_people": 4}, "wishes": ["Chen home"], "can_move": [{"first": "2027-03-01", "last": "2027-03-31"}]}
]}
