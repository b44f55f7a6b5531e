{"households": [
  {"id": "Abbott", "people": 2, "waiting_since": "2025-01-10", "home": {"id": "Abbott home", "max_people": 4}, "wishes": ["Bello home", "Chen home"], "can_move": [{"first": "2027-03-01", "last": "2027-03-31"}]},
  {"id": "Bello", "people": 2, "waiting_since": "2025-02-10", "home": {"id": "Bello home", "max_people": 4}, "wishes": ["Abbott home", "Dunn home"], "can_move": [{"first": "2027-03-05", "last": "2027-03-31"}]},
  {"id": "Chen", "people": 2, "waiting_since": "2025-03-10", "home": {"id": "Chen home", "max_people": 4}, "wishes": ["Abbott home"], "can_move": [{"first": "2027-03-01", "last": "2027-03-31"}]},
  {"id": "Dunn", "people": 2, "waiting_since": "2019-04-10", "home": {"id": "Dunn home", "max_people": 4}, "wishes": ["Chen home", "Bello home"], "can_move": [{"first": "2027-03-01", "last": "2027-03-31"}]},
  {"id": "Evans", "people": 2, "waiting_since": "2026-05-10", "home": {"id": "Evans home", "max_people": 4}, "wishes": ["Bello home"], "can_move": [{"first": "2027-03-01", "last": "2027-03-31"}]}
]}
