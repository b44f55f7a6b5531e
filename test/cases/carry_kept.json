{"households": [
  {"id": "Evans", "people": 2, "waiting_since": "2012-08-14", "home": {"id": "Evans home", "max_people": 4}, "wishes": ["Abbott home"], "can_move": [{"first": "2027-03-01", "last": "2027-03-31"}]},
  {"id": "Bello", "people": 2, "waiting_since": "2025-11-02", "home": {"id": "Bello home", "max_people": 4}, "wishes": ["Evans home", "Abbott home"], "can_move": [{"first": "2027-03-01", "last": "2027-03-31"}]},
  {"id": "Abbott", "people": 2, "waiting_since": "2024-05-10", "home": {"id": "Abbott home", "max_people": 4}, "wishes": ["Bello home"], "can_move": [{"first": "2027-03-01", "last": "2027-03-31"}]},
  {"id": "Farah", "people": 2, "waiting_since": "2026-06-01", "home": {"id": "Farah home", "max_people": 4}, "wishes": ["Gray home"], "can_move": [{"first": "2027-03-01", "last": "2027-03-31"}]},
  {"id": "Gray", "people": 2, "waiting_since": "2026-09-09", "home": {"id": "Gray home", "max_people": 4}, "wishes": ["Abbott home", "Farah home"], "can_move": [{"first": "2027-03-01", "last": "2027-03-31"}]}
]}
