{"households": [
  {"id": "Abbott", "people": 2, "waiting_since": "2024-05-10", "home": {"id": "Abbott home", "max_people": 4}, "wishes": ["Bello home"], "can_move": [{"first": "2028-12-31", "last": "2029-01-20"}]},
  {"id": "Bello", "people": 2, "waiting_since": "2025-11-02", "home": {"id": "Bello home", "max_people": 4}, "wishes": ["Abbott home"], "can_move": [{"first": "2028-12-01", "last": "2029-01-31"}]}
]}
