{"households": [
  {"id": "Chen", "people": 2, "waiting_since": "2025-01-01", "home": {"id": "Chen home", "max_people": 4}, "wishes": ["Dunn home"], "can_move": [{"first": "2027-04-01", "last": "2027-04-30"}]},
  {"id": "Dunn", "people": 2, "waiting_since": "2025-01-01", "home": {"id": "Dunn home", "max_people": 4}, "wishes": ["Abbott home", "Chen home"], "can_move": [{"first": "2027-04-01", "last": "2027-04-30"}]}
], "homes_gone": ["Abbott home", "Bello home"]}
