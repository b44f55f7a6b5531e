{"households": [
  {"id": "Abbott", "people": 2, "waiting_since": "2024-05-10", "home": {"id": "Bello home", "max_people": 4}, "wishes": [], "can_move": []},
  {"id": "Chen", "people": 2, "waiting_since": "2023-02-20", "home": {"id": "Chen home", "max_people": 4}, "wishes": ["Dunn home", "Evans home"], "can_move": [{"first": "2027-03-01", "last": "2027-03-31"}]},
  {"id": "Evans", "people": 2, "waiting_since": "2012-08-14", "home": {"id": "Evans home", "max_people": 4}, "wishes": ["Abbott home", "Chen home"], "can_move": [{"first": "2027-03-01", "last": "2027-03-31"}]}
], "homes_gone": ["Abbott home", "Dunn home"]}
