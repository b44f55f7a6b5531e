{"households": [
  {"id": "Abbott", "people": 4, "waiting_since": "2024-05-10", "income": 41000,
   "home": {"id": "2 Alder Row", "max_people": 3},
   "wishes": ["9 Birch Lane"],
   "can_move": [{"first": "2027-03-01", "last": "2027-04-30"}]},
  {"id": "Bello", "people": 2, "waiting_since": "2025-11-02", "has_pets": false,
   "home": {"id": "9 Birch Lane", "min_people": 3, "max_people": 5, "min_income": 30000},
   "wishes": ["5 Cedar Court"],
   "can_move": [{"first": "2027-03-15", "last": "2027-05-15"}]},
  {"id": "Chen", "people": 1, "waiting_since": "2026-02-20", "oldest_age": 67,
   "home": {"id": "5 Cedar Court", "max_people": 2, "no_pets": true},
   "wishes": ["1 Dock Street", "2 Alder Row"],
   "can_move": [{"first": "2027-03-01", "last": "2027-03-05"}, {"first": "2027-03-20", "last": "2027-04-10"}]},
  {"id": "Evans", "people": 2, "waiting_since": "2026-08-14",
   "home": {"id": "7 Elm Yard", "max_people": 2},
   "wishes": ["9 Birch Lane", "3 Fern Walk"],
   "can_move": [{"first": "2027-03-01", "last": "2027-06-30"}]},
  {"id": "Farah", "people": 1, "waiting_since": "2027-03-05",
   "home": {"id": "3 Fern Walk", "max_people": 3},
   "wishes": ["1 Dock Street", "7 Elm Yard"],
   "can_move": [{"first": "2027-05-01", "last": "2027-05-31"}]}
], "homes_gone": ["1 Dock Street"]}
