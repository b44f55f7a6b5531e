{"households": 2, "moving": 2, "is_best": true, "circles": [
  {"date": "2027-04-01", "moves": [
    {"household": "Evans", "from": "Evans home", "to": "Farah home", "choice": 1},
    {"household": "Farah", "from": "Farah home", "to": "Evans home", "choice": 1}],
   "fallbacks": []}
], "waiting": []}
