{"households": 2, "moving": 2, "is_best": true, "circles": [
  {"date": "2027-03-06", "moves": [
    {"household": "Abbott", "from": "Abbott home", "to": "Bello home", "choice": 1},
    {"household": "Bello", "from": "Bello home", "to": "Abbott home", "choice": 1}],
   "fallbacks": []}
], "waiting": []}
