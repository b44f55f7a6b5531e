{"households": 4, "moving": 4, "is_best": true, "circles": [
  {"date": "2027-03-10", "moves": [
    {"household": "Abbott", "from": "Abbott home", "to": "Bello home", "choice": 1},
    {"household": "Bello", "from": "Bello home", "to": "Abbott home", "choice": 1}],
   "fallbacks": []},
  {"date": "2027-04-01", "moves": [
    {"household": "Chen", "from": "Chen home", "to": "Dunn home", "choice": 1},
    {"household": "Dunn", "from": "Dunn home", "to": "Chen home", "choice": 2}],
   "fallbacks": []}
], "waiting": []}
