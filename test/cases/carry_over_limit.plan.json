{"households": 4, "moving": 4, "is_best": true, "circles": [
  {"date": "2027-03-01", "moves": [
    {"household": "Abbott", "from": "Abbott home", "to": "Bello home", "choice": 1},
    {"household": "Bello", "from": "Bello home", "to": "Chen home", "choice": 1},
    {"household": "Chen", "from": "Chen home", "to": "Dunn home", "choice": 1},
    {"household": "Dunn", "from": "Dunn home", "to": "Abbott home", "choice": 1}],
   "fallbacks": [
    {"without": "Dunn", "moves": [
      {"household": "Abbott", "from": "Abbott home", "to": "Bello home", "choice": 1},
      {"household": "Bello", "from": "Bello home", "to": "Chen home", "choice": 1},
      {"household": "Chen", "from": "Chen home", "to": "Abbott home", "choice": 2}]}]}
], "waiting": []}
