{"households": 5, "moving": 5, "is_best": true, "circles": [
  {"date": "2027-03-01", "moves": [
    {"household": "Abbott", "from": "Abbott home", "to": "Bello home", "choice": 1},
    {"household": "Bello", "from": "Bello home", "to": "Chen home", "choice": 1},
    {"household": "Chen", "from": "Chen home", "to": "Dunn home", "choice": 1},
    {"household": "Dunn", "from": "Dunn home", "to": "Evans home", "choice": 1},
    {"household": "Evans", "from": "Evans home", "to": "Abbott home", "choice": 1}],
   "fallbacks": [
    {"without": "Chen", "moves": [
      {"household": "Abbott", "from": "Abbott home", "to": "Bello home", "choice": 1},
      {"household": "Bello", "from": "Bello home", "to": "Abbott home", "choice": 2}]},
    {"without": "Dunn", "moves": [
      {"household": "Abbott", "from": "Abbott home", "to": "Bello home", "choice": 1},
      {"household": "Bello", "from": "Bello home", "to": "Chen home", "choice": 1},
      {"household": "Chen", "from": "Chen home", "to": "Abbott home", "choice": 2}]},
    {"without": "Evans", "moves": [
      {"household": "Abbott", "from": "Abbott home", "to": "Bello home", "choice": 1},
      {"household": "Bello", "from": "Bello home", "to": "Chen home", "choice": 1},
      {"household": "Chen", "from": "Chen home", "to": "Abbott home", "choice": 2}]}]}
], "waiting": []}
