{
  "households": 6,
  "moving": 2,
  "is_best": true,
  "circles": [
    {
      "date": "2027-03-01",
      "moves": [
        {
          "household": "Abbott",
          "from": "Abbott home",
          "to": "Chen home",
          "choice": 2
        },
        {
          "household": "Chen",
          "from": "Chen home",
          "to": "Abbott home",
          "choice": 1
        }
      ],
      "fallbacks": []
    }
  ],
  "waiting": [
    {
      "household": "Farah",
      "since": "2019-01-01",
      "reason": "no_moving_day"
    },
    {
      "household": "Dunn",
      "since": "2020-01-01",
      "reason": "no_circle"
    },
    {
      "household": "Bello",
      "since": "2025-01-01",
      "reason": "not_chosen"
    },
    {
      "household": "Evans",
      "since": "2026-01-01",
      "reason": "no_usable_wish"
    }
  ]
}
