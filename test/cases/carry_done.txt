{
  "households": 3,
  "moving": 2,
  "is_best": true,
  "circles": [
    {
      "date": "2027-03-10",
      "moves": [
        {
          "household": "Chen",
          "from": "Chen home",
          "to": "Evans home",
          "choice": 2
        },
        {
          "household": "Evans",
          "from": "Evans home",
          "to": "Chen home",
          "choice": 2
        }
      ],
      "fallbacks": [],
      "status": "new"
    }
  ],
  "waiting": [
    {
      "household": "Abbott",
      "since": "2024-05-10",
      "reason": "no_moving_day"
    }
  ],
  "changes": [
    {
      "household": "Chen",
      "was": {
        "home": "Dunn home",
        "date": "2027-03-20"
      },
      "now": {
        "home": "Evans home",
        "date": "2027-03-10"
      }
    },
    {
      "household": "Dunn",
      "was": {
        "home": "Chen home",
        "date": "2027-03-20"
      },
      "now": null
    }
  ]
}
