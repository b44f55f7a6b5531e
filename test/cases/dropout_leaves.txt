{
  "households": 3,
  "moving": 2,
  "is_best": true,
  "circles": [
    {
      "date": "2027-03-01",
      "moves": [
        {
          "household": "Abbott",
          "from": "Abbott home",
          "to": "Bello home",
          "choice": 1
        },
        {
          "household": "Bello",
          "from": "Bello home",
          "to": "Abbott home",
          "choice": 2
        }
      ],
      "fallbacks": [],
      "status": "fallback"
    }
  ],
  "waiting": [
    {
      "household": "Chen",
      "since": "2025-01-01",
      "reason": "not_chosen"
    }
  ],
  "changes": [
    {
      "household": "Bello",
      "was": {
        "home": "Chen home",
        "date": "2027-03-01"
      },
      "now": {
        "home": "Abbott home",
        "date": "2027-03-01"
      }
    },
    {
      "household": "Chen",
      "was": {
        "home": "Dunn home",
        "date": "2027-03-01"
      },
      "now": null
    },
    {
      "household": "Dunn",
      "was": {
        "home": "Abbott home",
        "date": "2027-03-01"
      },
      "now": null
    }
  ]
}
