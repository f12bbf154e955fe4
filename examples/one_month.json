[
  {
    "period": {"first": "2026-06-01", "last": "2026-06-30"},
    "tariff": {
      "standing_charge": 900,
      "tiers": [
        {"above_liters": 0, "price": 120},
        {"above_liters": 10000, "price": 240},
        {"above_liters": 20000, "price": 600}
      ]
    },
    "main_liters": 23000,
    "common": {"metered": 2000},
    "households": [
      {"name": "1A", "floor": 1, "residents": 1, "opening": 1000, "closing": 3000},
      {"name": "2A", "floor": 2, "residents": 1, "opening": 1000, "closing": 5000},
      {"name": "3A", "floor": 3, "residents": 2, "opening": 1000}
    ]
  }
]
