{
  "period": {"first": "2026-06-01", "last": "2026-06-30"},
  "tariff": {
    "standing_charge": 2500,
    "tiers": [
      {"above_liters": 0, "price": 120},
      {"above_liters": 40000, "price": 245.5},
      {"above_liters": 70000, "price": 610}
    ]
  },
  "main_liters": 92000,
  "common": {"metered": 5000},
  "pumps": [
    {"lowest_floor": 2, "highest_floor": 3, "cost": 1800},
    {"lowest_floor": 3, "highest_floor": 3, "cost": 700}
  ],
  "households": [
    {"name": "1A", "floor": 1, "residents": 1, "opening": 210400, "closing": 213600},
    {"name": "1B", "floor": 1, "residents": 4, "opening": 880000, "closing": 894500},
    {"name": "2A", "floor": 2, "residents": 2, "opening": 455100,
     "history": {"liters": 8060, "person_days": 62}},
    {"name": "2B", "floor": 2, "residents": 2, "opening": 97000, "closing": 100900,
     "vacant": [{"first": "2026-06-16", "last": "2026-07-10"}]},
    {"name": "3A", "floor": 3, "residents": 3},
    {"name": "3B", "floor": 3, "residents": 2, "opening": 1502000, "closing": 1543000}
  ]
}
