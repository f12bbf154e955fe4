#!/usr/bin/env python3
"""Settles ten years of monthly bills for 1,000 households, and checks the last bill's totals.

Half of the households aren't read from the first month until some later one, so that every bill
ends a stretch that reaches all the way back.
"""
import calendar
import json
import os
import random
import subprocess

COUNT = 1000
MONTHS = 120
FLOORS = 160

rng = random.Random(1)
dials = [0] * COUNT
bills = []
for month in range(MONTHS):
    households = []
    main_liters = 100_000
    for number in range(COUNT):
        household = {"name": f"flat {number}", "floor": number % FLOORS, "residents": number % 6}
        used = rng.randrange(30_000)
        dials[number] += used
        main_liters += used
        if month == 0:
            household["opening"] = 0
        if number % 2 or month == number // 2 % MONTHS:
            household["closing"] = dials[number]
        households.append(household)

    rng.shuffle(households)
    year, month_of_year = 2020 + month // 12, month % 12 + 1
    days = calendar.monthrange(year, month_of_year)[1]
    bills.append({
        "period": {"first": f"{year}-{month_of_year:02}-01",
                   "last": f"{year}-{month_of_year:02}-{days}"},
        "tariff": {"standing_charge": 777_777,
                   "tiers": [{"above_liters": 0, "price": 120 + month},
                             {"above_liters": 9_000_000, "price": 610}]},
        "main_liters": main_liters,
        "common": {"metered": 50_000},
        "pumps": [{"lowest_floor": floor, "highest_floor": FLOORS, "cost": 10_003}
                  for floor in range(10, FLOORS, 10)],
        "households": households,
    })

with open("bills.json", "w") as file:
    json.dump(bills, file)


def run(*options):
    command = [os.environ["PROGRAM"], "bills.json", "--settle", *options]
    return subprocess.run(command, check=True, stdout=subprocess.PIPE, text=True, timeout=20).stdout


statement = json.loads(run("--json"))
shares = statement["shares"]
assert [share["name"] for share in shares] == [household["name"] for household in households]
assert sum(share["usage"]["source"] == "spread" for share in shares) == COUNT // 2 // MONTHS
assert sum(share["settled"] for share in shares) == 0 < max(share["settled"] for share in shares)
assert sum(share["due"] for share in shares) == statement["bill"]

totals = run("--places", "0").splitlines()[COUNT + 1].split()
assert totals[-3:] == [f"{statement['bill']:,}", "0", f"{statement['bill']:,}"], totals

# Now the main meter counts 3% too little, and each last known reading is repeated as an opening.
known = {}
for bill in bills:
    bill.update(main_liters=bill["main_liters"] * 97 // 100, tolerance_percent=10)
    for household in bill["households"]:
        household["opening"] = known.get(household["name"], 0)
        known[household["name"]] = household.get("closing", household["opening"])

# Everybody is read at the end, so the last stretches have to go into their periods' tolerances.
for household in households:
    household["closing"] = dials[int(household["name"].split()[1])]
with open("bills.json", "w") as file:
    json.dump(bills, file)

statement = json.loads(run("--json"))
shares = statement["shares"]
assert sum(share["usage"]["source"] == "spread" for share in shares) > COUNT // 3
assert (statement["unbilled_liters"], statement["leaked_liters"]) == (0, 0)
assert sum(share["due"] for share in shares) == statement["bill"]
