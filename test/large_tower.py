#!/usr/bin/env python3
"""Runs the built program on a building far larger than any real one, and checks its totals."""
import json
import os
import random
import subprocess

COUNT = 100_000
FLOORS = 160
TIERS = [(0, 120), (200_000_000, 250), (900_000_000, 610)]

rng = random.Random(1)
households = []
for number in range(COUNT):
    household = {"name": f"flat {number}", "floor": number % FLOORS, "residents": rng.randrange(6)}
    if number % 20:
        household.update(opening=0, closing=rng.randrange(30_000))
    if number % 7 == 0:
        household["vacant"] = [{"first": "2026-05-20", "last": "2026-06-10"}]
    households.append(household)

main_liters = sum(household.get("closing", 30_000) for household in households) + 1_000_000
pumps = [{"lowest_floor": floor, "highest_floor": FLOORS, "cost": 1_000_003}
         for floor in range(10, FLOORS, 10)]
building = {
    "period": {"first": "2026-06-01", "last": "2026-06-30"},
    "tariff": {"standing_charge": 777_777,
               "tiers": [{"above_liters": start, "price": price} for start, price in TIERS]},
    "main_liters": main_liters,
    "common": {"metered": 1_000_000},
    "pumps": pumps,
    "households": households,
}
with open("tower.json", "w") as file:
    json.dump(building, file)


def run(*options):
    command = [os.environ["PROGRAM"], "tower.json", *options]
    return subprocess.run(command, check=True, stdout=subprocess.PIPE, text=True).stdout


ends = [start for start, _ in TIERS[1:]] + [main_liters]
water = sum((end - start) * price for (start, price), end in zip(TIERS, ends))
bill = (water + 500) // 1000 + 777_777 + sum(pump["cost"] for pump in pumps)

statement = json.loads(run("--json"))
shares = statement["shares"]
assert [share["name"] for share in shares] == [household["name"] for household in households]
assert statement["bill"] == bill == sum(share["total"] for share in shares)

highest_so_far = {}
for share in sorted(shares, key=lambda share: (share["usage"]["liters"], share["total"])):
    kind = (share["usage"]["floor"], share["usage"]["person_days"])
    assert share["total"] >= highest_so_far.get(kind, 0), share
    highest_so_far[kind] = share["total"]

totals = run("--places", "0").splitlines()[COUNT + 1]
assert totals.startswith("All") and totals.endswith(f" {bill:,}"), totals

# Now every meter is read, and they're nearly a tenth over the main one.
for household in households:
    household.update(opening=0, closing=household.get("closing", 0))
metered = sum(household["closing"] for household in households) + 1_000_000
excess = metered // 12
building.update(main_liters=metered - excess, tolerance_percent=10)
with open("tower.json", "w") as file:
    json.dump(building, file)

statement = json.loads(run("--json"))
liters = [share["usage"]["liters"] for share in statement["shares"]]
assert (statement["excess_liters"], statement["leaked_liters"]) == (excess, 0)
assert sum(liters) + 1_000_000 == building["main_liters"]
assert sum(share["total"] for share in statement["shares"]) == statement["bill"]

trims = {household["closing"] - left for household, left in zip(households, liters) if left > 0}
assert max(trims) - min(trims) <= 1, trims

# Losing the readings of the meters that counted nothing changes nobody's liters.
for household in households:
    if household["closing"] == 0:
        del household["closing"]
with open("tower.json", "w") as file:
    json.dump(building, file)

statement = json.loads(run("--json"))
assert (statement["excess_liters"], statement["estimates_were_cut"]) == (excess, True)
assert [share["usage"]["liters"] for share in statement["shares"]] == liters
