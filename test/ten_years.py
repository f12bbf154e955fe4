#!/usr/bin/env python3
"""Settles ten years of monthly bills for 1,000 households, and checks the last bill's totals.

There are two lists:
1. In the first, half of the households are read in just one month, so that every bill after the
   first ends a stretch that reaches all the way back.
2. The second has the same water, but its main meter counts 3% too little, within a tolerance. Each
   last known reading is repeated as an opening, and everybody is read at the end, so the last
   stretches have to go into their periods' tolerances.
"""
import calendar
import copy
import json
import os
import random
import subprocess

COUNT = 1000
MONTHS = 120
FLOORS = 160


def monthly_bills():
    """Returns the bills, and what each household's meter shows at the end, by its name."""
    rng = random.Random(1)
    dials = {f"flat {number}": 0 for number in range(COUNT)}
    bills = []
    for month in range(MONTHS):
        households = []
        main_liters = 100_000
        for number, name in enumerate(dials):
            household = {"name": name, "floor": number % FLOORS, "residents": number % 6}
            used = rng.randrange(30_000)
            dials[name] += used
            main_liters += used
            if month == 0:
                household["opening"] = 0
            if number % 2 or month == number // 2 % MONTHS:
                household["closing"] = dials[name]
            households.append(household)

        rng.shuffle(households)
        year, month_of_year = 2020 + month // 12, month % 12 + 1
        days = calendar.monthrange(year, month_of_year)[1]
        bills.append({
            "period": {"first": f"{year}-{month_of_year:02}-01",
                       "last": f"{year}-{month_of_year:02}-{days}"},
            "tariff": {"standing_charge": 777_777,
                       "tiers": [{"above_liters": 0, "price": 120 + month},
                                 {"above_liters": 9_000_000, "price": 610}]},
            "main_liters": main_liters,
            "common": {"metered": 50_000},
            "pumps": [{"lowest_floor": floor, "highest_floor": FLOORS, "cost": 10_003}
                      for floor in range(10, FLOORS, 10)],
            "households": households,
        })

    return bills, dials


def with_slow_main_meter(bills, final_readings):
    """Returns the second list."""
    changed = copy.deepcopy(bills)
    known = {}
    for bill in changed:
        bill.update(main_liters=bill["main_liters"] * 97 // 100, tolerance_percent=10)
        for household in bill["households"]:
            household["opening"] = known.get(household["name"], 0)
            known[household["name"]] = household.get("closing", household["opening"])

    for household in changed[-1]["households"]:
        household["closing"] = final_readings[household["name"]]
    return changed


def run(bills, *options):
    with open("bills.json", "w") as file:
        json.dump(bills, file)
    command = [os.environ["PROGRAM"], "bills.json", "--settle", *options]
    return subprocess.run(command, check=True, stdout=subprocess.PIPE, text=True, timeout=20).stdout


def check_settling(bills):
    statement = json.loads(run(bills, "--json"))
    shares = statement["shares"]
    settled = [share["settled"] for share in shares]
    assert [share["name"] for share in shares] == [each["name"] for each in bills[-1]["households"]]
    assert sum(share["usage"]["source"] == "spread" for share in shares) == COUNT // 2 // MONTHS
    assert sum(settled) == 0 < max(settled)
    assert sum(share["due"] for share in shares) == statement["bill"]

    totals = run(bills, "--places", "0").splitlines()[COUNT + 1].split()
    assert totals[-3:] == [f"{statement['bill']:,}", "0", f"{statement['bill']:,}"], totals


def check_every_liter_is_billed(bills):
    statement = json.loads(run(bills, "--json"))
    shares = statement["shares"]
    assert sum(share["usage"]["source"] == "spread" for share in shares) > COUNT // 3
    assert (statement["unbilled_liters"], statement["leaked_liters"]) == (0, 0)
    assert sum(share["due"] for share in shares) == statement["bill"]


bills, final_readings = monthly_bills()
check_settling(bills)
check_every_liter_is_billed(with_slow_main_meter(bills, final_readings))
