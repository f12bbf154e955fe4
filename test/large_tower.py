#!/usr/bin/env python3
"""Runs the built program on buildings far larger than any real one, and checks their totals.

There are three, each of 100,000 households:
1. one with a leak, in which every twentieth meter wasn't read
2. one whose meters were all read, and are nearly a tenth over the main one
3. the same as the second, but without the closings of the meters that counted nothing.
"""
import copy
import json
import os
import random
import subprocess

COUNT = 100_000
FLOORS = 160
TIERS = [(0, 120), (200_000_000, 250), (900_000_000, 610)]
STANDING_CHARGE = 777_777
COMMON_LITERS = 1_000_000


def leaking_tower():
    rng = random.Random(1)
    households = []
    for number in range(COUNT):
        household = {"name": f"flat {number}", "floor": number % FLOORS,
                     "residents": rng.randrange(6)}
        if number % 20:
            household.update(opening=0, closing=rng.randrange(30_000))
        if number % 7 == 0:
            household["vacant"] = [{"first": "2026-05-20", "last": "2026-06-10"}]
        households.append(household)

    used = sum(household.get("closing", 30_000) for household in households)
    return {
        "period": {"first": "2026-06-01", "last": "2026-06-30"},
        "tariff": {"standing_charge": STANDING_CHARGE,
                   "tiers": [{"above_liters": start, "price": price} for start, price in TIERS]},
        "main_liters": used + COMMON_LITERS,
        "common": {"metered": COMMON_LITERS},
        "pumps": [{"lowest_floor": floor, "highest_floor": FLOORS, "cost": 1_000_003}
                  for floor in range(10, FLOORS, 10)],
        "households": households,
    }


def with_excess(building):
    """Returns a copy in which every meter was read, and its excess."""
    households = [{**household, "opening": 0, "closing": household.get("closing", 0)}
                  for household in building["households"]]
    metered = sum(household["closing"] for household in households) + COMMON_LITERS
    excess = metered // 12
    changes = {"households": households, "main_liters": metered - excess, "tolerance_percent": 10}
    return {**building, **changes}, excess


def without_idle_readings(building):
    changed = copy.deepcopy(building)
    for household in changed["households"]:
        if household["closing"] == 0:
            del household["closing"]
    return changed


def run(building, *options):
    with open("tower.json", "w") as file:
        json.dump(building, file)
    command = [os.environ["PROGRAM"], "tower.json", *options]
    return subprocess.run(command, check=True, stdout=subprocess.PIPE, text=True).stdout


def billed_liters(statement):
    return [share["usage"]["liters"] for share in statement["shares"]]


def check_shares(building):
    """They add up to the bill, and using less never costs more."""
    ends = [start for start, _ in TIERS[1:]] + [building["main_liters"]]
    water = sum((end - start) * price for (start, price), end in zip(TIERS, ends))
    bill = (water + 500) // 1000 + STANDING_CHARGE + sum(pump["cost"] for pump in building["pumps"])

    statement = json.loads(run(building, "--json"))
    shares = statement["shares"]
    assert [share["name"] for share in shares] == [each["name"] for each in building["households"]]
    assert statement["bill"] == bill == sum(share["total"] for share in shares)

    highest_so_far = {}
    for share in sorted(shares, key=lambda share: (share["usage"]["liters"], share["total"])):
        kind = (share["usage"]["floor"], share["usage"]["person_days"])
        assert share["total"] >= highest_so_far.get(kind, 0), share
        highest_so_far[kind] = share["total"]

    totals = run(building, "--places", "0").splitlines()[COUNT + 1]
    assert totals.startswith("All") and totals.endswith(f" {bill:,}"), totals


def check_trimming(building, excess):
    """The excess comes off evenly, and losing the idle meters' readings changes nobody's liters."""
    statement = json.loads(run(building, "--json"))
    liters = billed_liters(statement)
    assert (statement["excess_liters"], statement["leaked_liters"]) == (excess, 0)
    assert sum(liters) + COMMON_LITERS == building["main_liters"]
    assert sum(share["total"] for share in statement["shares"]) == statement["bill"]

    trims = {household["closing"] - left
             for household, left in zip(building["households"], liters) if left > 0}
    assert max(trims) - min(trims) <= 1, trims

    partly_read = json.loads(run(without_idle_readings(building), "--json"))
    assert (partly_read["excess_liters"], partly_read["estimates_were_cut"]) == (excess, True)
    assert billed_liters(partly_read) == liters


tower = leaking_tower()
check_shares(tower)
check_trimming(*with_excess(tower))
