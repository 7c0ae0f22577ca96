#!/usr/bin/env python3
"""Runs two sweeps that are each near the limit on a body and the limit on lines at once.

The first group is even enough that every step's answer is known. The second has its demand and its
thresholds drawn at random, which makes it the slowest sweep that we know of.

They're too slow for the gate. Run `stet build`, and then:
    PROGRAM=tmp/main PORT=8099 slow/long_sweeps.py
"""
import sys
from pathlib import Path
from random import Random
from string import ascii_lowercase

sys.path.insert(0, str(Path(__file__).parent.parent / "test"))
from support.rows import (
    LONGEST_NAME, code, contract, nth_name, one_tier_contract, product, put_catalog, rebate, share, switches,
    tier, volume,
)
from support.server import new_server, put_all, sweep, trial

# Short ids fit the most hospitals in a body, and long ones are the slowest to look up.
HOSPITALS = [first + second for first in ascii_lowercase for second in ascii_lowercase][:200]
ACME, BOLT = [code("acme", i) for i in range(19_000)], [code("bolt", i) for i in range(1_000)]
CONTRACTS, SWITCHED = 1_900, 750
SWITCHES = switches(HOSPITALS, zip(ACME[:SWITCHED], BOLT))

SOLE_SUPPLIER = share("sutures", 100)
VOLUME_SIZES = [2] * 7 + [1] * 2


def acme_contract(number, name, tier_conditions, rebate_conditions):
    """Its first tier has no conditions, and each of the lists has the conditions of the others."""
    products = ACME[number * 10:][:10]
    prices = dict.fromkeys(products, 10)
    tiers = [tier(nth_name(name, n), prices, wanted) for n, wanted in enumerate([[], *tier_conditions])]
    rebates = [rebate(nth_name(name, n), 1, products[:1], wanted) for n, wanted in enumerate(rebate_conditions)]
    return contract("acme", tiers, rebates, name)


def check_even_group():
    sold = [("acme", ACME), ("bolt", BOLT[:SWITCHED])]
    put_catalog(HOSPITALS, {"suture": "sutures"}, {
        key: product("suture", supplier) for supplier, keys in sold for key in keys
    })

    # A contract has 514 lines, and moving anything loses every tier but the first, and every rebate.
    conditions = [volume(ACME[1_000 + n:][:size], 1) for n, size in enumerate(VOLUME_SIZES)] + [SOLE_SUPPLIER]
    put_all("/catalog/contracts", [
        (f"acme-{n}", acme_contract(n, "\x01" * 200, [conditions] * 9, [conditions] * 10)) for n in range(CONTRACTS)
    ] + [("bolt", one_tier_contract("bolt", BOLT[:SWITCHED], 9))])
    put_all("/demand", [(hospital, {"units": dict.fromkeys(ACME[:3_000], 10_000)}) for hospital in HOSPITALS])

    # Each percent moves a pack of each product, which saves 1.00. 300 products each had a rebate of
    # 10% on 1,000.00 at each hospital.
    swept = sweep(SWITCHES)
    expected = [0] + [200 * (300 * 100 - SWITCHED * n) for n in range(1, 101)]
    assert [step["net_change"] for step in swept["steps"]] == expected
    assert swept["safe_percent"] == 0 and len(swept["first_lost"]) == 19 * CONTRACTS


def check_scattered_group():
    rng = Random(7)

    def conditions(can_be_met=True):
        last = SOLE_SUPPLIER if can_be_met else volume(rng.sample(ACME, 1), 1_000_000_000_000)
        return [volume(rng.sample(ACME, size), 1) for size in VOLUME_SIZES] + [last]

    def terms(number):
        tier_conditions = [conditions() for _ in range(9)]
        return acme_contract(number, LONGEST_NAME, tier_conditions, [conditions(n < 2) for n in range(10)])

    def demand():
        needed = ACME[:SWITCHED] + rng.sample(ACME[SWITCHED:], 5_000 - SWITCHED)
        return {"units": {key: rng.randint(1, 100_000) for key in needed}}

    items = [code("item", i) for i in range(len(ACME))]
    put_catalog(HOSPITALS, dict.fromkeys(items, "sutures"), {
        key: product(item, supplier, usable_units=rng.randint(50, 100))
        for supplier, keys in [("acme", ACME), ("bolt", BOLT)] for key, item in zip(keys, items)
    }, name=LONGEST_NAME)
    offer = one_tier_contract("bolt", BOLT, 9, name=LONGEST_NAME)
    put_all("/catalog/contracts", [(code("contract", n), terms(n)) for n in range(CONTRACTS)] + [("bolt", offer)])
    put_all("/demand", [(hospital, demand()) for hospital in HOSPITALS])

    whole = trial(SWITCHES)
    steps = sweep(SWITCHES, max_seconds=120)["steps"]
    assert [step["percent"] for step in steps] == list(range(101))
    assert steps[100]["net_change"] == whole["net_change"]


for check in [check_even_group, check_scattered_group]:
    with new_server():
        check()
