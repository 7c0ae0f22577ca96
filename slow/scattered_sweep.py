#!/usr/bin/env python3
"""Sweeps a group that's near every limit at once, and whose thresholds count products at random.

It's too slow for the gate. Run `stet build`, and then:
    PROGRAM=tmp/main PORT=8099 DATA=$(mktemp -d) slow/scattered_sweep.py
"""
import json
import sys
from decimal import Decimal
from itertools import product
from pathlib import Path
from random import Random
from string import ascii_lowercase

sys.path.insert(0, str(Path(__file__).parent.parent / "test"))
from built_server import call, code, nth_name, put_all, running, sweep

HOSPITALS = ["".join(letters) for letters in product(ascii_lowercase, repeat=2)][:200]
ITEMS = [code("item", i) for i in range(19_000)]
ACME, BOLT = [code("acme", i) for i in range(19_000)], [code("bolt", i) for i in range(1_000)]
CONTRACTS, SWITCHED = 1_900, 750
NAME = "n" * 200
NAMED = {"name": NAME}
rng = Random(7)


def volume(product_count, min_units):
    return {"type": "volume", "products": rng.sample(ACME, product_count), "min_units": min_units}


def conditions(can_be_met=True):
    share = {"type": "share", "category": "sutures", "min_percent": 100}
    last = share if can_be_met else volume(1, 1_000_000_000_000)
    return [volume(2 if n < 7 else 1, 1) for n in range(9)] + [last]


def tiered(number):
    products = ACME[number * 10:][:10]
    tiers = [
        {"name": nth_name(NAME, n), "conditions": conditions() if n else [], "prices": dict.fromkeys(products, 10)}
        for n in range(10)
    ]
    rebates = [
        {"name": nth_name(NAME, n), "conditions": conditions(n < 2), "percent": 1, "products": products[:1]}
        for n in range(10)
    ]
    return {**NAMED, "supplier": "acme", "tiers": tiers, "rebates": rebates}


def demand():
    needed = ACME[:SWITCHED] + rng.sample(ACME[SWITCHED:], 5_000 - SWITCHED)
    return {"units": {product: rng.randint(1, 100_000) for product in needed}}


def fill():
    put_all("/catalog/hospitals", [(hospital, NAMED) for hospital in HOSPITALS])
    put_all("/catalog/suppliers", [("acme", NAMED), ("bolt", NAMED)])
    put_all("/catalog/categories", [("sutures", NAMED)])
    put_all("/catalog/items", [(item, {**NAMED, "category": "sutures"}) for item in ITEMS])
    pack = {**NAMED, "pack_size": 100}
    put_all("/catalog/products", [
        (product, {**pack, "item": item, "supplier": supplier, "usable_units": rng.randint(50, 100)})
        for supplier, products in [("acme", ACME), ("bolt", BOLT)] for product, item in zip(products, ITEMS)
    ])
    offer = {**NAMED, "supplier": "bolt", "tiers": [{**NAMED, "conditions": [], "prices": dict.fromkeys(BOLT, 9)}]}
    put_all("/catalog/contracts", [(code("contract", n), tiered(n)) for n in range(CONTRACTS)] + [("bolt", offer)])
    put_all("/demand", [(hospital, demand()) for hospital in HOSPITALS])


if __name__ == "__main__":
    with running():
        fill()
        switches = [{"hospitals": HOSPITALS, "from": old, "to": new} for old, new in zip(ACME[:SWITCHED], BOLT)]
        trial = json.loads(call("POST", "/trials", {**NAMED, "switches": switches}), parse_float=Decimal)
        steps = sweep(switches, max_seconds=120)["steps"]
        assert [step["percent"] for step in steps] == list(range(101))
        assert steps[100]["net_change"] == trial["net_change"]
