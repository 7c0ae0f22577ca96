#!/usr/bin/env python3
"""Checks that a trial is answered or refused as too_large, however much one switch affects."""
import json
import time
from dataclasses import dataclass
from decimal import Decimal

from support.rows import code, nth_name
from support.server import call, put_all, running, sweep

HOSPITALS, CONTRACTS, PACKS = 200, 1_999, 1_000
PRODUCTS = [code("acme", i) for i in range(CONTRACTS * 10)]
NAMED = {"name": "n" * 200}

# Every hospital needs the first product, and a quarter of the rest.
QUARTERS = [PRODUCTS[:1] + PRODUCTS[1 + quarter::4] for quarter in range(4)]

SWITCH = {"hospitals": [code("hospital", 0)], "from": PRODUCTS[0], "to": "bolt"}

# The one switch breaks this condition, and nothing meets the other.
SOLE_SUPPLIER = {"type": "share", "category": code("category", 0), "min_percent": 100}
UNMET = {"type": "share", "category": code("category", 2), "min_percent": 100}


@dataclass
class Shape:
    """The terms of each of Acme's first `count` contracts. The rest have just their list prices."""
    count: int
    tiers: int = 1
    tier_conditions: tuple = (SOLE_SUPPLIER,)
    rebates: int = 0
    rebate_conditions: tuple = (SOLE_SUPPLIER,)
    rebated_products: int = 10
    name: str = NAMED["name"]


def contract(number, shape):
    if number >= shape.count:
        shape = Shape(0)
    products = PRODUCTS[number * 10:][:10]
    tiers = [
        {
            "name": nth_name(shape.name, n),
            "conditions": shape.tier_conditions if n else [],
            "prices": dict.fromkeys(products, 20 - n),
        }
        for n in range(shape.tiers)
    ]
    rebated = products[:shape.rebated_products]
    rebates = [
        {"name": nth_name(shape.name, n), "conditions": shape.rebate_conditions, "percent": 1, "products": rebated}
        for n in range(shape.rebates)
    ]
    return {"name": shape.name, "supplier": "acme", "tiers": tiers, "rebates": rebates}


def contracts(shape):
    return [(code("contract", n), contract(n, shape)) for n in range(CONTRACTS)]


def fill():
    pack = {**NAMED, "pack_size": 1_000_000, "usable_units": 1_000_000}
    put_all("/catalog/suppliers", [("acme", NAMED), ("bolt", NAMED)])
    put_all("/catalog/hospitals", [(code("hospital", h), NAMED) for h in range(HOSPITALS)])
    put_all("/catalog/categories", [(code("category", i), NAMED) for i in range(3)])
    put_all("/catalog/items", [(code("item", i), {**NAMED, "category": code("category", i)}) for i in range(2)])
    put_all("/catalog/products", [
        (product, {**pack, "item": code("item", min(i, 1)), "supplier": "acme"})
        for i, product in enumerate(PRODUCTS)
    ] + [("bolt", {**pack, "item": code("item", 0), "supplier": "bolt"})])
    offer = {**NAMED, "supplier": "bolt", "tiers": [{**NAMED, "conditions": [], "prices": {"bolt": 20}}]}
    put_all("/catalog/contracts", contracts(Shape(0)) + [("bolt", offer)])
    put_all("/demand", [
        (code("hospital", h), {"units": dict.fromkeys(QUARTERS[h % 4], PACKS * 1_000_000)})
        for h in range(HOSPITALS)
    ])


def try_switch(shape, status):
    put_all("/catalog/contracts", contracts(shape), 200)
    began = time.monotonic()
    text = call("POST", "/trials", {"name": "Large", "switches": [SWITCH]}, status)
    print(f"{len(text)} bytes in {time.monotonic() - began:.1f} s")
    return json.loads(text, parse_float=Decimal)


def check_every_contract_affected():
    # Nearly 100,000 lines. Every pack goes up from 11.00 to 20.00.
    fits = Shape(CONTRACTS, tiers=10, rebates=10, rebate_conditions=(SOLE_SUPPLIER, UNMET))
    packs = sum(len(QUARTERS[h % 4]) * PACKS for h in range(HOSPITALS))
    assert try_switch(fits, 201)["net_change"] == packs * 9
    assert sweep([SWITCH])["steps"][100]["net_change"] == packs * 9

    # With these rebates earned, the hospitals' shares would take four million lines.
    assert try_switch(Shape(CONTRACTS, tiers=10, rebates=10), 422)["error"] == "too_large"
    assert sweep([SWITCH], 422)["error"] == "too_large"


if __name__ == "__main__":
    with running():
        fill()
        check_every_contract_affected()
