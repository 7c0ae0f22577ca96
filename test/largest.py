#!/usr/bin/env python3
"""Fills the built server to its limits, and checks the answers to the largest trials and sweeps."""
import json
import time
from concurrent.futures import ThreadPoolExecutor
from decimal import Decimal

from support.rows import code
from support.server import call, put_all, running, sweep

HOSPITALS, ITEMS, NEEDED_ITEMS, ITEMS_PER_CONTRACT = 200, 10_000, 5_000, 10


def contract(supplier, first):
    products = [code(supplier, i) for i in range(first, first + ITEMS_PER_CONTRACT)]
    share = {"type": "share", "category": code("category", first), "min_percent": 80}
    conditions = [share] + [{"type": "volume", "products": products[:1], "min_units": 1}] * 9
    tiers = [
        {"name": f"T{n}", "conditions": conditions if n else [], "prices": dict.fromkeys(products, 19 - n)}
        for n in range(10)
    ]
    percent = 2 if supplier == "acme" else 1
    rebates = [
        {"name": f"R{n}", "conditions": conditions, "percent": percent, "products": products}
        for n in range(10)
    ]
    return {"name": "C", "supplier": supplier, "tiers": tiers, "rebates": rebates}


def fill():
    named, suppliers = {"name": "n" * 200}, ["acme", "bolt"]
    pack = {**named, "pack_size": 1_000_000, "usable_units": 1_000_000}
    firsts = range(0, ITEMS, ITEMS_PER_CONTRACT)
    put_all("/catalog/suppliers", [(s, named) for s in suppliers])
    put_all("/catalog/hospitals", [(code("hospital", h), named) for h in range(HOSPITALS)])
    put_all("/catalog/categories", [(code("category", i), named) for i in firsts])
    put_all("/catalog/items", [
        (code("item", i), {**named, "category": code("category", i - i % ITEMS_PER_CONTRACT)})
        for i in range(ITEMS)
    ])
    put_all("/catalog/products", [
        (code(s, i), {**pack, "item": code("item", i), "supplier": s})
        for s in suppliers for i in range(ITEMS)
    ])
    put_all("/catalog/contracts", [(code(s, i), contract(s, i)) for s in suppliers for i in firsts])
    demand = {"units": {code("acme", i): 1_000_000_000 for i in range(NEEDED_ITEMS)}}
    put_all("/demand", [(code("hospital", h), demand) for h in range(HOSPITALS)])
    call("PUT", "/catalog/hospitals/one-more", named, 507)
    call("DELETE", f"/catalog/products/{code('bolt', 0)}", status=409)


def try_switch(hospital_count, item_count, status):
    hospitals = [code("hospital", h) for h in range(hospital_count)]
    switches = [
        {"hospitals": hospitals, "from": code("acme", i), "to": code("bolt", i)}
        for i in range(item_count)
    ]
    began = time.monotonic()
    text = call("POST", "/trials", {"name": "Large", "switches": switches}, status)
    print(f"{item_count} switches: {len(text)} bytes in {time.monotonic() - began:.1f} s")
    return json.loads(text, parse_float=Decimal)


def check_trials():
    # Each hospital buys 1,000 packs of an item at 10.00, and gets back 10% in place of 20%.
    for item_count in [10, 70]:
        trial = try_switch(HOSPITALS, item_count, 201)
        assert trial["net_change"] == HOSPITALS * item_count * 1_000, trial["net_change"]
        saved = call("GET", f"/trials/{trial['id']}", status=200)
        assert json.loads(saved, parse_float=Decimal) == trial

    # One hospital alone earns nothing from Bolt, so it pays 19.00 in place of a net 8.00.
    with ThreadPoolExecutor(3) as pool:
        for trial in pool.map(lambda _: try_switch(1, 350, 201), range(3)):
            assert trial["net_change"] == 350 * 11_000, trial["net_change"]

    # About as many switches as fit in a request.
    trial = try_switch(1, 4_000, 201)
    assert trial["net_change"] == 4_000 * 11_000 and trial["report"]["shortened"], trial["net_change"]


def check_sweeps():
    """Sweeps 10 products at every hospital, as 10 switches and as one for each hospital and product."""
    hospitals = [code("hospital", h) for h in range(HOSPITALS)]
    for groups in [[hospitals], [[hospital] for hospital in hospitals]]:
        swept = sweep([
            {"hospitals": group, "from": code("acme", i), "to": code("bolt", i)}
            for group in groups for i in range(10)
        ], max_seconds=10)

        # Net of rebates, a pack is 8.00 from Acme or 9.00 from Bolt with 80% of the category, and
        # otherwise 19.00.
        for n, step in enumerate(swept["steps"]):
            cost = (100 - n) * (8 if n <= 20 else 19) + n * (9 if n >= 80 else 19)
            assert step == {
                "percent": n,
                "net_change": HOSPITALS * 10 * 10 * (cost - 800),
                "gained_count": 19 if n >= 80 else 0,
                "lost_count": 19 if n > 20 else 0,
            }, step
        assert (swept["cheapest_percent"], swept["safe_percent"], len(swept["first_lost"])) == (0, 20, 19)


def check_largest_contract():
    terms = contract("bolt", 0)
    products = [code("bolt", i) for i in range(ITEMS)]
    terms["tiers"][1]["conditions"] = [
        {"type": "volume", "products": products[:count], "min_units": 1} for count in [ITEMS, 4_500]
    ]
    call("PUT", f"/catalog/contracts/{code('bolt', 0)}", terms, 200)
    assert json.loads(call("GET", "/catalog/contracts?limit=200", status=200))["next"]
    assert try_switch(HOSPITALS, 10, 201)["net_change"] == HOSPITALS * 10 * 1_000


def check_affiliates():
    """Marks every hospital but the last, and then that one too."""
    *affiliates, member = [code("hospital", h) for h in range(HOSPITALS)]
    marked = {"name": "n", "affiliate": True}
    put_all("/catalog/hospitals", [(hospital, marked) for hospital in affiliates], 200)
    changes = try_switch(HOSPITALS, 70, 201)["report"]["hospitals"]
    assert changes.pop(member)["net_change"] == HOSPITALS * 70 * 1_000
    assert all(paid["rebates"] == {"before": 0, "after": 0} for paid in changes.values())

    # With no rebates, both suppliers' packs cost 10.00 at their best tiers.
    call("PUT", f"/catalog/hospitals/{member}", marked, 200)
    assert try_switch(HOSPITALS, 70, 201)["net_change"] == 0
    swept = sweep([
        {"hospitals": affiliates + [member], "from": code("acme", i), "to": code("bolt", i)}
        for i in range(10)
    ], max_seconds=10)
    assert swept["steps"][100]["net_change"] == 0


with running():
    fill()
    check_trials()
    check_sweeps()
    check_largest_contract()
    check_affiliates()
