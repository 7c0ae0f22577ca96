#!/usr/bin/env python3
"""Runs a sweep that's near the limit on its body and the limit on its lines at once.

It's too slow for the gate. Run `stet build`, and then:
    PROGRAM=tmp/main PORT=8099 DATA=$(mktemp -d) slow/largest_sweep.py
"""
import sys
from itertools import product
from pathlib import Path
from string import ascii_lowercase

sys.path.insert(0, str(Path(__file__).parent.parent / "test"))
from built_server import call, code, nth_name, put_all, running, sweep
from long_trials import contract, fill

# Short ids fit the most hospitals in a body, and long ones are the slowest to look up.
HOSPITALS = ["".join(letters) for letters in product(ascii_lowercase, repeat=2)][:200]
ACME, BOLT = [code("acme", i) for i in range(19_000)], [code("bolt", i) for i in range(750)]
CONTRACTS, NAME = 1_900, "\x01" * 200


def tiered(number):
    """It has 514 lines, and moving anything loses every tier but the first, and every rebate."""
    products = ACME[number * 10:][:10]
    volumes = [
        {"type": "volume", "products": ACME[1_000 + n:][:2 if n < 7 else 1], "min_units": 1}
        for n in range(9)
    ]
    conditions = volumes + [{"type": "share", "category": "sutures", "min_percent": 100}]
    tiers = [
        {"name": nth_name(NAME, n), "conditions": conditions if n else [], "prices": dict.fromkeys(products, 10)}
        for n in range(10)
    ]
    rebates = [
        {"name": nth_name(NAME, n), "conditions": conditions, "percent": 1, "products": products[:1]}
        for n in range(10)
    ]
    return {"name": NAME, "supplier": "acme", "tiers": tiers, "rebates": rebates}


with running():
    fill(HOSPITALS, [(p, "suture", "acme") for p in ACME] + [(p, "suture", "bolt") for p in BOLT])
    put_all("/catalog/contracts", [(f"acme-{n}", tiered(n)) for n in range(CONTRACTS)])
    call("PUT", "/catalog/contracts/bolt", contract("bolt", dict.fromkeys(BOLT, 9)))
    put_all("/demand", [(h, {"units": dict.fromkeys(ACME[:3_000], 10_000)}) for h in HOSPITALS])

    swept = sweep([{"hospitals": HOSPITALS, "from": old, "to": new} for old, new in zip(ACME, BOLT)])

    # Each percent moves a pack of each product, which saves 1.00. 300 products each had a rebate of
    # 10% on 1,000.00 at each hospital.
    expected = [0] + [200 * (300 * 100 - 750 * n) for n in range(1, 101)]
    assert [step["net_change"] for step in swept["steps"]] == expected
    assert swept["safe_percent"] == 0 and len(swept["first_lost"]) == 19 * CONTRACTS
