#!/usr/bin/env python3
"""Fills the built server to its limits, and checks the answers to the largest trials and sweeps."""
from concurrent.futures import ThreadPoolExecutor

from support.rows import LONGEST_NAME, code, contract, product, put_catalog, rebate, share, switches, tier, volume
from support.server import call, new_server, put_all, read_json, saved_trial, sweep, trial

HOSPITALS = [code("hospital", h) for h in range(200)]
ITEMS, NEEDED_ITEMS, ITEMS_PER_CONTRACT = 10_000, 5_000, 10


def full_contract(supplier, first):
    products = [code(supplier, i) for i in range(first, first + ITEMS_PER_CONTRACT)]
    conditions = [share(code("category", first), 80)] + [volume(products[:1], 1)] * 9
    tiers = [tier(f"T{n}", dict.fromkeys(products, 19 - n), conditions if n else []) for n in range(10)]
    percent = 2 if supplier == "acme" else 1
    return contract(supplier, tiers, [rebate(f"R{n}", percent, products, conditions) for n in range(10)], "C")


def put_largest_group():
    suppliers, firsts = ["acme", "bolt"], range(0, ITEMS, ITEMS_PER_CONTRACT)
    items = {code("item", i): code("category", i - i % ITEMS_PER_CONTRACT) for i in range(ITEMS)}
    products = {code(s, i): product(code("item", i), s, 1_000_000) for s in suppliers for i in range(ITEMS)}
    put_catalog(HOSPITALS, items, products, name=LONGEST_NAME)
    put_all("/catalog/contracts", [(code(s, i), full_contract(s, i)) for s in suppliers for i in firsts])
    demand = {"units": {code("acme", i): 1_000_000_000 for i in range(NEEDED_ITEMS)}}
    put_all("/demand", [(hospital, demand) for hospital in HOSPITALS])


def to_bolt(hospitals, item_count):
    return switches(hospitals, [(code("acme", i), code("bolt", i)) for i in range(item_count)])


def check_refusals():
    call("PUT", "/catalog/hospitals/one-more", {"name": LONGEST_NAME}, 507)
    call("DELETE", f"/catalog/products/{code('bolt', 0)}", status=409)


def check_trials():
    # Each hospital buys 1,000 packs of an item at 10.00, and gets back 10% in place of 20%.
    for item_count in [10, 70]:
        tried = trial(to_bolt(HOSPITALS, item_count))
        assert tried["net_change"] == len(HOSPITALS) * item_count * 1_000, tried["net_change"]
        assert saved_trial(tried) == tried

    # One hospital alone earns nothing from Bolt, so it pays 19.00 in place of a net 8.00.
    with ThreadPoolExecutor(3) as pool:
        for tried in pool.map(trial, [to_bolt(HOSPITALS[:1], 350)] * 3):
            assert tried["net_change"] == 350 * 11_000, tried["net_change"]

    # About as many switches as fit in a request.
    tried = trial(to_bolt(HOSPITALS[:1], 4_000))
    assert tried["net_change"] == 4_000 * 11_000 and tried["report"]["shortened"], tried["net_change"]


def check_sweeps():
    """Sweeps 10 products at every hospital, as 10 switches and as one for each hospital and product."""
    for groups in [[HOSPITALS], [[hospital] for hospital in HOSPITALS]]:
        swept = sweep([switch for group in groups for switch in to_bolt(group, 10)], max_seconds=10)

        # Net of rebates, a pack is 8.00 from Acme or 9.00 from Bolt with 80% of the category, and
        # otherwise 19.00.
        for n, step in enumerate(swept["steps"]):
            cost = (100 - n) * (8 if n <= 20 else 19) + n * (9 if n >= 80 else 19)
            assert step == {
                "percent": n,
                "net_change": len(HOSPITALS) * 10 * 10 * (cost - 800),
                "gained_count": 19 if n >= 80 else 0,
                "lost_count": 19 if n > 20 else 0,
            }, step
        assert (swept["cheapest_percent"], swept["safe_percent"], len(swept["first_lost"])) == (0, 20, 19)


def check_largest_contract():
    terms = full_contract("bolt", 0)
    products = [code("bolt", i) for i in range(ITEMS)]
    terms["tiers"][1]["conditions"] = [volume(products[:count], 1) for count in [ITEMS, 4_500]]
    call("PUT", f"/catalog/contracts/{code('bolt', 0)}", terms, 200)
    assert read_json(call("GET", "/catalog/contracts?limit=200", status=200))["next"]
    assert trial(to_bolt(HOSPITALS, 10))["net_change"] == len(HOSPITALS) * 10 * 1_000


def check_affiliates():
    """Marks every hospital but the last, and then that one too."""
    *affiliates, member = HOSPITALS
    marked = {"name": "n", "affiliate": True}
    put_all("/catalog/hospitals", [(hospital, marked) for hospital in affiliates], 200)
    changes = trial(to_bolt(HOSPITALS, 70))["report"]["hospitals"]
    assert changes.pop(member)["net_change"] == len(HOSPITALS) * 70 * 1_000
    assert all(paid["rebates"] == {"before": 0, "after": 0} for paid in changes.values())

    # With no rebates, both suppliers' packs cost 10.00 at their best tiers.
    call("PUT", f"/catalog/hospitals/{member}", marked, 200)
    assert trial(to_bolt(HOSPITALS, 70))["net_change"] == 0
    assert sweep(to_bolt(HOSPITALS, 10), max_seconds=10)["steps"][100]["net_change"] == 0


with new_server():
    put_largest_group()
    check_refusals()
    check_trials()
    check_sweeps()
    check_largest_contract()
    check_affiliates()
