#!/usr/bin/env python3
"""Checks that a trial whose full report would be too long is answered with a shortened one."""
import json
from decimal import Decimal
from itertools import islice
from tempfile import TemporaryDirectory

from support.server import call, put_all, running

NAMED = {"name": "N"}
PORTFOLIO = [str(n) for n in range(2_000)]
SHORT_FIELDS = ["name", "costs", "tier"]


def fill(hospitals, products):
    """Each product is its id, its item and its supplier."""
    pack = {**NAMED, "pack_size": 100, "usable_units": 100}
    items = {item for _, item, _ in products}
    put_all("/catalog/hospitals", [(hospital, NAMED) for hospital in hospitals])
    put_all("/catalog/suppliers", [("acme", NAMED), ("bolt", NAMED)])
    put_all("/catalog/categories", [("sutures", NAMED)])
    put_all("/catalog/items", [(item, {**NAMED, "category": "sutures"}) for item in items])
    put_all("/catalog/products", [
        (product, {**pack, "item": item, "supplier": supplier}) for product, item, supplier in products
    ])


def contract(supplier, prices, rebates=()):
    tier = {"name": "List", "conditions": [], "prices": prices}
    return {**NAMED, "supplier": supplier, "tiers": [tier], "rebates": rebates}


def try_switches(hospitals, pairs, status=201):
    switches = [{"hospitals": hospitals, "from": old, "to": new} for old, new in pairs]
    text = call("POST", "/trials", {**NAMED, "switches": switches}, status)
    return json.loads(text, parse_float=Decimal)


def check_form(report, shortened, contract_count):
    fields = SHORT_FIELDS + ([] if shortened else ["tiers", "rebates", "changed_orders"])
    assert report["shortened"] is shortened
    assert [list(part) for part in report["contracts"].values()] == [fields] * contract_count


def check_many_switches():
    hospitals, items = [f"h{h}" for h in range(200)], [f"i{i}" for i in range(250)]
    pairs = [(f"acme-{item}", f"bolt-{item}") for item in items]
    with TemporaryDirectory() as data:
        with running(DATA=data):
            fill(hospitals, [(f"{s}-{item}", item, s) for s in ["acme", "bolt"] for item in items])
            put_all("/catalog/contracts", [
                ("acme", contract("acme", {old: 10 for old, _ in pairs})),
                ("bolt", contract("bolt", {new: 9 for _, new in pairs})),
            ])
            put_all("/demand", [(h, {"units": {old: 100 for old, _ in pairs}}) for h in hospitals])

            most, whole = try_switches(hospitals, pairs[:249]), try_switches(hospitals, pairs)
            assert (most["net_change"], whole["net_change"]) == (-49_800, -50_000)
            check_form(most["report"], False, 2)
            check_form(whole["report"], True, 2)
            changes = {h: paid["net_change"] for h, paid in whole["report"]["hospitals"].items()}
            assert changes == dict.fromkeys(hospitals, -250)

        with running(DATA=data):
            saved = call("GET", f"/trials/{whole['id']}", status=200)
            assert json.loads(saved, parse_float=Decimal) == whole


def fill_portfolio(needed):
    fill(["h"], [(product, "suture", "acme") for product in PORTFOLIO] + [("bolt", "suture", "bolt")])
    call("PUT", "/catalog/contracts/bolt", contract("bolt", {"bolt": 9}))
    call("PUT", "/demand/h", {"units": dict.fromkeys(needed, 100)})


def rebated(product, conditions_by_rebate):
    rebates = [
        {"name": f"R{n}", "percent": 1, "products": [product], "conditions": conditions}
        for n, conditions in enumerate(conditions_by_rebate)
    ]
    return contract("acme", {product: 10}, rebates)


def check_one_switch():
    needed = PORTFOLIO[:12]
    volume = {"type": "volume", "products": PORTFOLIO, "min_units": 1_200}
    with TemporaryDirectory() as data, running(DATA=data):
        fill_portfolio(needed)
        put_all("/catalog/contracts", [(product, rebated(product, [[volume]] * 5)) for product in needed])

        trial = try_switches(["h"], [(needed[0], "bolt")])
        assert trial["net_change"] == 5
        check_form(trial["report"], True, 13)
        assert trial["report"]["lost"] == [
            {"contract": product, "kind": "rebate", "name": f"R{n}"}
            for product in sorted(needed) for n in range(5)
        ]


def try_with_lines(needed, line_count, status=201):
    """Pads each threshold with products that nobody buys, which adds lines and changes no figure."""
    # Each of Acme's contracts has a tier, 5 rebates, 5 shares and 50 thresholds. Bolt's has a tier,
    # and two orders change.
    product_count, threshold_count = line_count - 61 * len(needed) - 3, 50 * len(needed)
    volumes = (
        {"type": "volume", "products": PORTFOLIO[:size], "min_units": 100 * len(needed)}
        for size in [(product_count + n) // threshold_count for n in range(threshold_count)]
    )
    put_all("/catalog/contracts", [
        (product, rebated(product, [list(islice(volumes, 10)) for _ in range(5)])) for product in needed
    ], 200)
    return try_switches(["h"], [(needed[0], "bolt")], status)


def check_exact_limits():
    needed = PORTFOLIO[:21]
    with TemporaryDirectory() as data, running(DATA=data):
        fill_portfolio(needed)
        put_all("/catalog/contracts", [(product, rebated(product, [])) for product in needed])

        full = try_with_lines(needed, 100_000)["report"]
        check_form(full, False, 22)
        assert full["total"]["net_change"] == Decimal("9.50") and len(full["lost"]) == 105

        contracts = {
            key: {field: part[field] for field in SHORT_FIELDS} for key, part in full["contracts"].items()
        }
        for line_count in [100_001, 2_000_000]:
            short = try_with_lines(needed, line_count)["report"]
            assert short == {**full, "shortened": True, "contracts": contracts}

        assert try_with_lines(needed, 2_000_001, 422)["error"] == "too_large"


if __name__ == "__main__":
    check_many_switches()
    check_one_switch()
    check_exact_limits()
