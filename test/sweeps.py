#!/usr/bin/env python3
"""Checks the answers to large sweeps, and the limits on them."""
from itertools import islice
from tempfile import TemporaryDirectory

from support.server import call, put_all, running, sweep
from long_trials import PORTFOLIO, contract, fill, fill_portfolio, rebated


def check_many_switches():
    hospitals, items = [f"h{h}" for h in range(200)], [f"i{i}" for i in range(250)]
    pairs = [(f"acme-{item}", f"bolt-{item}") for item in items]
    switches = [{"hospitals": hospitals, "from": old, "to": new} for old, new in pairs]
    with TemporaryDirectory() as data, running(DATA=data):
        fill(hospitals, [(f"{s}-{item}", item, s) for s in ["acme", "bolt"] for item in items])
        put_all("/catalog/contracts", [
            ("acme", contract("acme", {old: 10 for old, _ in pairs})),
            ("bolt", contract("bolt", {new: 9 for _, new in pairs})),
        ])
        put_all("/demand", [(h, {"units": {old: 10_000 for old, _ in pairs}}) for h in hospitals])

        cheaper = sweep(switches)
        assert [step["net_change"] for step in cheaper["steps"]] == [n * -50_000 for n in range(101)]
        assert (cheaper["cheapest_percent"], cheaper["safe_percent"], cheaper["first_lost"]) == (100, 100, [])

        call("PUT", "/catalog/contracts/bolt", contract("bolt", {new: 10 for _, new in pairs}), 200)
        same = sweep(switches)
        assert [step["net_change"] for step in same["steps"]] == [0] * 101
        assert (same["cheapest_percent"], same["safe_percent"]) == (0, 100)


ONE_SWITCH = [{"hospitals": ["h"], "from": PORTFOLIO[0], "to": "bolt"}]


def sweep_with_lines(needed, line_count, status=200):
    """Pads each threshold with products that nobody buys, which adds lines and changes no figure."""
    # Each of Acme's contracts has a tier, 5 rebates and 50 thresholds, and Bolt's has a tier.
    product_count, threshold_count = line_count - 56 * len(needed) - 1, 50 * len(needed)
    volumes = (
        {"type": "volume", "products": PORTFOLIO[:size], "min_units": 100 * len(needed)}
        for size in [(product_count + n) // threshold_count for n in range(threshold_count)]
    )
    put_all("/catalog/contracts", [
        (product, rebated(product, [list(islice(volumes, 10)) for _ in range(5)])) for product in needed
    ], 200)
    return sweep(ONE_SWITCH, status)


def check_limits():
    needed = PORTFOLIO[:21]
    with TemporaryDirectory() as data, running(DATA=data):
        fill_portfolio(needed)
        put_all("/catalog/contracts", [(product, rebated(product, [])) for product in needed])

        # A person who can't save another trial can still sweep.
        trial = {"name": "T", "switches": ONE_SWITCH}
        for _ in range(1_000):
            call("POST", "/trials", trial)
        call("POST", "/trials", trial, 409)

        assert sweep_with_lines(needed, 1_000_000)["safe_percent"] == 99
        assert sweep_with_lines(needed, 1_000_001, 422)["error"] == "too_large"


if __name__ == "__main__":
    check_many_switches()
    check_limits()
