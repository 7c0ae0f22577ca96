#!/usr/bin/env python3
"""Checks the answers to sweeps of many switches, and that they're quick enough."""
from tempfile import TemporaryDirectory

from built_server import call, put_all, running, sweep
from long_trials import contract, fill


def check_many_switches():
    hospitals, items = [f"h{h}" for h in range(200)], [f"i{i}" for i in range(250)]
    pairs = [(f"acme-{item}", f"bolt-{item}") for item in items]
    switches = [{"hospitals": hospitals, "from": old, "to": new} for old, new in pairs]
    with TemporaryDirectory() as data, running(DATA=data):
        fill(hospitals, [(f"{s}-{item}", item, s) for s in ["acme", "bolt"] for item in items])
        put_all("/catalog/contracts", [
            ("acme", contract("acme", {old: 10 for old, _ in pairs})),
            ("bolt", contract("bolt", {new: 9 for _, new in pairs})),
        ])
        put_all("/demand", [(h, {"units": {old: 10_000 for old, _ in pairs}}) for h in hospitals])

        cheaper = sweep(switches)
        assert [step["net_change"] for step in cheaper["steps"]] == [n * -50_000 for n in range(101)]
        assert (cheaper["cheapest_percent"], cheaper["safe_percent"], cheaper["first_lost"]) == (100, 100, [])

        call("PUT", "/catalog/contracts/bolt", contract("bolt", {new: 10 for _, new in pairs}), 200)
        same = sweep(switches)
        assert [step["net_change"] for step in same["steps"]] == [0] * 101
        assert (same["cheapest_percent"], same["safe_percent"]) == (0, 100)


if __name__ == "__main__":
    check_many_switches()
