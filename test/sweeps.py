#!/usr/bin/env python3
"""Checks the answers to large sweeps, and the limits on them."""
from support.many_switches import STEP_CHANGES, SWITCHES, offer, put_many_switches_group
from support.portfolio import ONE_SWITCH, PORTFOLIO, pad_terms, put_portfolio_group
from support.server import call, new_server, sweep


def check_many_switches():
    put_many_switches_group()

    cheaper = sweep(SWITCHES)
    assert [step["net_change"] for step in cheaper["steps"]] == STEP_CHANGES
    assert (cheaper["cheapest_percent"], cheaper["safe_percent"], cheaper["first_lost"]) == (100, 100, [])

    call("PUT", "/catalog/contracts/bolt", offer("bolt", 10), 200)
    same = sweep(SWITCHES)
    assert [step["net_change"] for step in same["steps"]] == [0] * 101
    assert (same["cheapest_percent"], same["safe_percent"]) == (0, 100)


def check_limits():
    needed = PORTFOLIO[:21]
    put_portfolio_group(needed)

    # A person who can't save another trial can still sweep.
    proposal = {"name": "T", "switches": ONE_SWITCH}
    for _ in range(1_000):
        call("POST", "/trials", proposal)
    call("POST", "/trials", proposal, 409)

    pad_terms(needed, 1_000_000)
    assert sweep(ONE_SWITCH)["safe_percent"] == 99
    pad_terms(needed, 1_000_001)
    assert sweep(ONE_SWITCH, 422)["error"] == "too_large"


for check in [check_many_switches, check_limits]:
    with new_server():
        check()
