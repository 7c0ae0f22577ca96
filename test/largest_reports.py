#!/usr/bin/env python3
"""Checks that a trial is answered or refused as too_large, however much one switch affects.

slow/report_sizes.py tries more ways for a report to grow.
"""
from support.linked_contracts import (
    CONTRACTS, MOST_NAMES, ONE_SWITCH, PRODUCTS, Shape, packs_of, put_linked_contracts_group, try_shape,
)
from support.server import new_server, sweep

with new_server():
    put_linked_contracts_group()

    # Every pack goes up from 11.00 to 20.00.
    assert try_shape(MOST_NAMES)["net_change"] == packs_of(PRODUCTS) * 9
    assert sweep(ONE_SWITCH)["steps"][100]["net_change"] == packs_of(PRODUCTS) * 9

    # With these rebates earned, the hospitals' shares would take four million lines.
    assert try_shape(Shape(CONTRACTS, tiers=10, rebates=10), 422)["error"] == "too_large"
    assert sweep(ONE_SWITCH, 422)["error"] == "too_large"
