#!/usr/bin/env python3
"""Grows a report in each way that it can grow, to just under the limit and then far past it.

It takes a few minutes, so the gate leaves it out. Run `stet build`, and then:
    PROGRAM=tmp/main PORT=8099 DATA=$(mktemp -d) slow/report_sizes.py
"""
import sys
from dataclasses import replace
from pathlib import Path

sys.path.insert(0, str(Path(__file__).parent.parent / "test"))
from built_server import running
from largest_reports import (
    CONTRACTS, HOSPITALS, PACKS, PRODUCTS, QUARTERS, SOLE_SUPPLIER, UNMET, Shape, fill, try_switch,
)

PORTFOLIO = {"type": "volume", "products": PRODUCTS[:4_999], "min_units": 1}
MOST_NAMES = Shape(CONTRACTS, tiers=10, rebates=10, rebate_conditions=(SOLE_SUPPLIER, UNMET))

# Each pair has a shape that fits in a report, and one that doesn't.
LIMITS = {
    "thresholds": (
        Shape(CONTRACTS, tiers=10, tier_conditions=(SOLE_SUPPLIER,) * 4),
        Shape(CONTRACTS, tiers=10, tier_conditions=(SOLE_SUPPLIER,) * 10, rebates=10,
              rebate_conditions=(UNMET,) * 10),
    ),
    "shares": (Shape(49, rebates=10), Shape(CONTRACTS, rebates=10)),
    "products in thresholds": (
        Shape(6, tiers=4, tier_conditions=(SOLE_SUPPLIER, PORTFOLIO)),
        Shape(600, tiers=4, tier_conditions=(SOLE_SUPPLIER, PORTFOLIO)),
    ),
    # In JSON, a quote takes two bytes and a control character takes six.
    "names": (replace(MOST_NAMES, name='"' * 200), replace(MOST_NAMES, name="\x01" * 200)),
}


def net_change(shape):
    """The switch loses every tier but the first, and every rebate that was earned."""
    affected = set(PRODUCTS[:shape.count * 10])
    packs = sum(len(affected.intersection(QUARTERS[h % 4])) * PACKS for h in range(HOSPITALS))
    percent_back = 0 if UNMET in shape.rebate_conditions else shape.rebates
    cents_before = packs * (21 - shape.tiers) * (100 - percent_back)
    return packs * 20 - cents_before // 100


with running():
    fill()
    for kind, (fits, too_large) in LIMITS.items():
        print(kind)
        assert try_switch(fits, 201)["net_change"] == net_change(fits)
        assert try_switch(too_large, 422)["error"] == "too_large"
