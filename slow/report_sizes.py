#!/usr/bin/env python3
"""Grows a report in each way that it can grow, to just under each limit and then past them.

It takes a few minutes, so the gate leaves it out. Run `stet build`, and then:
    PROGRAM=tmp/main PORT=8099 slow/report_sizes.py
"""
import sys
from dataclasses import replace
from pathlib import Path

sys.path.insert(0, str(Path(__file__).parent.parent / "test"))
from support.linked_contracts import (
    CONTRACTS, MOST_NAMES, PRODUCTS, SOLE_SUPPLIER, UNMET, Shape, packs_of, put_linked_contracts_group, try_shape,
)
from support.rows import volume
from support.server import new_server

WIDE_VOLUME = volume(PRODUCTS[:4_999], 1)

# Every tier and rebate that can be lost is, so no shortened report is much longer than this.
MOST_LOSSES = Shape(CONTRACTS, tiers=10, rebates=10, rebated_products=1, name="\x01" * 200)


def volumes(product_count):
    return (volume(PRODUCTS[:product_count], 1),) * 9


def most_thresholds(product_count):
    return Shape(CONTRACTS, tiers=10, tier_conditions=volumes(product_count) + (SOLE_SUPPLIER,),
                 rebates=10, rebate_conditions=volumes(product_count) + (UNMET,))


CASES = [
    ("thresholds", "full", Shape(CONTRACTS, tiers=10, tier_conditions=(SOLE_SUPPLIER,) * 4)),
    ("thresholds", "shortened", Shape(CONTRACTS, tiers=10, tier_conditions=(SOLE_SUPPLIER,) * 10,
                                      rebates=10, rebate_conditions=(UNMET,) * 10)),
    ("thresholds", "shortened", most_thresholds(4)),
    ("thresholds", "refused", most_thresholds(5)),
    ("shares", "full", Shape(49, rebates=10)),
    ("shares", "shortened", Shape(989, rebates=10)),
    ("shares", "refused", Shape(CONTRACTS, rebates=10)),
    ("products", "full", Shape(6, tiers=4, tier_conditions=(SOLE_SUPPLIER, WIDE_VOLUME))),
    ("products", "shortened", Shape(133, tiers=4, tier_conditions=(WIDE_VOLUME, SOLE_SUPPLIER))),
    ("products", "refused", Shape(600, tiers=4, tier_conditions=(SOLE_SUPPLIER, WIDE_VOLUME))),
    # In JSON, a quote takes two bytes and a control character takes six.
    ("names", "full", replace(MOST_NAMES, name='"' * 200)),
    ("names", "shortened", replace(MOST_NAMES, name="\x01" * 200)),
    ("losses", "shortened", MOST_LOSSES),
    ("all at once", "shortened", replace(MOST_LOSSES, tier_conditions=volumes(1) + (SOLE_SUPPLIER,),
                                         rebate_conditions=volumes(2) + (SOLE_SUPPLIER,))),
]


def earned_rebates(shape):
    return 0 if UNMET in shape.rebate_conditions else shape.rebates


def check_answer(trial, shape):
    """The switch loses every tier but the first, and every rebate that was earned."""
    priced = PRODUCTS[:shape.count * 10]
    rebated = [product for at, product in enumerate(priced) if at % 10 < shape.rebated_products]
    price_before = 21 - shape.tiers
    rebates_before = packs_of(rebated) * price_before * earned_rebates(shape) // 100
    assert trial["net_change"] == packs_of(priced) * (20 - price_before) + rebates_before
    assert len(trial["report"]["lost"]) == shape.count * (shape.tiers - 1 + earned_rebates(shape))
    assert len(trial["report"]["contracts"]) == shape.count + 1


with new_server():
    put_linked_contracts_group()
    for kind, outcome, shape in CASES:
        print(kind, outcome)
        if outcome == "refused":
            assert try_shape(shape, 422)["error"] == "too_large"
            continue

        trial = try_shape(shape)
        check_answer(trial, shape)
        assert trial["report"]["shortened"] is (outcome == "shortened")
