#!/usr/bin/env python3
"""Checks that a trial whose full report would be too long is answered with a shortened one."""
from decimal import Decimal
from tempfile import TemporaryDirectory

from support.many_switches import HOSPITALS, SWITCHES, put_many_switches_group
from support.portfolio import ONE_SWITCH, PORTFOLIO, pad_terms, put_portfolio_group
from support.rows import volume
from support.server import new_server, running, saved_trial, trial

SHORT_FIELDS = ["name", "costs", "tier"]


def check_form(report, shortened, contract_count):
    fields = SHORT_FIELDS + ([] if shortened else ["tiers", "rebates", "changed_orders"])
    assert report["shortened"] is shortened
    assert [list(part) for part in report["contracts"].values()] == [fields] * contract_count


def check_many_switches():
    with TemporaryDirectory() as data:
        with running(DATA=data):
            put_many_switches_group(packs=1)
            most, whole = trial(SWITCHES[:249]), trial(SWITCHES)
            assert (most["net_change"], whole["net_change"]) == (-49_800, -50_000)
            check_form(most["report"], False, 2)
            check_form(whole["report"], True, 2)
            changes = {h: paid["net_change"] for h, paid in whole["report"]["hospitals"].items()}
            assert changes == dict.fromkeys(HOSPITALS, -250)

        with running(DATA=data):
            assert saved_trial(whole) == whole


def check_one_switch():
    needed = PORTFOLIO[:12]
    with new_server():
        put_portfolio_group(needed, [[volume(PORTFOLIO, 1_200)]] * 5)

        tried = trial(ONE_SWITCH)
        assert tried["net_change"] == 5
        check_form(tried["report"], True, 13)
        assert tried["report"]["lost"] == [
            {"contract": product, "kind": "rebate", "name": f"R{n}"}
            for product in sorted(needed) for n in range(5)
        ]


def check_exact_limits():
    needed = PORTFOLIO[:21]

    def try_with_lines(line_count, status=201):
        # Besides the terms, a report has 5 shares for each of Acme's contracts, and two changed orders.
        pad_terms(needed, line_count - 5 * len(needed) - 2)
        return trial(ONE_SWITCH, status)

    with new_server():
        put_portfolio_group(needed)

        full = try_with_lines(100_000)["report"]
        check_form(full, False, 22)
        assert full["total"]["net_change"] == Decimal("9.50") and len(full["lost"]) == 105

        contracts = {
            key: {field: part[field] for field in SHORT_FIELDS} for key, part in full["contracts"].items()
        }
        for line_count in [100_001, 2_000_000]:
            short = try_with_lines(line_count)["report"]
            assert short == {**full, "shortened": True, "contracts": contracts}

        assert try_with_lines(2_000_001, 422)["error"] == "too_large"


check_many_switches()
check_one_switch()
check_exact_limits()
