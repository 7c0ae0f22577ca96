#!/usr/bin/env python3
"""Checks that a buyer's other large writes don't fill the server's memory either.

It takes a minute, so the gate leaves it out. Run `stet build`, and then:
    PROGRAM=tmp/main PORT=8099 slow/repeated_writes.py
"""
import sys
from pathlib import Path

sys.path.insert(0, str(Path(__file__).parent.parent / "test"))
from support.large_replies import HOSPITALS, UNPRICED, check_repeating, save_trial
from support.server import call, read_json


def save_and_remove_trial(key):
    reply = save_trial(key)
    call("DELETE", f"/trials/{read_json(reply)['id']}", status=204)
    return reply


def replace_demand(key):
    return call("PUT", f"/demand/{HOSPITALS[1]}", {"units": dict.fromkeys(UNPRICED, 1)}, 200, key)


check_repeating(save_and_remove_trial)
check_repeating(replace_demand)
