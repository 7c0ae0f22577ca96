#!/usr/bin/env python3
"""Checks that a trial or a sweep is answered even if the machine takes over half a minute at it.

The largest ones are too slow for the gate, so this pauses the server in the middle of smaller ones.
"""
import signal
import time
from concurrent.futures import ThreadPoolExecutor

from support.many_switches import STEP_CHANGES, SWITCHES, put_many_switches_group
from support.server import new_server, sweep, trial

PAUSE_SECONDS = 35

with new_server() as server:
    put_many_switches_group(item_count=2_500)
    with ThreadPoolExecutor(2) as pool:
        tried = pool.submit(trial, SWITCHES)
        swept = pool.submit(sweep, SWITCHES, max_seconds=120)
        time.sleep(0.2)
        server.send_signal(signal.SIGSTOP)
        time.sleep(PAUSE_SECONDS)
        server.send_signal(signal.SIGCONT)

    assert tried.result()["net_change"] == -5_000_000
    assert [step["net_change"] for step in swept.result()["steps"]] == STEP_CHANGES
