#!/usr/bin/env python3
"""Checks that a trial or a sweep is answered even if the machine takes over half a minute at it.

The largest ones are too slow for the gate, so this pauses the server in the middle of smaller ones.
"""
import signal
import time
from concurrent.futures import ThreadPoolExecutor

from support.server import put_all, running, sweep
from long_trials import contract, fill, try_switches

HOSPITALS, ITEMS = [f"h{h}" for h in range(200)], [f"i{i}" for i in range(2_500)]
PAIRS = [(f"acme-{item}", f"bolt-{item}") for item in ITEMS]
SWITCHED, PAUSE_SECONDS = PAIRS[:250], 35

with running() as server:
    fill(HOSPITALS, [(f"{s}-{item}", item, s) for s in ["acme", "bolt"] for item in ITEMS])
    put_all("/catalog/contracts", [
        ("acme", contract("acme", {old: 10 for old, _ in PAIRS})),
        ("bolt", contract("bolt", {new: 9 for _, new in PAIRS})),
    ])
    put_all("/demand", [(h, {"units": {old: 10_000 for old, _ in PAIRS}}) for h in HOSPITALS])

    switches = [{"hospitals": HOSPITALS, "from": old, "to": new} for old, new in SWITCHED]
    with ThreadPoolExecutor(2) as pool:
        tried = pool.submit(try_switches, HOSPITALS, SWITCHED)
        swept = pool.submit(sweep, switches, max_seconds=120)
        time.sleep(0.2)
        server.send_signal(signal.SIGSTOP)
        time.sleep(PAUSE_SECONDS)
        server.send_signal(signal.SIGCONT)

    assert tried.result()["net_change"] == -5_000_000
    assert [step["net_change"] for step in swept.result()["steps"]] == [n * -50_000 for n in range(101)]
