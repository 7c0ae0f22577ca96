#!/usr/bin/env python3
"""Checks that what buyers save over time doesn't fill the server's memory."""
import json

from built_server import call, code, put_all, running

MEMORY = 128 << 20
HOSPITALS = [code("hospital", h) for h in range(200)]
NAMED = {"name": "N"}
TRIAL = {**NAMED, "switches": [{"hospitals": HOSPITALS[:1], "from": "acme-0", "to": "bolt-0"}]}


def contract(supplier, product):
    share = {"type": "share", "category": "gloves", "min_percent": 80}
    return {
        **NAMED,
        "supplier": supplier,
        "tiers": [{**NAMED, "conditions": [], "prices": {product: 10}}],
        "rebates": [{**NAMED, "conditions": [share], "percent": 2, "products": [product]}] * 3,
    }


def fill():
    """Makes a group whose trials take most of a megabyte each."""
    products = [("acme", f"acme-{i}") for i in range(12)] + [("bolt", "bolt-0")]
    pack = {**NAMED, "item": "glove", "pack_size": 100, "usable_units": 100}
    put_all("/catalog/hospitals", [(hospital, NAMED) for hospital in HOSPITALS])
    put_all("/catalog/suppliers", [("acme", NAMED), ("bolt", NAMED)])
    put_all("/catalog/categories", [("gloves", NAMED)])
    put_all("/catalog/items", [("glove", {**NAMED, "category": "gloves"})])
    put_all("/catalog/products", [(product, {**pack, "supplier": s}) for s, product in products])
    put_all("/catalog/contracts", [(product, contract(s, product)) for s, product in products])
    demand = {"units": {product: 100_000 for s, product in products if s == "acme"}}
    put_all("/demand", [(hospital, demand) for hospital in HOSPITALS])


def outgrow_memory(write):
    """Repeats a write until its replies add up to more than the server's memory."""
    total = 0
    while total <= MEMORY:
        total += len(write())


with running(STET_MEMORY=str(MEMORY)):
    fill()
    first = call("POST", "/trials", TRIAL)
    outgrow_memory(lambda: call("POST", "/trials", TRIAL))

with running(STET_MEMORY=str(MEMORY)):
    assert call("GET", f"/trials/{json.loads(first)['id']}", status=200) == first
    call("POST", "/trials", TRIAL)
