#!/usr/bin/env python3
"""Checks that what buyers save over time doesn't fill the server's memory."""
import json
import tempfile
from uuid import uuid4

from support.rows import code
from support.server import call, put_all, running

# The store uses up to half of this for a moment, when large writes come without a pause.
MEMORY = 512 << 20
HOSPITALS = [code("hospital", h) for h in range(200)]
NAMED = {"name": "N"}
UNPRICED = [code("unpriced", i) for i in range(5_000)]
TRIAL = {**NAMED, "switches": [{"hospitals": HOSPITALS[:1], "from": "acme-0", "to": "bolt-0"}]}


def contract(supplier, product):
    share = {"type": "share", "category": "gloves", "min_percent": 80}
    return {
        **NAMED,
        "supplier": supplier,
        "tiers": [{**NAMED, "conditions": [], "prices": {product: 10}}],
        "rebates": [{"name": name, "conditions": [share], "percent": 2, "products": [product]} for name in "ABC"],
    }


def fill():
    """Makes a group whose trials take most of a megabyte each."""
    products = [("acme", f"acme-{i}") for i in range(12)] + [("bolt", "bolt-0")]
    pack = {**NAMED, "item": "glove", "pack_size": 100, "usable_units": 100}
    put_all("/catalog/hospitals", [(hospital, NAMED) for hospital in HOSPITALS])
    put_all("/catalog/suppliers", [("acme", NAMED), ("bolt", NAMED)])
    put_all("/catalog/categories", [("gloves", NAMED)])
    put_all("/catalog/items", [("glove", {**NAMED, "category": "gloves"})])
    put_all("/catalog/products", [(product, {**pack, "supplier": s}) for s, product in products])
    put_all("/catalog/products", [(product, {**pack, "supplier": "bolt"}) for product in UNPRICED])
    put_all("/catalog/contracts", [(product, contract(s, product)) for s, product in products])
    demand = {"units": {product: 100_000 for s, product in products if s == "acme"}}
    put_all("/demand", [(hospital, demand) for hospital in HOSPITALS])


def save_trial(key):
    return call("POST", "/trials", TRIAL, key=key)


def check_repeating(write):
    """Each write gets a new idempotency key, so its reply may be kept too, for a retry."""
    with tempfile.TemporaryDirectory() as data:
        with running(DATA=data, STET_MEMORY=str(MEMORY)):
            fill()
            first = save_trial("first")
            total = 0
            while total <= MEMORY:
                total += len(write(str(uuid4())))

        with running(DATA=data, STET_MEMORY=str(MEMORY)):
            assert call("GET", f"/trials/{json.loads(first)['id']}", status=200) == first
            assert save_trial("first") == first
            save_trial("last")


# slow/repeated_writes.py has a buyer's other large writes.
if __name__ == "__main__":
    check_repeating(save_trial)
