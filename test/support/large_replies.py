"""A group whose trials take most of a megabyte each, and a check that they can't fill the memory."""
from tempfile import TemporaryDirectory
from uuid import uuid4

from .rows import code, contract, product, put_catalog, rebate, share, switches, tier
from .server import call, put_all, read_json, running

# The store uses up to half of this for a moment, when large writes come without a pause.
MEMORY = 512 << 20
HOSPITALS = [code("hospital", h) for h in range(200)]
UNPRICED = [code("unpriced", i) for i in range(5_000)]
TRIAL = {"name": "N", "switches": switches(HOSPITALS[:1], [("acme-0", "bolt-0")])}


def rebated_contract(supplier, priced):
    rebates = [rebate(name, 2, [priced], [share("gloves", 80)]) for name in "ABC"]
    return contract(supplier, [tier("N", {priced: 10})], rebates)


def put_large_replies_group():
    needed = [f"acme-{i}" for i in range(12)]
    priced = {**dict.fromkeys(needed, "acme"), "bolt-0": "bolt"}
    suppliers = {**priced, **dict.fromkeys(UNPRICED, "bolt")}
    put_catalog(HOSPITALS, {"glove": "gloves"}, {key: product("glove", s) for key, s in suppliers.items()})
    put_all("/catalog/contracts", [(key, rebated_contract(s, key)) for key, s in priced.items()])
    put_all("/demand", [(hospital, {"units": dict.fromkeys(needed, 100_000)}) for hospital in HOSPITALS])


def save_trial(key):
    return call("POST", "/trials", TRIAL, key=key)


def check_repeating(write):
    """Each write gets a new idempotency key, so its reply may be kept too, for a retry."""
    with TemporaryDirectory() as data:
        with running(DATA=data, STET_MEMORY=str(MEMORY)):
            put_large_replies_group()
            first = save_trial("first")
            total = 0
            while total <= MEMORY:
                total += len(write(str(uuid4())))

        with running(DATA=data, STET_MEMORY=str(MEMORY)):
            assert call("GET", f"/trials/{read_json(first)['id']}", status=200) == first
            assert save_trial("first") == first
            save_trial("last")
