"""A full-size group in which one small switch can affect any number of Acme's contracts."""
from dataclasses import dataclass

from .rows import (
    LONGEST_NAME, code, contract, nth_name, one_tier_contract, product, put_catalog, rebate, share, switches,
    tier,
)
from .server import put_all, trial

HOSPITALS, CONTRACTS, PACKS, PACK_SIZE = [code("hospital", h) for h in range(200)], 1_999, 1_000, 1_000_000
PRODUCTS = [code("acme", i) for i in range(CONTRACTS * 10)]

# Every hospital needs the first product, and a quarter of the rest.
QUARTERS = [PRODUCTS[:1] + PRODUCTS[1 + quarter::4] for quarter in range(4)]
NEEDED = {hospital: QUARTERS[h % 4] for h, hospital in enumerate(HOSPITALS)}

ONE_SWITCH = switches(HOSPITALS[:1], [(PRODUCTS[0], "bolt")])

# The one switch breaks this condition, and nothing meets the other.
SOLE_SUPPLIER = share(code("category", 0), 100)
UNMET = share(code("category", 2), 100)


@dataclass
class Shape:
    """The terms of each of Acme's first `count` contracts. The rest have just their list prices."""
    count: int
    tiers: int = 1
    tier_conditions: tuple = (SOLE_SUPPLIER,)
    rebates: int = 0
    rebate_conditions: tuple = (SOLE_SUPPLIER,)
    rebated_products: int = 10
    name: str = LONGEST_NAME


# Its report has nearly 100,000 lines, and each of its tiers and rebates has a name.
MOST_NAMES = Shape(CONTRACTS, tiers=10, rebates=10, rebate_conditions=(SOLE_SUPPLIER, UNMET))


def acme_contract(number, shape):
    if number >= shape.count:
        shape = Shape(0)
    products = PRODUCTS[number * 10:][:10]
    tiers = [
        tier(nth_name(shape.name, n), dict.fromkeys(products, 20 - n), shape.tier_conditions if n else [])
        for n in range(shape.tiers)
    ]
    rebated = products[:shape.rebated_products]
    rebates = [rebate(nth_name(shape.name, n), 1, rebated, shape.rebate_conditions) for n in range(shape.rebates)]
    return contract("acme", tiers, rebates, shape.name)


def acme_contracts(shape):
    return [(code("contract", n), acme_contract(n, shape)) for n in range(CONTRACTS)]


def put_linked_contracts_group():
    products = {key: product(code("item", min(i, 1)), "acme", PACK_SIZE) for i, key in enumerate(PRODUCTS)}
    products["bolt"] = product(code("item", 0), "bolt", PACK_SIZE)
    items = {code("item", i): code("category", i) for i in range(2)}
    put_catalog(HOSPITALS, items, products, empty_categories=[UNMET["category"]], name=LONGEST_NAME)
    offer = one_tier_contract("bolt", ["bolt"], 20, name=LONGEST_NAME)
    put_all("/catalog/contracts", acme_contracts(Shape(0)) + [("bolt", offer)])
    put_all("/demand", [
        (hospital, {"units": dict.fromkeys(needed, PACKS * PACK_SIZE)}) for hospital, needed in NEEDED.items()
    ])


def packs_of(products):
    """How many packs of these the whole group needs."""
    return sum(len(set(products).intersection(needed)) * PACKS for needed in NEEDED.values())


def try_shape(shape, status=201):
    put_all("/catalog/contracts", acme_contracts(shape), 200)
    return trial(ONE_SWITCH, status)
