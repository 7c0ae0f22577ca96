"""Builds the rows that the scripts store, and the switches that they try."""
from .server import put_all

LONGEST_NAME = "n" * 200


def code(kind, number):
    """An id of the greatest length."""
    return f"{kind}-{number}-".ljust(64, "x")


def nth_name(name, number):
    """Makes a long name distinct, by swapping one character for another that's as long in JSON."""
    twin = {"n": "m", '"': "\\", "\x01": "\x02"}[name[number]]
    return name[:number] + twin + name[number + 1:]


def product(item, supplier, pack_size=100, usable_units=None):
    return {"item": item, "supplier": supplier, "pack_size": pack_size, "usable_units": usable_units or pack_size}


def put_catalog(hospitals, items, products, empty_categories=(), name="N"):
    """Stores all of a catalog but its contracts, with Acme and Bolt as its suppliers.

    `items` has each item's category, and `products` each product's row, by id.
    """
    def put(kind, rows):
        put_all(f"/catalog/{kind}", [(key, {"name": name, **row}) for key, row in rows.items()])

    put("hospitals", dict.fromkeys(hospitals, {}))
    put("suppliers", {"acme": {}, "bolt": {}})
    put("categories", dict.fromkeys([*items.values(), *empty_categories], {}))
    put("items", {item: {"category": category} for item, category in items.items()})
    put("products", products)


def volume(products, min_units):
    return {"type": "volume", "products": products, "min_units": min_units}


def share(category, min_percent):
    return {"type": "share", "category": category, "min_percent": min_percent}


def tier(name, prices, conditions=()):
    return {"name": name, "conditions": conditions, "prices": prices}


def rebate(name, percent, products, conditions):
    return {"name": name, "conditions": conditions, "percent": percent, "products": products}


def contract(supplier, tiers, rebates=(), name="N"):
    return {"name": name, "supplier": supplier, "tiers": tiers, "rebates": rebates}


def one_tier_contract(supplier, products, price, rebates=(), name=None):
    """A `name` is given to both the contract and its tier."""
    return contract(supplier, [tier(name or "List", dict.fromkeys(products, price))], rebates, name or "N")


def switches(hospitals, pairs):
    """Each pair is the product to switch from, and the one to switch to."""
    return [{"hospitals": hospitals, "from": old, "to": new} for old, new in pairs]
