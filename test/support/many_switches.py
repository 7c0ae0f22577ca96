"""A group of 200 hospitals that each switch 250 products to Bolt, whose packs cost 1.00 less."""
from .rows import one_tier_contract, product, put_catalog, switches
from .server import call, put_all

HOSPITALS = [f"h{h}" for h in range(200)]
SWITCHES = switches(HOSPITALS, [(f"acme-i{i}", f"bolt-i{i}") for i in range(250)])

# The net change at each step of the sweep, if a hospital needs 100 packs of each product.
STEP_CHANGES = [percent * -50_000 for percent in range(101)]


def offer(supplier, price, item_count=250):
    return one_tier_contract(supplier, [f"{supplier}-i{i}" for i in range(item_count)], price)


def put_many_switches_group(packs=100, item_count=250):
    """Each hospital needs this many of Acme's packs of each item, at 10.00."""
    items = [f"i{i}" for i in range(item_count)]
    put_catalog(HOSPITALS, dict.fromkeys(items, "sutures"), {
        f"{supplier}-{item}": product(item, supplier) for supplier in ["acme", "bolt"] for item in items
    })
    call("PUT", "/catalog/contracts/acme", offer("acme", 10, item_count))
    call("PUT", "/catalog/contracts/bolt", offer("bolt", 9, item_count))
    demand = {"units": {f"acme-{item}": 100 * packs for item in items}}
    put_all("/demand", [(hospital, demand) for hospital in HOSPITALS])
