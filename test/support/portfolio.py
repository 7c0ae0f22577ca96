"""One hospital, whose contracts' thresholds count much of Acme's portfolio of 2,000 products."""
from itertools import islice

from .rows import one_tier_contract, product, put_catalog, rebate, switches, volume
from .server import call, put_all

PORTFOLIO = [str(n) for n in range(2_000)]
ONE_SWITCH = switches(["h"], [(PORTFOLIO[0], "bolt")])


def rebated_contract(priced, conditions_by_rebate):
    rebates = [rebate(f"R{n}", 1, [priced], conditions) for n, conditions in enumerate(conditions_by_rebate)]
    return one_tier_contract("acme", [priced], 10, rebates)


def put_portfolio_group(needed, conditions_by_rebate=()):
    """The hospital needs a pack of each of these products, and each is on a contract of its own."""
    products = {**dict.fromkeys(PORTFOLIO, product("suture", "acme")), "bolt": product("suture", "bolt")}
    put_catalog(["h"], {"suture": "sutures"}, products)
    call("PUT", "/catalog/contracts/bolt", one_tier_contract("bolt", ["bolt"], 9))
    put_all("/catalog/contracts", [(key, rebated_contract(key, conditions_by_rebate)) for key in needed])
    call("PUT", "/demand/h", {"units": dict.fromkeys(needed, 100)})


def pad_terms(needed, line_count):
    """Gives the contracts' terms this many lines in all, and five rebates each that the switch loses.

    The thresholds are padded with products that nobody buys, which changes no figure.
    """
    # Each of Acme's contracts has a tier, 5 rebates and 50 thresholds, and Bolt's has a tier.
    product_count, threshold_count = line_count - 56 * len(needed) - 1, 50 * len(needed)
    sizes = [(product_count + n) // threshold_count for n in range(threshold_count)]
    volumes = (volume(PORTFOLIO[:size], 100 * len(needed)) for size in sizes)
    put_all("/catalog/contracts", [
        (key, rebated_contract(key, [list(islice(volumes, 10)) for _ in range(5)])) for key in needed
    ], 200)
