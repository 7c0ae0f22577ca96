# Notes

## Rules that must always hold

1. We buy whole packs: enough to cover the usable units that a hospital needs, and no pack more.
2. A switch moves demand only to an equivalent product, and only at the hospitals that it names.
   However demand is divided, no usable unit is lost or added, and what a switch moves at a hospital
   is less than one unit from its exact percentage.
3. We count on a rebate or a tier's prices only when all of its conditions hold together.
4. The members' shares of a rebate add up to the group's rebate, to the cent, and an affiliate never
   gets a cent of it.
5. Marking a hospital as an affiliate changes no hospital's packs or spend, and no tier or margin.
6. The net change is all that the switch costs us, including on contracts that it moves nothing
   to or from.
7. A margin is exact: we can lose that many of the units bought to a rival and still meet the
   threshold, but not one more. A share's margin takes the category's total to stay the same.
8. Shortening a report changes no figure, and hides no tier or rebate that's gained or lost.
9. If another hospital needs a related item and mine has no figure for it, the trial warns about my
   hospital. It never lists an item under my hospital that we gave a figure for.
10. If a contract measures a share of a category that has no item, every new trial and sweep names
    that category.
11. Each step of a sweep gives the same net change, gains and losses as the trial at that percent.
    If any of those trials warns about a hospital, or an item that nobody needs, so does the sweep.
12. No step is cheaper than `cheapest_percent`, and no step up to `safe_percent` loses a tier or a
    rebate.
13. A contract that repeats a tier's or a rebate's name is never accepted.
14. Only our own people see our prices, and a buyer can't change them.

## Other rules

These are the ones that neither SPEC.md nor README.md gives.

### Contracts

- A contract's first tier has no conditions. Each later one prices the same products, and none of
  them higher. A tier reprices every pack, and not just those past its threshold.
- A product is priced by at most one contract. To try a rival offer for it, enter another product.
- A contract prices and counts only its own supplier's products. A condition may count those on the
  supplier's other contracts, or on none. While a contract prices or counts a product, the product
  can't be removed (409) or given another supplier (422 `wrong_supplier`).
- Names repeat only if they're exactly the same, and a tier may share one with a rebate or with
  another contract's tier. A repeat is refused before the contract's other checks, and tiers are
  looked at before rebates. A stored contract that has one is priced as it's written.
- Each hospital rounds up to whole packs of each product by itself, and the spare units count toward
  thresholds. So does demand for a product with no contract.
- A supplier's share is measured in the usable units of the packs that the whole group buys, and
  never in money.
- A threshold that's reached exactly is met. No share of a category is met if nothing is bought in
  it.
- A rebate is a percentage of the spend at the tier's prices. A product's rebates add up to at most
  100%. Each is rounded alone, even where together they then pass the spend by a few cents.
- Spare cents go to the shares that rounding took most from, and in a tie to the first member by id.
- If every hospital is an affiliate, a rebate's `status` still says whether its conditions hold.

### Trials and sweeps

- A trial covers one period, such as a year, and nothing has dates. Demand and thresholds are for
  that period, and a switch applies to all of it.
- A trial's switches happen at once, so demand moves only once. A switch is refused if none of its
  hospitals needs the product, even at 0 percent.
- A `percent` of `null` gets 400, and isn't taken to mean everything. Like a price, a percent may be
  sent in quotes.
- When a sweep is checked as a trial, a switch that varies counts as 100. So a hospital can't vary a
  product of which it also switches a fixed part above 0. The sweep's own limits come after every
  other refusal.
- A trial changes neither contracts nor stored demand. Once it's saved, it's always read just as it
  was first sent, even if they change, or if it lacks a field that new trials have.
- A trial or a sweep that runs out of time gets 503 `unavailable`.

### People

- One server holds one hospital group, and all of its people may read all of its catalog, demand and
  trials.
- Removing a person keeps their trials. For a forgotten password, remove them and add them again.
  They're then a new person, who isn't the author of those trials.
- To replace an admin, start the server with an `ADMIN_NAME` that hasn't been used. The new admin
  can remove the earlier ones, who keep their access until then. No admin can remove themselves or
  a later one.
- Starting with the name of any admin who still has access changes nothing, and gives no warning.
  The name of a buyer, a manager or a removed admin adds nobody, and logs a warning.
- The name of a removed buyer or manager counts as unused, unless the server was once started with
  it as `ADMIN_NAME`.

### Requests and limits

- An idempotency key lasts a day. A retry gets 409 `already_done` if the first reply was over 1 MiB,
  or if it added a person. A sweep doesn't use up its key, and is worked out afresh each time.
- A hospital's `affiliate` is `true` or `false`, and anything else gets 400, even `null` or `"true"`.
- All money is in one currency, with two decimal places.
- An id is 1 to 64 of `a-z`, `0-9`, `-` and `_`, and a name is at most 200 bytes, or 64 for a
  person.
- The server holds 200 hospitals, 2,000 contracts and 20,000 of each other kind (507 past that). A
  trial past a person's 1,000 gets 409.
- A body is at most 1 MiB. A contract has up to 10 tiers and 10 rebates, each with up to 10
  conditions. A hospital's demand has up to 5,000 products, and a billion units of each. A pack has
  up to a million units and costs up to a million, and a volume threshold is up to a trillion.
- A trial is refused as `too_large` if its contracts' spend at first-tier prices is over a trillion,
  or its full report would have over 2,000,000 lines. Each tier, rebate, threshold, product in a
  threshold, share and changed order is a line, and nothing in `missing_demand` is.
