# Notes

## Rules that must always hold

1. We buy whole packs: enough to cover the usable units that a hospital needs, and no pack more.
2. We count on a rebate or a tier's prices only when all of its conditions hold together.
3. The hospitals' shares of a rebate add up to the group's rebate, to the cent.
4. The net change is all that the switch costs us, including on contracts that it moves nothing
   to or from.
5. A margin is exact: we can lose that many of the units bought to a rival and still meet the
   threshold, but not one more. A share's margin takes the category's total to stay the same.
6. A switch moves demand only to an equivalent product, only at the hospitals that it names, and
   no usable unit of demand is lost or added.
7. Only our own people see our prices, and a buyer can't change them.
8. If another hospital needs a related item and mine has no figure for it, the trial warns about my
   hospital. It never lists an item under my hospital that we gave a figure for.
9. Shortening a report changes no figure, and hides no tier or rebate that's gained or lost.
10. However demand is divided, no usable unit is lost or added, and what a switch moves at a
    hospital is less than one unit from its exact percentage.
11. Each step of a sweep gives the same net change, gains and losses as the trial at that percent.
12. No step is cheaper than `cheapest_percent`, and no step up to `safe_percent` loses a tier or a
    rebate.
13. An affiliate never gets a cent of a rebate.
14. Marking a hospital as an affiliate changes no hospital's packs or spend, and no tier or margin.
15. If a contract measures a share of a category that has no item, every new trial and sweep names
    that category.
16. If the trial at any step warns about a hospital, or about an item that nobody needs, so does the
    sweep.
17. A contract that repeats a tier's or a rebate's name is never accepted.

## Other rules

- One server holds one hospital group, and all of its people may read all of its catalog, demand and
  trials.
- A trial covers one period, such as a year, and nothing has dates. Demand and thresholds are for
  that period, and a switch applies to all of it.
- A contract's first tier has no conditions. Each later one prices the same products, and none of
  them higher. A tier reprices every pack, and not just those past its threshold.
- Names repeat only if they're exactly the same, and a tier may share one with a rebate or with
  another contract's tier. A repeat gets 422 `bad_terms` before the contract's other checks, and
  tiers are looked at before rebates. A contract that's already stored with one is still priced as
  it's written, but can't be stored again until it's mended.
- A product is priced by at most one contract. To try a rival offer for it, enter another product.
- A contract prices and counts only its own supplier's products. A condition may count those on the
  supplier's other contracts.
- Demand for a product with no contract counts toward conditions, but can't be switched from or to.
- Each hospital rounds up to whole packs of each product by itself, and the spare units count toward
  thresholds.
- A margin is in units bought, and doesn't allow for a rival's pack size. So moving just that much
  *demand* can still cross the threshold.
- A supplier's share is measured in the usable units of the packs that the whole group buys, and
  never in money.
- A threshold that's reached exactly is met. No share of a category is met if nothing is bought in it.
- A rebate is a percentage of the spend at the tier's prices, with half a cent rounded up. Rebates
  add together, to at most 100% on a product. Each is rounded alone, even where together they then
  pass the spend by a few cents.
- A rebate is shared by what each member spends on the rebated products. So a member that doesn't
  switch still loses its part of a rebate that another hospital's switch forfeits.
- If no member spends anything on a rebate's products, the members share it equally, even those that
  buy nothing at all. If every hospital is an affiliate, trials and sweeps count every rebate as
  0.00, and its `status` still says whether its conditions hold.
- Spare cents go to the shares that rounding took most from, and in a tie to the first member by id.
- A trial's switches happen at once, so demand moves only once. A switch is refused if none of its
  hospitals needs the product, even at 0 percent, or if it takes one of them past 100 percent of
  that product.
- A `percent` of `null` gets 400, and isn't taken to mean everything. Like a price, a percent may be
  sent in quotes.
- A sweep is first checked as a trial, where a switch that varies counts as 100. So a hospital can't
  vary a product of which it also switches a fixed part above 0.
- A trial changes neither contracts nor stored demand, and keeps its answer when they change, or when
  a hospital is marked or unmarked as an affiliate. One that was saved without `shortened`,
  `by_hospital` or `categories` is still read without them.
- A hospital's `affiliate` is `true` or `false`, and anything else gets 400, even `null` or `"true"`.
  One that was stored before there were affiliates is a member.
- Removing a person keeps their trials. For a forgotten password, remove them and add them again.
- To replace an admin, start the server with an `ADMIN_NAME` that hasn't been used. The new admin
  can remove the earlier ones, who keep their access until then. No admin can remove themselves or
  a later one.
- Starting with the name of any admin who still has access changes nothing, and gives no warning.
  The name of a buyer, a manager or a removed admin adds nobody, and logs a warning.
- The name of a removed buyer or manager counts as unused, unless the server was once started with
  it as `ADMIN_NAME`.
- An idempotency key lasts a day. A retry gets 409 `already_done` if the first reply was over 1 MiB,
  or if it added a person.
- All money is in one currency, with two decimal places.
- An id is 1 to 64 of `a-z`, `0-9`, `-` and `_`, and a name is at most 200 bytes, or 64 for a
  person.
- The server holds 200 hospitals, 2,000 contracts and 20,000 of each other kind (507 past that),
  and 1,000 trials for each person (409).
- A body is at most 1 MiB. A contract has up to 10 tiers and 10 rebates, each with up to 10
  conditions. A hospital's demand has up to 5,000 products, and a billion units of each. A pack has
  up to a million units and costs up to a million, and a volume threshold is up to a trillion.
- A trial is refused as `too_large` if its contracts' spend at first-tier prices is over a trillion,
  or its full report would have over 2,000,000 lines. Each tier, rebate, threshold, product in a
  threshold, share and changed order is a line, and nothing in `missing_demand` is.
- A trial or a sweep that's still running after five minutes gets 503 `unavailable`.
- A sweep that's over its own limits, which README.md gives, gets `too_large` only if it has no other
  refusal.
