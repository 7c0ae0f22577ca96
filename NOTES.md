# Notes

## Open questions

SPEC.md is silent on these. Each has the answer that the service gives today.

- **Is a supplier's share measured in units or in money?** In the usable units of the packs that
  the whole group buys. A contract that measures it by spend can't be entered.
- **Does a tier reprice every pack, or only those past its threshold?** Every pack.
- **What period does a trial cover?** Contracts have no dates. Demand and thresholds are taken to
  be for the same period, such as a year, and a switch applies to all of it.
- **How is a rebate shared?** By what each hospital spends on the rebated products. So a hospital
  that doesn't switch still loses its part of a rebate that another's switch forfeits.
- **Is there more than one hospital group?** No. One server holds one group, and all of its people
  may read everything.

## Rules that must always hold

1. We buy whole packs: enough to cover the usable units that a hospital needs, and no pack more.
2. We count on a rebate or a tier's prices only when all of its conditions hold together.
3. The hospitals' shares of a rebate add up to the group's rebate, to the cent.
4. The net change is all that the switch costs us, including on contracts that it moves nothing
   to or from.
5. A margin is exact: we can lose that many units and still meet the threshold, but not one more.
6. A switch moves demand only to an equivalent product, only at the hospitals that it names, and
   no usable unit of demand is lost or added.
7. Only our own people see our prices, and a buyer can't change them.
