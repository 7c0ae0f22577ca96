# Supply Contract Rebate Trials

This HTTP service shows what switching suppliers really costs a hospital group. A cheaper glove can
cost the group money, if buying it forfeits a volume price or a rebate on syringes.

Contract managers store the products and the contracts, and buyers enter each hospital's expected
demand. A buyer then runs a *trial*, which moves some hospitals to another product and reprices
every contract that this affects. It gives the net change, the tiers and rebates that are gained or
lost, and the margin at each threshold. A *sweep* tries every whole percent of a switch, to find how
much of the demand to move.

## Running it

Build the server, and start it with the name and password of its first admin:

```sh
stet build
ADMIN_NAME=ada ADMIN_PASSWORD='a long password' tmp/main
```

It listens on `HOST` and `PORT`, which are 127.0.0.1 and 8080 unless you set them. It keeps its data
in the folder `DATA`, which is data/ unless you set it. To back that folder up with a plain copy,
stop the server first, since a copy that's made during a write may not open.

Saved trials stay on disk and the rest is held in memory, of which a large group needs 1 GiB or more.
The longest trials and sweeps each take up to another 1 GiB while they run.

## Running a trial

In this example, Acme gives 8% back on syringes as long as it supplies 80% of the gloves, and Bolt's
glove is cheaper. Run these commands in a second terminal. They sign in, enter two hospitals with
their contracts and demand, and try moving South's gloves to Bolt.

```sh
send() { curl -s -X "$1" "127.0.0.1:8080$2" -H "Authorization: Bearer $token" --json "$3"; echo; }
token=$(curl -s 127.0.0.1:8080/login --json '{"name": "ada", "password": "a long password"}' |
  sed 's/.*"token":"\([^"]*\)".*/\1/')

send PUT /catalog/hospitals/north '{"name": "North"}'
send PUT /catalog/hospitals/south '{"name": "South"}'
send PUT /catalog/suppliers/acme '{"name": "Acme"}'
send PUT /catalog/suppliers/bolt '{"name": "Bolt"}'
send PUT /catalog/categories/gloves '{"name": "Gloves"}'
send PUT /catalog/categories/syringes '{"name": "Syringes"}'
send PUT /catalog/items/glove '{"name": "Exam glove, medium", "category": "gloves"}'
send PUT /catalog/items/syringe '{"name": "Syringe, 10 ml", "category": "syringes"}'
send PUT /catalog/products/acme-glove '{"name": "Acme Nitrile", "item": "glove",
  "supplier": "acme", "pack_size": 100, "usable_units": 100}'
send PUT /catalog/products/bolt-glove '{"name": "Bolt Value", "item": "glove",
  "supplier": "bolt", "pack_size": 200, "usable_units": 190}'
send PUT /catalog/products/acme-syringe '{"name": "Acme Luer", "item": "syringe",
  "supplier": "acme", "pack_size": 50, "usable_units": 50}'

send PUT /catalog/contracts/acme '{"name": "Acme 2027", "supplier": "acme",
  "tiers": [
    {"name": "List", "prices": {"acme-glove": 10.00, "acme-syringe": 12.50}, "conditions": []},
    {"name": "Bulk", "prices": {"acme-glove": 9.00, "acme-syringe": 12.50},
     "conditions": [{"type": "volume", "products": ["acme-glove"], "min_units": 800000}]}],
  "rebates": [
    {"name": "Loyalty", "percent": 8, "products": ["acme-syringe"],
     "conditions": [{"type": "share", "category": "gloves", "min_percent": 80}]}]}'
send PUT /catalog/contracts/bolt '{"name": "Bolt offer", "supplier": "bolt",
  "tiers": [{"name": "List", "prices": {"bolt-glove": 14.00}, "conditions": []}]}'

send PUT /demand/north '{"units": {"acme-glove": 700000, "acme-syringe": 250000}}'
send PUT /demand/south '{"units": {"acme-glove": 300000, "acme-syringe": 150000}}'
send POST /trials '{"name": "South tries Bolt",
  "switches": [{"hospitals": ["south"], "from": "acme-glove", "to": "bolt-glove"}]}'
```

South pays 4,894.00 less for gloves, but the reply's `net_change` is 10106.00: that's how much
*more* the group would pay. The reply's `report` says why. It covers the *affected* contracts, which
are those that price a switched product, or have a threshold whose figures the switch changes.

| In `report` | What it gives |
|-|-|
| `total`, `hospitals` | `spend` and `rebates` on the affected contracts, before and after, and the `net_change`, for the group and for each hospital |
| `gained`, `lost` | The tiers and rebates whose conditions start or stop holding, even a tier that isn't in force. Here Bulk and Loyalty are lost |
| `missing_demand` | Demand that may not have been entered. Check it first, since it's priced as zero, and a lost rebate then looks free |
| `contracts` | For each affected contract: its `name`, its `costs`, the `tier` in force, the `changed_orders` in packs, and its `tiers` and `rebates`. A rebate has its `amount` and the members' `shares` |
| `shortened` | `true` if the full report would pass 100,000 lines or 60 MiB. Every affected contract is still there, but with only its `name`, `costs` and `tier`. The rest of the report is complete |

Each tier and rebate has a `status` (`kept`, `gained`, `lost` or `unmet`) and `thresholds`. A margin
is how many usable units could go to another supplier, or if it's negative, how many would have to
come back. Moving just that much demand can still cross a threshold, since packs round up, so try
the switch to be sure. Loyalty's threshold is:

```json
{"condition": {"type": "share", "category": "gloves", "min_percent": 80.00},
 "before": {"units": 1000000, "needed_units": 800000, "margin_units": 200000, "share_percent": 100.00},
 "after": {"units": 700000, "needed_units": 800008, "margin_units": -100008, "share_percent": 69.99}}
```

## Entering contracts and demand

An *item* is something that hospitals need, and suppliers sell *products* of it. A usable unit of
one product does the job of any other's. Demand and thresholds are in usable units, and a price is
for a pack.

A contract lists its tiers from dearest to cheapest, and the last one whose conditions all hold is in
force. Rebates don't replace one another in that way. They add together, so enter one that steps up
as the difference. If Acme pays 4% from a 60% share of gloves, or 8% from 80%, its rebates are:

```json
[{"name": "Base", "percent": 4, "products": ["acme-syringe"],
  "conditions": [{"type": "share", "category": "gloves", "min_percent": 60}]},
 {"name": "Loyalty", "percent": 4, "products": ["acme-syringe"],
  "conditions": [{"type": "share", "category": "gloves", "min_percent": 80}]}]
```

The trial then gives 6106.00. With Loyalty left at 8%, Acme would seem to pay 12%, and the trial
would give 10106.00.

A report tells tiers and rebates apart by name, so a contract in which two tiers, or two rebates,
have the same name is refused with 422 `bad_terms`.

A product with no contract can't be switched from or to, since its price is unknown. Have a manager
enter its price as a contract with one tier, as Bolt's is above.

A `PUT` replaces the whole row, such as a contract or all of a hospital's demand, and the last one
wins. So if two buyers read North's demand and each stores a change, the second undoes the first,
with no warning. Read a row again just before you change it.

## Moving part of the demand

Give a switch a `percent`, from 0 to 100 with up to two decimals, to move just that much of each
hospital's demand, rounded down to a whole usable unit. Several switches can divide a hospital's
demand for a product, up to 100 percent in all. They're taken in order, and it's their running total
that's rounded down, so a total of 100 leaves nothing behind. A switch with no percent counts as 100.

A sweep tries every whole percent. It takes a trial's body, and saves nothing:

```sh
send POST /sweeps '{"name": "How much can South move?",
  "switches": [{"hospitals": ["south"], "from": "acme-glove", "to": "bolt-glove"}]}'
```

Switches that have a `percent` stay fixed, and the others vary together. Here moving 66% saves
3,218.00, and 67% costs 12,712.00.

| In the reply | What it gives |
|-|-|
| `steps` | For each `percent` from 0 to 100, that trial's `net_change`, `gained_count` and `lost_count` |
| `cheapest_percent` | The step with the lowest net change, even if it loses something, and in a tie the lowest. Here it's 66 |
| `safe_percent` | The highest step such that neither it nor a lower one loses a tier or a rebate, or `null` if step 0 does. Here it's 66 too. Only whole percents are tried, so try any other as a trial |
| `first_lost` | What the lowest step that loses anything loses. Here it's Bulk and Loyalty |
| `missing_demand` | As in a trial's report, but every contract that the sweep could affect counts as affected. So it warns of all that the trial at any step does |

A sweep is refused as a trial with its body would be, however many trials you've saved, or with
`nothing_to_vary` if every switch has a percent.

It also has limits of its own, on the contracts that it could affect. Those are the ones that price
or count a switched product, or measure a share of its category. It gets `too_large` if together
they have over 1,000,000 tiers, rebates, thresholds and products in thresholds, or if at any step
their spend at first-tier prices is over a trillion. On the largest group, a sweep of 10 products at
200 hospitals takes a second or two, and one at the limits 15 to 45 seconds, or longer on a slow or
busy machine. The server gives a trial or a sweep five minutes, so have your client and any proxy
wait that long.

## Affiliates

An *affiliate* is a hospital that buys on the group's contracts, but gets no share of the rebates.
Any other hospital is a *member*. A manager marks one with `affiliate`, which is `false` whenever a
hospital is stored without it:

```sh
send PUT /catalog/hospitals/south '{"name": "South", "affiliate": true}'
```

An affiliate enters demand and switches like any other hospital. What it buys counts toward every
condition, and toward the spend that a rebate is a percentage of. The members then share the rebate,
by what each spends on the rebated products. An affiliate's `rebates` are 0.00, so its net change is
just the change in its spend. Run the first trial again, and the group's net change is still
10106.00, but North's is 15000.00 and South's is -4894.00. A saved trial stays as it was.

If no member buys a rebate's products, the members share it equally. If every hospital is an
affiliate, every rebate is 0.00, even one whose conditions hold.

## Missing demand

An item is *related* if it's in a category that an affected contract prices or measures.

| In `missing_demand` | What it gives |
|-|-|
| `hospitals` | Those that need nothing at all, even if they've entered figures of 0 |
| `items` | The related items that no hospital needs |
| `by_hospital` | For each other hospital, the related items that it has no figure for, though another hospital needs them. One that has none missing is left out |
| `categories` | Those that have no item, though a stored contract measures a share of them, in order of id. The switch needn't affect that contract. A category with any item left in it isn't listed |

Leave out North's syringes above, and the net change is only 5106.00, but `by_hospital` is
`{"north": {"count": 1, "items": ["syringe"]}}`. `count` covers all of a hospital's missing items,
and `items` has the first 20: largest demand of the whole group first, in usable units, and ties by
id. A stored or submitted figure for any product of the item will do. Enter 0 to say "we don't use
this".

No share of an empty category is ever met. Move the glove above to a new category, and Loyalty
counts as unmet, so the net change is only 2106.00. `categories` is then `["gloves"]`, until a
manager has Loyalty measure the new one.

## Routes

A manager may do all that a buyer may, and an admin all that a manager may.

| Route | Who | Notes |
|-|-|-|
| `POST /login`, `GET /healthz` | anyone | |
| `POST /logout`, `PUT /me/password` | buyer | The second takes `old_password` and `password` |
| `GET`, `POST /people`, `DELETE /people/:id` | admin | Takes `name`, `password` and a `role` of `buyer` or `manager`. NOTES.md says how to replace an admin |
| `GET /catalog/:kind`, `/catalog/:kind/:id` | buyer | The six kinds are in the example |
| `PUT`, `DELETE /catalog/:kind/:id` | manager | Products of the same item are equivalent |
| `GET`, `PUT`, `DELETE /demand/:hospital` | buyer | All of a hospital's demand, in usable units |
| `POST /trials` | buyer | Add `"demand": {"south": {"acme-glove": 350000}}` to set figures for this trial alone |
| `POST /sweeps` | buyer | Takes the same body as a trial |
| `GET /trials`, `/trials/:id` | buyer | Newest first |
| `DELETE /trials/:id` | its author, or a manager | |

Lists of the catalog and of trials take `limit`, and the last page's `next` as `from`. A write can
be retried with an `Idempotency-Key` header. A refusal has an `error` code, a `message` and, if one
is at fault, a `field`. NOTES.md has the finer rules and the limits.

## What's proved, and what's only tested

The compiler proves the statements below for every trial and sweep that's answered. It takes Stet's
store and server library at their word. The proofs stop at the server's own figures, so writing a
reply as JSON, saving it and sending it are only tested. It's also only tested that a valid request
is accepted, and which refusal an invalid one gets.

**Demand and packs.** It's proved that a switch moves demand only at the hospitals that it names,
between two priced products of the same item, and that no unit is lost or added. A hospital's
switches from one product add up to at most 100 percent, and together move that much of its demand,
rounded down. What each one moves is less than a unit from its exact percentage. Before and after,
each hospital orders the fewest packs that cover its demand, and thresholds count the usable units
in those packs. Listing the `changed_orders` is only tested.

**Prices and rebates.** It's proved that each hospital pays the prices of the last tier whose
conditions all hold. A rebate pays only if all of its conditions hold and the group has a member,
and it then pays its percentage of the whole group's spend, with half a cent rounded up. Members
share it by what each spends on its products, or equally if none spends anything. Each share is less
than a cent from exact, and the shares in a report add up to their rebate. Who gets a spare cent is
only tested, and so is copying the tiers and amounts into the report's `contracts`.

**The net change.** It's proved to be the change in cost under all of the stored contracts, even
those that the report leaves out. Each hospital is given its own change, and those add up to the
group's. The report has every affected contract, and `gained` and `lost` have every tier and rebate
that's gained or lost, under any contract. It's only tested that these list nothing else, that the
contracts' changes add up to the group's, and that `total` has the right `spend` and `rebates`.

**Margins.** Each margin is proved to be exact for the units bought, as long as the category's total
stays the same, and each `status` to be right for its conditions. A threshold's other figures are
only tested, and so is copying the margins and statuses into the report.

**Shortened reports.** It's proved that shortening leaves out only each contract's `tiers`, `rebates`
and `changed_orders`. When a report is shortened is only tested.

**Sweeps.** It's proved that a sweep has 101 steps in order, and that each has the net change of the
trial at its percent, with as many gains and losses. No step is cheaper than `cheapest_percent`, and
no lower one is as cheap. No step up to `safe_percent` loses a tier or a rebate, and the next one, if
there is one, does. That's for whole percents only, since 71.5 can lose a tier that 71 and 72 both
keep. The compiler also checks that a sweep saves nothing. `first_lost` is only tested.

**Affiliates.** It's proved that an affiliate is given no share of any rebate, so its net change is
the change in its spend. Marking one changes no hospital's packs or spend, and no tier or margin.
It's only tested that the mark is stored and shown, that a rebate's `shares` in the report leave an
affiliate out, and that marking one changes neither the report's list of contracts nor the group's
totals, so long as a member is left.

**Missing demand.** Working out a trial's warnings is proved. They name just the hospitals that need
nothing, or have no figure for a related item that another needs, and just the related items that
nobody needs. No item is listed under a hospital that has a figure for it. Copying those into the
report is only tested, as are which list a hospital is in, each `count`, and the choice and order of
a hospital's items.

It's also proved that a sweep warns of every hospital and unneeded item that the trial at any step
does, and that both list just the catalog's empty categories that a contract measures. It's only
tested that a sweep warns of nothing more than it should, what it lists under each hospital, and
that each category appears once, in order.

**Access.** It's proved that every route but `POST /login` and `GET /healthz` needs a sign-in. No
route changes the catalog for a buyer, edits a saved trial, or lets a buyer remove someone else's.
Signing in, giving each person the right role, and who may add and remove people are only tested. So
is the rule that no reply to a stranger, or to someone who has left, depends on a price.

**Stored contracts.** It's proved that no route saves a contract whose first tier has conditions, or
whose rebate is on a product that it doesn't price, and the proofs of prices, net changes and sweeps
rely on that. Nor does a route save a new or changed contract that repeats a tier's or a rebate's
name. The other checks on a contract, such as that its products are its supplier's, are only tested.

Three rules aren't proved, but are checked on every change to the data. A row that's in use isn't
removed, no product is priced by two contracts, and a person has at most 1,000 trials.

The tests compare reports on random groups with a plain model that prices every contract, and whole
sweeps with their 101 trials. They also try races, crashes, restarts, a slow machine and the largest
sizes. To run the proofs and the tests, use `stet prove` and `stet test --scripts`. The scripts in
slow/ try more of the largest sizes, and each says how to run it by hand.
