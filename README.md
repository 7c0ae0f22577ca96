# Supply Contract Rebate Trials

An HTTP service that shows what switching suppliers really costs a hospital group, once volume
tiers, share commitments and linked rebates are recalculated. Contract managers store products and
contracts. Buyers enter expected demand and try a switch for some hospitals. Each *trial* gives the
net change, the tiers and rebates gained or lost, and the margin at each threshold.

## Running it

Build it with `stet build`, and start it with the name and password of its first admin:

```sh
ADMIN_NAME=ada ADMIN_PASSWORD='a long password' tmp/main
```

It listens on `HOST` and `PORT` (127.0.0.1:8080), and keeps its data in the folder `DATA` (data/).

## A cheaper glove that costs more

Acme gives 8% back on syringes, as long as it supplies 80% of the gloves. Bolt's glove is cheaper.

```sh
send() { curl -s -X "$1" "127.0.0.1:8080$2" -H "Authorization: Bearer $token" --json "$3"; echo; }
token=$(curl -s 127.0.0.1:8080/login --json '{"name": "ada", "password": "a long password"}' |
  sed 's/.*"token":"\([^"]*\)".*/\1/')

send PUT /catalog/hospitals/north '{"name": "North"}'
send PUT /catalog/hospitals/south '{"name": "South"}'
send PUT /catalog/suppliers/acme '{"name": "Acme"}'
send PUT /catalog/suppliers/bolt '{"name": "Bolt"}'
send PUT /catalog/categories/gloves '{"name": "Gloves"}'
send PUT /catalog/categories/syringes '{"name": "Syringes"}'
send PUT /catalog/items/glove '{"name": "Exam glove, medium", "category": "gloves"}'
send PUT /catalog/items/syringe '{"name": "Syringe, 10 ml", "category": "syringes"}'
send PUT /catalog/products/acme-glove '{"name": "Acme Nitrile", "item": "glove",
  "supplier": "acme", "pack_size": 100, "usable_units": 100}'
send PUT /catalog/products/bolt-glove '{"name": "Bolt Value", "item": "glove",
  "supplier": "bolt", "pack_size": 200, "usable_units": 190}'
send PUT /catalog/products/acme-syringe '{"name": "Acme Luer", "item": "syringe",
  "supplier": "acme", "pack_size": 50, "usable_units": 50}'

send PUT /catalog/contracts/acme '{"name": "Acme 2027", "supplier": "acme",
  "tiers": [
    {"name": "List", "prices": {"acme-glove": 10.00, "acme-syringe": 12.50}, "conditions": []},
    {"name": "Bulk", "prices": {"acme-glove": 9.00, "acme-syringe": 12.50},
     "conditions": [{"type": "volume", "products": ["acme-glove"], "min_units": 800000}]}],
  "rebates": [
    {"name": "Loyalty", "percent": 8, "products": ["acme-syringe"],
     "conditions": [{"type": "share", "category": "gloves", "min_percent": 80}]}]}'
send PUT /catalog/contracts/bolt '{"name": "Bolt offer", "supplier": "bolt",
  "tiers": [{"name": "List", "prices": {"bolt-glove": 14.00}, "conditions": []}]}'

send PUT /demand/north '{"units": {"acme-glove": 700000, "acme-syringe": 250000}}'
send PUT /demand/south '{"units": {"acme-glove": 300000, "acme-syringe": 150000}}'
send POST /trials '{"name": "South tries Bolt",
  "switches": [{"hospitals": ["south"], "from": "acme-glove", "to": "bolt-glove"}]}'
```

South pays 4,894.00 less for gloves, but the reply's `net_change` is 10106.00: that's how much
*more* the group would pay. Its `report` says why.

| In `report` | What it gives |
|-|-|
| `total`, `hospitals` | `spend` and `rebates` on the affected contracts, before and after, and the `net_change`, for the group and for each hospital |
| `gained`, `lost` | The tiers and rebates whose conditions start or stop holding. Here Bulk and Loyalty are lost |
| `missing_demand` | Hospitals with no demand at all, and related items that no hospital needs. Check these, since a lost rebate looks free if its demand wasn't entered |
| `contracts` | For each affected contract: its `costs`, the `tier` in force, the `changed_orders` in packs, and its `tiers` and `rebates`. A rebate has its `amount` and the hospitals' `shares` |

Each tier and rebate has a `status` (`kept`, `gained`, `lost` or `unmet`) and `thresholds`. A margin
is how many usable units could go to another supplier, or if it's negative, how many would have to
come back. Loyalty's threshold is:

```json
{"condition": {"type": "share", "category": "gloves", "min_percent": 80.00},
 "before": {"units": 1000000, "needed_units": 800000, "margin_units": 200000, "share_percent": 100.00},
 "after": {"units": 700000, "needed_units": 800008, "margin_units": -100008, "share_percent": 69.99}}
```

## Routes

A manager may do all that a buyer may, and the admin all that a manager may.

| Route | Who | Notes |
|-|-|-|
| `POST /login`, `GET /healthz` | anyone | |
| `POST /logout`, `PUT /me/password` | buyer | The second takes `old_password` and `password` |
| `GET`, `POST /people`, `DELETE /people/:id` | admin | Takes `name`, `password` and a `role` of `buyer` or `manager` |
| `GET /catalog/:kind`, `/catalog/:kind/:id` | buyer | The six kinds are in the example |
| `PUT`, `DELETE /catalog/:kind/:id` | manager | Products of the same item are equivalent |
| `GET`, `PUT`, `DELETE /demand/:hospital` | buyer | All of a hospital's demand, in usable units |
| `POST /trials` | buyer | Add `"demand": {"south": {"acme-glove": 350000}}` to set figures for this trial alone |
| `GET /trials`, `/trials/:id` | buyer | Newest first |
| `DELETE /trials/:id` | its author, or a manager | |

Lists of the catalog and of trials take `limit`, and the last page's `next` as `from`. A write can
be retried with an `Idempotency-Key` header. A refusal has an `error` code, a `message` and, if one
is at fault, a `field`. NOTES.md has the finer rules and the limits.

## What's proved, and what's only tested

Proved, for all inputs:

- The packs worked out for a need cover it, and one pack fewer wouldn't.
- Given the group's volumes, a rebate pays nothing unless all of its conditions hold, the tier
  chosen is the last whose conditions all hold, each `status` is right, and each margin is exact.
- Given what each hospital spends, an earned rebate is its percentage of the total, to the nearest
  cent. The hospitals' shares add up to it exactly, and splitting it leaves each less than a cent
  from its proportion.
- A switch doesn't change the total of usable units that a hospital needs.

Only tested: adding up those volumes and spends, sending demand to the right product, finding the
affected contracts, the net change, and putting all that in the report. The costs, gains and losses
are compared, on random groups, with a plain model that prices every contract. Refusals, sign-in,
races, crashes and the largest sizes are tested too.

Checked at run time, on every change: only a manager changes the catalog, a row that's in use isn't
removed, and a saved trial is never edited.
