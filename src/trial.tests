import error
import json
import ./bodies { gloves }
import ./catalog { Product }
import ./demand { Demand }
import ./sample

fn affected_by(group: State, body: Str) -> List<Text> {
  run(group, json.decode<Proposal>(body)).contracts.map(repriced => repriced.id)
}

fn refusal_of(group: State, body: Str) -> Text? {
  _ = affected_by(group, body) catch error.Error(e) { return e.public_message() }
  none
}

test "a contract is affected only if it prices a switched product, or one of its conditions moves" {
  var group = sample.group()
  expect affected_by(group, sample.south_to_bolt) == ["acme-gloves", "acme-syringes", "bolt-gloves"]

  expect group.contracts.update("acme-syringes", terms => _ = terms.rebates[0].conditions.remove(0))
  expect affected_by(group, sample.south_to_bolt) == ["acme-gloves", "bolt-gloves"]
}

test "a switch between two rivals can forfeit a rebate, just by rounding up to whole packs" {
  var group = sample.group()
  cox_glove = Product {
    name: "C1",
    item: "glove",
    supplier: "cox",
    pack_size: 1_000,
    usable_units: 1_000,
  }

  cox_terms = `{"name":"Cox","supplier":"cox","tiers":[`
    + `{"name":"List","conditions":[],"prices":{"cox-glove":1}}]}`
  group.products.put("cox-glove", cox_glove)
  group.contracts.put("cox-gloves", json.decode<Contract>(cox_terms))

  // Acme has 904,400 of 1,130,500 gloves, which is just 80%.
  group.demands.put(
    "west",
    json.decode<Demand>(`{"units":{"acme-glove":4400,"bolt-glove":226100}}`),
  )
  body = bodies.proposal([gloves("west", "bolt", "cox")])
  syringes = run(group, json.decode<Proposal>(body)).contracts[0]
  expect syringes.id == "acme-syringes"
  expect syringes.before.payouts[0].amount == 7_000 and syringes.after.payouts[0].amount == 0
}

test "a switch that would move nothing is refused" {
  var group = sample.group()
  group.demands.remove("south")
  if each(false, true) {
    group.demands.put("south", json.decode<Demand>(`{"units":{"acme-glove":0}}`))
  }

  switch = each(gloves("south", "acme", "bolt"), gloves("south", "acme", "bolt", "0"))
  expect refusal_of(group, bodies.proposal([switch]))
    == "switches[0].from: isn't needed by any of these hospitals"
}

test "a spend that's too large to report is refused" {
  var group = sample.group()
  group.demands.put("south", json.decode<Demand>(`{"units":{"acme-glove":1000000000}}`))
  (id, product) = each(("acme-gloves", "acme-glove"), ("bolt-gloves", "bolt-glove"))
  expect group.contracts.update(id, terms => terms.tiers[0].prices[product] = 1_000_000)
  expect refusal_of(group, sample.south_to_bolt)
    == "switches: affect over a trillion of spend at first-tier prices"
}
