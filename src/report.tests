import error
import random
import ./bodies { gloves }
import ./catalog { Hospital, Item }
import ./contract { Condition, Contract, Percentage }
import ./demand { Demand }
import ./model { Account, Year }
import ./proposal { Proposal }
import ./random_group
import ./sample

fn full_report(group: State, proposed: Proposal) -> Report {
  tried = trial.run(group, proposed)
  in_full(in_short(group, tried), tried)
}

fn report_on(body: Str) -> Report { full_report(sample.group(), json.decode<Proposal>(body)) }

fn south_to_bolt_with(submitted: Str) -> Text {
  bodies.proposal([gloves("south", "acme", "bolt")], submitted)
}

fn change(before: Money, after: Money) -> Compared<Money> { Compared { before, after } }

// South pays 1,579 * 14.00 for gloves in place of 3,000 * 9.00. The other 7,000 packs go up by
// 1.00, and 8% of 100,000.00 in syringes is forfeited.
test "a cheaper glove saves one hospital money, and costs the group more" {
  found = report_on(sample.south_to_bolt)
  expect found.total
    == Costs { spend: change(190_000, 192_106), rebates: change(8_000, 0), net_change: 10_106 }
  expect found.hospitals.map((id, paid) => "{id} {paid.net_change}")
    == ["north 10000.00", "south -1894.00", "west 2000.00"]
  expect found.contracts.map((id, part) => "{id} {part.costs.net_change} {part.tier.after}")
    == ["acme-gloves -20000.00 List", "acme-syringes 8000.00 List", "bolt-gloves 22106.00 Partner"]

  loyalty = error.found(found.contracts["acme-syringes"].rebates)[0]
  expect loyalty.shares.values() == [change(4_000, 0), change(3_000, 0), change(1_000, 0)]
}

// West pays 527 * 15.00 in place of 1,000 * 9.00.
test "a switch that stays within the margins saves money" {
  expect report_on(bodies.proposal([gloves("west", "acme", "bolt")])).total.net_change == -1_095
}

test "submitted demand counts on both sides of the switch" {
  body = south_to_bolt_with(`{"north":{"acme-glove":2000000}}`)
  expect report_on(body).total
    == Costs { spend: change(316_000, 312_685), rebates: change(8_000, 8_000), net_change: -3_315 }
}

test "the report names the tiers and rebates that are gained and lost" {
  found = report_on(sample.south_to_bolt)
  expect found.gained == [Term { contract: "bolt-gloves", kind: :tier, name: "Partner" }]
  expect found.lost == [
    Term { contract: "acme-gloves", kind: :tier, name: "Bulk" },
    Term { contract: "acme-syringes", kind: :rebate, name: "Loyalty" },
  ]
}

test "each threshold shows its margin before and after the switch" {
  found = report_on(sample.south_to_bolt)
  loyalty = error.found(found.contracts["acme-syringes"].rebates)[0].standing.value
  (share, volume) = (loyalty.thresholds[0], loyalty.thresholds[1])
  expect share.before.margin_units == 200_000 and share.before.share_percent == 100
  expect volume.after.margin_units == 100_000 and volume.after.share_percent is none

  // Bolt's last pack has 10 gloves to spare, so the group now buys 1,000,010.
  expect share.after == standing.Position {
    units: 700_000,
    needed_units: 800_008,
    margin_units: -100_008,
    share_percent: 69.99,
  }
}

test "a lost rebate isn't passed off as free when its demand was never entered" {
  expect report_on(sample.south_to_bolt).missing_demand
    == MissingDemand { hospitals: [], items: [], by_hospital: Map(), categories: [] }

  var group = sample.group()
  group.demands.clear()
  group.items.put("mask", Item { name: "Unrelated", category: "masks" })
  body = south_to_bolt_with(`{"south":{"acme-glove":300000}}`)
  expect full_report(group, json.decode<Proposal>(body)).missing_demand == MissingDemand {
    hospitals: ["north", "west"],
    items: ["syringe"],
    by_hospital: Map(),
    categories: [],
  }
}

test "each contract lists the orders that change, in whole packs" {
  orders = report_on(sample.south_to_bolt).contracts
    .values()
    .flat_map(part => error.found(part.changed_orders))
  expect orders == [
    ChangedOrder {
      hospital: "south",
      product: "acme-glove",
      packs: Compared { before: 3_000, after: 0 },
    },
    ChangedOrder {
      hospital: "south",
      product: "bolt-glove",
      packs: Compared { before: 0, after: 1_579 },
    },
  ]
}

// Each spends 12.50 on syringes, and 0.05% of the total is two cents.
test "a tied cent goes to the first hospital by id, whatever its name or when it was added" {
  var group = sample.group()
  group.hospitals.put("east", Hospital { name: "Zenith" })
  for id in ["west", "south", "east"] {
    group.demands.put(id, json.decode<Demand>(`{"units":{"acme-glove":100,"acme-syringe":50}}`))
  }

  group.demands.remove("north")
  expect group.contracts.update("acme-syringes", terms => {
    terms.rebates[0].percent = 0.05
    _ = terms.rebates[0].conditions.pop()
  })

  found = full_report(group, json.decode<Proposal>(sample.south_to_bolt))
  expect error.found(found.contracts["acme-syringes"].rebates)[0].shares
      .map((id, share) => "{id} {share.before}")
    == ["east 0.01", "south 0.01"]
}

test "a contract that was stored with a repeated name still counts each of its rebates" {
  var group = sample.group()
  expect group.contracts.update("acme-syringes", terms => terms.rebates.push(terms.rebates[0]))
  found = full_report(group, json.decode<Proposal>(sample.south_to_bolt))
  expect found.total.net_change == 18_106
  expect found.lost.map(term => term.name) == ["Bulk", "Loyalty", "Loyalty"]
}

test "a product with no contract counts toward a share, and adds nothing to the spend" {
  var group = sample.group()
  group.products.put("loose-glove", error.found(group.products.get("bolt-glove")))

  // With these, Acme has 1,000,000 of 1,250,040 gloves, which is just short of 80%.
  body = south_to_bolt_with(`{"west":{"loose-glove":250001}}`)
  total = full_report(group, json.decode<Proposal>(body)).total
  expect total.spend.before == 190_000 and total.rebates.before == 0
}

fn names_of(terms: [Term]) -> Set<Text> { Set.of(terms.map(term => "{term.contract} {term.name}")) }

test "a report agrees with pricing every contract the plain way" (seed: Int) {
  var rng = random.new(seed)
  for _ in 0..10 {
    (group, proposed) = (random_group.group(edit rng), random_group.proposal(edit rng))
    found = full_report(group, proposed)
    before = model.year(group, proposed, is_switched: false)
    after = model.year(group, proposed, is_switched: true)

    expect found.total.net_change.units == after.cost() - before.cost()
    expect names_of(found.gained) == after.earned.difference(before.earned)
    expect names_of(found.lost) == before.earned.difference(after.earned)
    expect found.hospitals.keys() == group.hospitals.all().keys()
    for id, paid in found.hospitals {
      expect (paid.spend.after - paid.spend.before).units
        == after.spend_of(id) - before.spend_of(id)
      expect (paid.rebates.after - paid.rebates.before).units
        == after.rebates_of(id) - before.rebates_of(id)
    }

    years = Compared { before, after }
    for (id, terms) in group.contracts.all().to_list() {
      accounts = Compared { before: before.accounts[id], after: after.accounts[id] }
      if found.contracts.get(id) is some(part) {
        expect_amounts(part, accounts)
        expect_thresholds(part, terms, years)
        expect error.found(part.changed_orders).sorted_by(order => (order.hospital, order.product))
          == orders_that_differ(terms, years)
      } else {
        expect accounts.before == accounts.after and orders_that_differ(terms, years).is_empty()
        for condition in terms.conditions() {
          expect position_in(before, condition, terms).margin_units
            == position_in(after, condition, terms).margin_units
        }
      }
    }

    expect_parts_to_add_up(found)
  }
}

test "a shortened report is the full one without each contract's details" (seed: Int) {
  var rng = random.new(seed)
  (group, proposed) = (random_group.group(edit rng), random_group.proposal(edit rng))
  full = full_report(group, proposed)
  var expected = Report { ..full, shortened: true }
  for id, part in full.contracts {
    expected.contracts[id] = ContractReport { name: part.name, costs: part.costs, tier: part.tier }
  }

  expect in_short(group, trial.run(group, proposed)) == expected
}

test "marking affiliates takes away their rebates, and changes no order, spend or margin" (
  seed: Int,
) {
  var rng = random.new(seed)
  (group, proposed) = (random_group.group(edit rng), random_group.proposal(edit rng))
  var unmarked = copy group
  for id in group.hospitals.all().keys() {
    expect unmarked.hospitals.update(id, hospital => hospital.affiliate = false)
  }

  (found, was) = (full_report(group, proposed), full_report(unmarked, proposed))
  for (id, hospital) in group.hospitals.all().to_list() {
    expect found.hospitals[id].spend == was.hospitals[id].spend
    if hospital.affiliate { expect found.hospitals[id].rebates == change(0, 0) }
  }

  if group.hospitals.all().values().any(hospital => not hospital.affiliate) {
    expect found.total == was.total
  }

  expect found.contracts.keys() == was.contracts.keys()
  for id, part in found.contracts {
    other = was.contracts[id]
    expect part.tier == other.tier and part.tiers == other.tiers
    expect part.changed_orders == other.changed_orders
    expect error.found(part.rebates).map(rebate => rebate.standing.value)
      == error.found(other.rebates).map(rebate => rebate.standing.value)
  }
}

fn cents(before: Int, after: Int) -> Compared<Money> {
  change(Money.units(before), Money.units(after))
}

fn expect_amounts(part: ContractReport, accounts: Compared<Account>) {
  Compared { before, after } = accounts
  expect part.tier == Compared { before: before.tier, after: after.tier }
  expect part.costs.spend == cents(before.spends.values().sum(), after.spends.values().sum())
  expect part.costs.net_change.units == after.cost() - before.cost()
  expect error.found(part.rebates).map(rebate => rebate.standing.value.name) == before.shares.keys()
  for rebate in error.found(part.rebates) {
    name = rebate.standing.value.name
    var shares = Map<Text, Compared<Money>>()
    for hospital, was in before.shares[name] {
      now = after.shares[name][hospital]
      if was + now > 0 { shares[hospital] = cents(was, now) }
    }

    expect rebate.shares == shares
  }
}

fn expect_thresholds(part: ContractReport, terms: Contract, years: Compared<Year>) {
  standings =
    error.found(part.tiers) + error.found(part.rebates).map(rebate => rebate.standing.value)
  expect standings.map(found => found.thresholds.map(threshold => threshold.condition))
    == terms.tiers.map(tier => tier.conditions) + terms.rebates.map(rebate => rebate.conditions)

  for threshold in standings.flat_map(found => found.thresholds) {
    expect threshold.before == position_in(years.before, threshold.condition, terms)
    expect threshold.after == position_in(years.after, threshold.condition, terms)
  }
}

fn position_in(year: Year, condition: Condition, terms: Contract) -> standing.Position {
  progress = model.progress(condition, terms, year.lines)
  standing.Position {
    units: progress.units,
    needed_units: progress.needed_units,
    margin_units: progress.units - progress.needed_units,
    share_percent: progress.share_hundredths.map(hundredths => Percentage.units(hundredths)),
  }
}

fn orders_that_differ(terms: Contract, years: Compared<Year>) -> List<ChangedOrder> {
  var orders = List<ChangedOrder>()
  for at, line in years.before.lines {
    packs = Compared { before: line.packs, after: years.after.lines[at].packs }
    if terms.tiers[0].prices.has(line.product) and packs.before != packs.after {
      orders.push(ChangedOrder { hospital: line.hospital, product: line.product, packs })
    }
  }

  orders
}

fn expect_parts_to_add_up(found: Report) {
  expect found.hospitals.values().sum(paid => paid.net_change) == found.total.net_change
  expect found.contracts.values().sum(part => part.costs.net_change) == found.total.net_change
  for rebate in found.contracts.values().flat_map(part => error.found(part.rebates)) {
    expect rebate.shares.values().sum(share => share.before) == rebate.amount.before
    expect rebate.shares.values().sum(share => share.after) == rebate.amount.after
  }
}
