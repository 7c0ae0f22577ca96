// Makes up small groups and switches. The numbers are small so that switches often cross a
// threshold, or land right on one.
import random { Rng }
import ./catalog { Category, Code, Hospital, Item, Product }
import ./contract { Condition, Contract, Money, PackPrice, Percentage, Rebate, Share, Tier, Volume }
import ./demand { Demand, Units }
import ./proposal { Portion, Proposal, Switch }
import ./state { State }

// They're not added in the order of their ids.
const hospitals: List<Code> = ["h2", "h10", "h1"]

// There are three suppliers, and each sells each of four items, in two categories. No contract
// prices the last item's products, which only count toward conditions.
const item_count = 4
const priced_count = 3

// Contracts only measure the first two, which are the ones that the items start in.
const category_count = 4

fn product_id(supplier: Int, item: Int) -> Code { "s{supplier}-i{item}" }

pub fn group(edit rng: Rng) -> State {
  var state = State {}
  for at in 0..category_count { state.categories.put("c{at}", Category { name: "Category" }) }
  for item in 0..item_count {
    state.items.put("i{item}", Item { name: "Item", category: "c{item % 2}" })
    for supplier in 0..3 {
      state.products.put(product_id(supplier, item), some_product(edit rng, supplier, item))
    }
  }

  for supplier in 0..3 {
    own = products_of(supplier)
    state.contracts.put("s{supplier}-a", terms(edit rng, supplier, own[..2]))
    state.contracts.put("s{supplier}-b", terms(edit rng, supplier, own[2..priced_count]))
  }

  for id in hospitals {
    state.hospitals.put(id, Hospital { name: "Hospital", affiliate: rng.below(3) == 0 })
    if rng.below(6) > 0 {
      state.demands.put(id, Demand { units: some_units(edit rng, 10) })
    }
  }

  state
}

pub fn proposal(edit rng: Rng) -> Proposal {
  var switches = List<Switch>(), submitted = Map<Code, demand.UnitsByProduct>()
  for id in hospitals { submitted[id] = some_units(edit rng, 1) }

  var supplier = 0, item = 0
  for at in 0..=rng.below(5) {
    // Some are from the same product as the one before, so that they divide its demand.
    if at == 0 or rng.below(2) == 0 {
      supplier = rng.below(3)
      item = rng.below(priced_count)
    }

    from = product_id(supplier, item)
    to = product_id((supplier + 1 + rng.below(2)) % 3, item)
    switching = some_of(edit rng, hospitals)
    taken = switches
      .filter(switch => switch.from == from and switch.hospitals.has_any(switching))
      .sum(switch => switch.percent?.units else 10_000)
    if taken > 10_000 { continue }

    switches.push(Switch {
      hospitals: switching,
      from,
      to,
      percent: some_percent(edit rng, 10_000 - taken),
    })

    // A switch that moves nothing would be refused.
    submitted.get_or_insert(switching.keys()[0], Map())[from] = 1 + rng.below(30)
  }

  Proposal { name: "Trial", demand: submitted, switches }
}

// `left` is the most that it can be, in hundredths.
fn some_percent(edit rng: Rng, left: Int) -> Portion? {
  if left == 10_000 and rng.below(2) == 0 { return none }
  Percentage.units([0, left, rng.below(left + 1), rng.below(left + 1)][rng.below(4)])
}

// Each new item has two products, and some are in a category that no contract mentions. Figures are
// few and small, so they often tie or are 0, and a submitted one may replace a stored one.
pub fn add_half_entered_items(edit rng: Rng, edit state: State, edit proposed: Proposal) {
  var products = List<Code>()
  for item in item_count..item_count + rng.below(60) {
    state.items.put("i{item}", Item { name: "Item", category: "c{rng.below(3)}" })
    for supplier in 0..2 {
      state.products.put(product_id(supplier, item), some_product(edit rng, supplier, item))
      products.push(product_id(supplier, item))
    }
  }

  for id in hospitals {
    percent = [0, 5, 60][rng.below(3)]
    var stored = state.demands.get(id) else Demand { units: Map() }
    for product in products {
      if rng.below(100) < percent { stored.units[product] = rng.below(3) }
      if rng.below(100) < percent { proposed.demand[id][product] = rng.below(3) }
    }

    if not stored.units.is_empty() { state.demands.put(id, stored) }
  }
}

// Each supplier gets a contract on an item in a category of its own, which few hospitals have
// entered. Only its conditions link it to a switch, and they may move at some percents and not at
// others.
pub fn add_linked_contracts(edit rng: Rng, edit state: State, edit proposed: Proposal) {
  for supplier in 0..3 {
    id: Code = "linked-{supplier}"
    state.categories.put(id, Category { name: "Category" })
    state.items.put(id, Item { name: "Item", category: id })
    state.products.put(id, Product { ..some_product(edit rng, supplier, 0), item: id })
    state.contracts.put(id, terms(edit rng, supplier, [id]))
    for hospital in hospitals {
      if rng.below(4) == 0 { proposed.demand[hospital][id] = rng.below(3) }
    }
  }
}

// It may leave any of the categories empty, whether or not a contract measures it.
pub fn move_items(edit rng: Rng, edit state: State) {
  for _ in 0..rng.below(4) {
    (from, to) = ("c{rng.below(category_count)}", "c{rng.below(category_count)}")
    leaves_some = rng.below(3) == 0
    for (id, item) in state.items.all().to_list() {
      if item.category != from or (leaves_some and rng.below(2) == 0) { continue }
      state.items.put(id, Item { ..item, category: to })
    }
  }
}

fn some_product(edit rng: Rng, supplier: Int, item: Int) -> Product {
  Product {
    name: "Product",
    item: "i{item}",
    supplier: "s{supplier}",
    pack_size: 8,
    usable_units: 1 + rng.below(8),
  }
}

fn products_of(supplier: Int) -> List<Code> {
  List.filled_by(item_count, item => product_id(supplier, item))
}

fn some_of(edit rng: Rng, ids: [Code]) -> Set<Code> {
  var shuffled = copy ids
  rng.shuffle(edit shuffled)
  Set.of(shuffled[..1 + rng.below(ids.size)])
}

fn some_units(edit rng: Rng, count: Int) -> Map<Code, Units> {
  var units = Map<Code, Units>()
  for _ in 0..count {
    units[product_id(rng.below(3), rng.below(item_count))] = rng.below(30)
  }

  units
}

fn terms(edit rng: Rng, supplier: Int, products: [Code]) -> Contract {
  var tiers = List<Tier>(), rebates = List<Rebate>()
  for at in 0..=rng.below(3) {
    var prices = Map<Code, PackPrice>()
    for id in products { prices[id] = Money.units(300 * (2 - at) + rng.below(300)) }
    conditions: List<Condition> = if at == 0 { [] } else { some_conditions(edit rng, supplier) }
    tiers.push(Tier { name: "t{at}", conditions, prices })
  }

  for at in 0..rng.below(3) {
    rebates.push(Rebate {
      name: "r{at}",
      conditions: some_conditions(edit rng, supplier),
      percent: Percentage.units(1 + rng.below(5_000)),
      products: some_of(edit rng, products),
    })
  }

  Contract { name: "Contract", supplier: "s{supplier}", tiers, rebates }
}

fn some_conditions(edit rng: Rng, supplier: Int) -> List<Condition> {
  List.filled_by(rng.below(3), _ => if rng.below(2) == 0 {
    products = some_of(edit rng, products_of(supplier))
    :volume(Volume { products, min_units: 1 + rng.below(80) })
  } else {
    :share(Share { category: "c{rng.below(2)}", min_percent: Percentage(5 + 5 * rng.below(12)) })
  })
}
