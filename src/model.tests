// A slow, plain way to price all of a group's contracts, from the words of SPEC.md and NOTES.md. It
// calls none of the service's functions, and has no idea of an affected contract.
import json { Json }
import ./contract { Condition, Contract, Tier }
import ./proposal { Proposal }
import ./state { State }

pub data Line {
  hospital: Text,
  product: Text,
  supplier: Text,
  category: Text,
  packs: Int,
  units: Int,
}

// An amount for each hospital, by its id.
pub type Cents = Map<Text, Int>

// What happens under one contract. `tier` names the one in force, and `shares` is by rebate.
pub data Account { tier: Text, spends: Cents, shares: Map<Text, Cents> }

pub fn Account.cost(self) -> Int {
  @spends.values().sum() - @shares.values().sum(shares => shares.values().sum())
}

// `lines` has one for each hospital and product, and `accounts` one for each contract. `earned` has
// the contract and name of each tier and rebate.
pub data Year { lines: List<Line>, accounts: Map<Text, Account> = Map(), earned: Set<Text> = Set() }

pub fn Year.cost(self) -> Int { @accounts.values().sum(account => account.cost()) }

pub fn Year.spend_of(self, hospital: Str) -> Int {
  @accounts.values().sum(account => account.spends[hospital])
}

pub fn Year.rebates_of(self, hospital: Str) -> Int {
  @accounts.values().sum(account => account.shares.values().sum(shares => shares[hospital]))
}

pub fn year(state: State, proposed: Proposal, is_switched: Bool) -> Year {
  lines = lines_bought(state, proposed, is_switched)
  members = state.hospitals.all().to_list().filter(row => not row.1.affiliate).map(row => row.0)
  var found = Year { lines }
  for (id, terms) in state.contracts.all().to_list() {
    tiers = terms.tiers.filter(tier => tier.conditions.all(c => holds(c, terms, lines)))
    for tier in tiers { found.earned.add("{id} {tier.name}") }

    tier = tiers[tiers.size - 1]
    var account = Account {
      tier: tier.name,
      spends: spends_on(lines, tier, _ => true),
      shares: Map(),
    }

    for rebate in terms.rebates {
      is_earned = rebate.conditions.all(c => holds(c, terms, lines))
      if is_earned { found.earned.add("{id} {rebate.name}") }

      spends = spends_on(lines, tier, product => is_earned and rebate.products.has(product))
      cents = (spends.values().sum() * rebate.percent.units + 5_000) / 10_000
      account.shares[rebate.name] = shared_among(members, cents, spends)
    }

    found.accounts[id] = account
  }

  found
}

fn spends_on(lines: [Line], tier: Tier, counts: fn(Str) -> Bool) -> Cents {
  var spends: Cents = Map()
  for line in lines {
    price = if counts(line.product) { tier.prices.get(line.product)?.units else 0 } else { 0 }
    spends.get_or_insert(line.hospital, 0) += price * line.packs
  }

  spends
}

// An affiliate gets nothing, so with no members nothing is paid. Members that all spend nothing get
// equal shares.
fn shared_among(members: [Text], cents: Int, spends: Cents) -> Cents {
  var shares = Map.of(spends.keys(), id => (id, 0))
  if members.is_empty() { return shares }

  are_equal = members.all(id => spends[id] == 0)
  weights = Map.of(members, id => (id, if are_equal { 1 } else { spends[id] }))
  for id, share in shared_out(cents, weights) { shares[id] = share }
  shares
}

// Each share is rounded down. Then each spare cent goes to the hospital that's furthest short of
// its exact share, or in a tie to the first by id.
fn shared_out(cents: Int, spends: Cents) -> Cents {
  total = spends.values().sum()
  var shares: Cents = Map()
  for id, spend in spends { shares[id] = cents * spend / total }

  while shares.values().sum() < cents {
    next = spends.keys().sorted_by(id => (shares[id] * total - cents * spends[id], id))[0]
    shares[next] += 1
  }

  shares
}

// The units that count toward a condition, and the fewest that would meet it.
pub data Progress { units: Int, needed_units: Int, share_hundredths: Int? }

pub fn progress(condition: Condition, terms: Contract, lines: [Line]) -> Progress {
  match condition {
    :volume(volume) => Progress {
      units: lines.filter(line => volume.products.has(line.product)).sum(line => line.units),
      needed_units: volume.min_units,
      share_hundredths: none,
    }
    :share(share) => {
      in_category = lines.filter(line => line.category == share.category)
      total = in_category.sum(line => line.units)
      if total == 0 {
        return Progress { units: 0, needed_units: 1, share_hundredths: none }
      }

      units = in_category.filter(line => line.supplier == terms.supplier).sum(line => line.units)
      var needed_units = 0
      while needed_units * 10_000 / total < share.min_percent.units { needed_units += 1 }
      Progress { units, needed_units, share_hundredths: units * 10_000 / total }
    }
  }
}

fn holds(condition: Condition, terms: Contract, lines: [Line]) -> Bool {
  match condition {
    :volume(volume) => {
      counted = lines.filter(line => volume.products.has(line.product))
      counted.sum(line => line.units) >= volume.min_units
    }
    :share(share) => {
      in_category = lines.filter(line => line.category == share.category)
      total = in_category.sum(line => line.units)
      own = in_category.filter(line => line.supplier == terms.supplier).sum(line => line.units)
      total > 0 and own * 10_000 / total >= share.min_percent.units
    }
  }
}

fn lines_bought(state: State, proposed: Proposal, is_switched: Bool) -> List<Line> {
  var lines = List<Line>()
  products = state.products.all().to_list()
  for hospital in state.hospitals.all().keys() {
    for (id, product) in products {
      var needed = figure(state, proposed, hospital, id) else 0, packs = 0
      for at, switch in proposed.switches {
        if not is_switched or not switch.hospitals.has(hospital) { continue }
        moved = moved_by_first(at + 1, state, proposed, hospital, switch.from)
          - moved_by_first(at, state, proposed, hospital, switch.from)
        if switch.from == id { needed -= moved }
        if switch.to == id { needed += moved }
      }

      while packs * product.usable_units < needed { packs += 1 }
      category = state.items.get(product.item)?.category else panic("the item is missing")
      units = packs * product.usable_units
      lines.push(Line { hospital, product: id, supplier: product.supplier, category, packs, units })
    }
  }

  lines
}

// The first switches together move the demand times the sum of their percents, rounded down.
fn moved_by_first(
  count: Int,
  state: State,
  proposed: Proposal,
  hospital: Str,
  product: Str,
) -> Int {
  hundredths = proposed.switches[..count]
    .filter(switch => switch.from == product and switch.hospitals.has(hospital))
    .sum(switch => switch.percent?.units else 10_000)
  (figure(state, proposed, hospital, product) else 0) * hundredths / 10_000
}

fn figure(state: State, proposed: Proposal, hospital: Str, product: Str) -> Int? {
  if proposed.demand.get(hospital) is some(sent) and sent.get(product) is some(n) { return n }
  if state.demands.get(hospital) is some(saved) and saved.units.get(product) is some(n) { return n }
  none
}

pub data Gap { count: Int, items: List<Text> }

pub data Warnings is Json {
  hospitals: List<Text> = [],
  items: List<Text> = [],
  by_hospital: Map<Text, Gap> = Map(),
  categories: List<Text> = [],
}

data Figure { hospital: Text, item: Text, units: Int }

// What `missing_demand` should say, in a report on these contracts.
pub fn warnings(state: State, proposed: Proposal, contracts: [Text]) -> Warnings {
  hospitals = state.hospitals.all().keys()
  var figures = List<Figure>()
  for (id, product) in state.products.all().to_list() {
    for hospital in hospitals {
      units = figure(state, proposed, hospital, id) else continue
      figures.push(Figure { hospital, item: product.item, units })
    }
  }

  needs = figures.filter(given => given.units > 0)
  related = related_items(state, contracts)
  var found = Warnings {
    hospitals: hospitals.filter(id => not needs.any(need => need.hospital == id)),
    items: related.filter(id => not needs.any(need => need.item == id)),
    categories: empty_categories(state),
  }

  for hospital in hospitals {
    var items = related.filter(item => {
      needs.any(need => need.item == item and need.hospital != hospital)
        and not figures.any(given => given.item == item and given.hospital == hospital)
    })

    if items.is_empty() or found.hospitals.has(hospital) { continue }
    items.sort_by(item => (-needs.filter(need => need.item == item).sum(need => need.units), item))
    found.by_hospital[hospital] = Gap { count: items.size, items: items.first_items(20) }
  }

  found
}

// Those that price or count a switched product, or measure a share of its category.
pub fn contracts_a_sweep_could_affect(state: State, proposed: Proposal) -> List<Text> {
  (items, products) = (state.items.all().to_map(), state.products.all().to_map())
  switched =
    proposed.switches.map(switch => switch.from) + proposed.switches.map(switch => switch.to)
  var found = List<Text>()
  for (id, terms) in state.contracts.all().to_list() {
    for product in switched {
      is_priced = terms.tiers.any(tier => tier.prices.has(product))
      is_measured = conditions_of(terms).any(condition => match condition {
        :volume(volume) => volume.products.has(product)
        :share(share) => share.category == items[products[product].item].category
      })

      if is_priced or is_measured { found.push_unique(id) }
    }
  }

  found
}

fn related_items(state: State, contracts: [Text]) -> List<Text> {
  (items, products) = (state.items.all().to_map(), state.products.all().to_map())
  var categories = Set<Text>()
  for (id, terms) in state.contracts.all().to_list() {
    if not contracts.has(id) { continue }

    var mentioned = terms.tiers.flat_map(tier => tier.prices.keys())
    for condition in conditions_of(terms) {
      match condition {
        :volume(volume) => mentioned += volume.products.keys()
        :share(share) => categories.add(share.category)
      }
    }

    for product in mentioned { categories.add(items[products[product].item].category) }
  }

  items.keys().filter(id => categories.has(items[id].category))
}

fn empty_categories(state: State) -> List<Text> {
  var measured = Set<Text>()
  for condition in state.contracts.all().values().flat_map(conditions_of) {
    if condition is :share(share) { measured.add(share.category) }
  }

  items = state.items.all().values()
  measured.keys().filter(id => not items.any(item => item.category == id)).sorted()
}

fn conditions_of(terms: Contract) -> List<Condition> {
  terms.tiers.flat_map(tier => tier.conditions)
    + terms.rebates.flat_map(rebate => rebate.conditions)
}
