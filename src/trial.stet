// Works out what the whole group buys before and after a switch, and reprices the contracts that
// the difference affects.
import ./catalog { Product }
import ./contract { Contract }
import ./pricing { Bill }
import ./proposal { Proposal, Switch }
import ./purchases { Purchases }
import ./references
import ./refusal
import ./state { State }
import ./threshold

pub data Compared<T> { before: T, after: T }

pub data Repriced { id: Text, terms: Contract, before: Bill, after: Bill }

// Orders and bills refer to a hospital by its position in `hospitals`.
pub data Trial { hospitals: List<Text>, bought: Compared<Purchases>, contracts: List<Repriced> }

pub fn run(state: State, proposed: Proposal) -> Trial {
  references.check_proposal(state, proposed)
  hospitals = state.hospitals.all().keys()
  bought = buy(state, hospitals, proposed)
  for at, switch in proposed.switches {
    if not bought.before.orders_of(switch.from)
        .any(order => switch.hospitals.has(hospitals[order.hospital])) {
      fail refusal.at("switches[{at}].from", "no_demand", "isn't needed by any of these hospitals")
    }
  }

  switched = proposed.switched_products()
  var affected = List<(Text, Contract)>()
  for row in state.contracts.all() {
    if is_affected(row.value(), switched, bought) { affected.push((row.key(), row.value())) }
  }

  check_spend(affected, bought.before)
  check_spend(affected, bought.after)
  contracts = affected.map(((id, terms)) => Repriced {
    id,
    terms,
    before: pricing.bill(terms, bought.before),
    after: pricing.bill(terms, bought.after),
  })

  Trial { hospitals, bought, contracts }
}

fn buy(state: State, hospitals: [Text], proposed: Proposal) -> Compared<Purchases> {
  products = state.products.all().to_map()
  var categories = Map<Text, Text>()
  for row in state.items.all() { categories[row.key()] = row.value().category }

  var before = Purchases(), after = Purchases()
  for hospital in hospitals {
    needs = proposed.needs_before(hospital, state.demands.get(hospital)?.units else Map())
    before.add_hospital(needs, products, categories)
    after.add_hospital(proposed.needs_after(hospital, needs), products, categories)
  }

  Compared { before, after }
}

// Comparing the readings also catches a switch between two rivals that changes this supplier's
// share, as it does when their packs round up differently.
fn is_affected(terms: Contract, switched: Set<Text>, bought: Compared<Purchases>) -> Bool {
  terms.products().any(product => switched.has(product)) or terms.conditions().any(condition => {
    threshold.measure(condition, terms.supplier, bought.before.volumes)
      != threshold.measure(condition, terms.supplier, bought.after.volumes)
  })
}

// Up to this, an amount has at most 15 digits, so no JSON reader rounds its cents.
const max_spend_cents = 100_000_000_000_000

// No tier is dearer than the first, so this bounds every amount in the trial.
fn check_spend(affected: [(Text, Contract)], bought: Purchases) {
  var cents: i128 = 0
  for (_, terms) in affected {
    for product, price in terms.tiers[0].prices {
      cents += i128(price.units) * bought.orders_of(product).sum(order => order.packs)
    }
  }

  if cents > max_spend_cents {
    fail refusal.at("switches", "too_large", "affect over a trillion of spend at first-tier prices")
  }
}
