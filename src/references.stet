// Tests that a request fits with what's stored, so that a refusal can name the field at fault.
import ./catalog { Code, Item, Product }
import ./contract { Condition, Contract, Percentage }
import ./demand { UnitsByProduct }
import ./proposal { Proposal, Switch, hundredths_switched }
import ./refusal
import ./state { State }

pub fn check_item(state: State, item: Item) {
  if not state.categories.has(item.category) { fail refusal.unknown("category") }
}

pub fn check_product(state: State, id: Str, product: Product) {
  if not state.items.has(product.item) { fail refusal.unknown("item") }
  if not state.suppliers.has(product.supplier) { fail refusal.unknown("supplier") }

  changes_supplier = state.products.get(id) is some(saved) and saved.supplier != product.supplier
  if changes_supplier and state.contracts.count_by(it => it.product, id) > 0 {
    fail refusal.at("supplier", "wrong_supplier", "can't change while a contract names the product")
  }
}

pub fn check_contract(state: State, id: Str, terms: Contract) {
  claim if succeeds { terms.is_sound() and terms.has_distinct_names() }

  terms.check_terms()
  if not state.suppliers.has(terms.supplier) { fail refusal.unknown("supplier") }

  for product in terms.products() {
    field = "tiers[0].prices.{product}"
    check_sold_by(state, terms.supplier, product, field)
    if state.contracts.all_with_key(it => it.priced, product).keys().any(other => other != id) {
      fail refusal.at(field, "priced_twice", "is already priced by another contract")
    }
  }

  for at, tier in terms.tiers {
    check_conditions(state, terms.supplier, tier.conditions, "tiers[{at}]")
  }

  for at, rebate in terms.rebates {
    check_conditions(state, terms.supplier, rebate.conditions, "rebates[{at}]")
  }
}

fn check_conditions(state: State, supplier: Str, conditions: [Condition], parent: Str) {
  for at, condition in conditions {
    field = "{parent}.conditions[{at}]"
    match condition {
      :volume(volume) => for product in volume.products {
        check_sold_by(state, supplier, product, "{field}.products.{product}")
      }
      :share(share) => if not state.categories.has(share.category) {
        fail refusal.unknown("{field}.category")
      }
    }
  }
}

fn check_sold_by(state: State, supplier: Str, id: Str, field: Str) {
  product = state.products.get(id) else fail refusal.unknown(field)
  if product.supplier != supplier {
    fail refusal.at(field, "wrong_supplier", "is another supplier's product")
  }
}

pub fn check_units(state: State, units: UnitsByProduct, field: Str) {
  for product, _ in units {
    if not state.products.has(product) { fail refusal.unknown("{field}.{product}") }
  }
}

// Each switch is between products that have a price, since one with none would look free. Demand
// stays with the same item, and no hospital moves more of it than there is.
pub spec fn are_sound(switches: [Switch], state: State) -> Bool {
  are_priced = every switch in switches {
    state.has_price_for(switch.from) and state.has_price_for(switch.to)
  }

  keep_items = every switch in switches { item_of(state, switch.from) == item_of(state, switch.to) }
  are_priced and keep_items and every hospital: Text {
    every product: Text { hundredths_switched(switches, hospital, product) <= 10_000 }
  }
}

spec fn item_of(state: State, product: Text) -> Code? { state.products.row(product)?.item }

pub fn check_proposal(state: State, proposed: Proposal) {
  claim if succeeds { are_sound(proposed.switches, state) }

  for hospital, units in proposed.demand {
    if not state.hospitals.has(hospital) { fail refusal.unknown("demand.{hospital}") }
    check_units(state, units, "demand.{hospital}")
  }

  var switched: Switched = Map()
  for at, switch in proposed.switches {
    spec done = proposed.switches[..at]

    invariant every hospital: Text {
      every product: Text {
        hundredths_switched(done, hospital, product)
          == hundredths_in(switched, hospital, product)
          <= 10_000
      }
    }

    check_switch(state, switch, "switches[{at}]")
    check_hospitals(state, switch, edit switched, "switches[{at}]")
  }
}

// How much of its demand the switches so far move, by hospital and product.
type Switched = Map<(Text, Text), Percentage>

spec fn hundredths_in(switched: Switched, hospital: Text, product: Text) -> Int {
  switched.get((hospital, product))?.units else 0
}

fn check_hospitals(state: State, switch: Switch, edit switched: Switched, parent: Str) {
  claim if succeeds {
    every hospital: Text {
      every product: Text {
        (was, now) = (
          hundredths_in(old switched, hospital, product),
          hundredths_in(switched, hospital, product),
        )
        if switch.hospitals.has(hospital) and product == switch.from {
          now == was + switch.hundredths() <= 10_000
        } else {
          now == was
        }
      }
    }
  }

  for hospital in switch.hospitals {
    invariant every other: Text {
      every product: Text {
        (was, now) =
          (hundredths_in(old switched, other, product), hundredths_in(switched, other, product))
        if switch.hospitals.has(other) and not _rest.has(other) and product == switch.from {
          now == was + switch.hundredths() <= 10_000
        } else {
          now == was
        }
      }
    }

    field = "{parent}.hospitals.{hospital}"
    if not state.hospitals.has(hospital) { fail refusal.unknown(field) }

    edit total = switched.get_or_insert((hospital, switch.from), 0)
    total += switch.portion()
    if total > 100 {
      fail refusal.at(
        field,
        "switched_twice",
        if switch.percent is none {
          "already switches from that product"
        } else {
          "would switch over 100% of that product"
        },
      )
    }
  }
}

fn check_switch(state: State, switch: Switch, field: Str) {
  from = priced_product(state, switch.from, "{field}.from")
  to = priced_product(state, switch.to, "{field}.to")
  if switch.from == switch.to or from.item != to.item {
    fail refusal.at("{field}.to", "not_equivalent", "must be another product of the same item")
  }
}

fn priced_product(state: State, id: Str, field: Str) -> Product {
  claim if succeeds { state.products.row(id) == result and state.has_price_for(id) }

  product = state.products.get(id) else fail refusal.unknown(field)
  if state.contracts.count_by(it => it.priced, id) == 0 {
    fail refusal.at(field, "no_price", "isn't priced by any contract")
  }

  product
}
