// Which contracts have to be repriced. A trial reprices those that it *affects*. A sweep's steps
// share one list, of those that it *could affect*, which includes all that any step affects.
part proofs/affected_contracts

import ./compared { Compared }
import ./contract { Contract }
import ./mentions
import ./proposal { Proposal, Switch, is_switched }
import ./purchases { Goods, Purchases }
import ./size_limits
import ./state { State }
import ./threshold

// The contract prices a switched product, or the switches move one of its conditions.
pub spec fn is_affected(terms: Contract, switches: [Switch], bought: Compared<Purchases>) -> Bool {
  (any id in terms.products() { is_switched(id, switches) })
    or any condition in terms.conditions() {
      not threshold.is_unmoved(
        condition, terms.supplier, bought.before.volumes, bought.after.volumes,
      )
    }
}

// The contract mentions a switched product, or its category.
pub spec fn could_be_affected(terms: Contract, switches: [Switch], goods: Goods) -> Bool {
  any id: Text {
    is_switched(id, switches)
      and (mentions.has_product(terms, id) or any category: Text {
        mentions.has_category(terms, category) and goods.is_in(:category(category), id)
      })
  }
}

pub fn of_trial(
  state: State,
  proposed: Proposal,
  bought: Compared<Purchases>,
) -> List<(Text, Contract)> {
  claim if succeeds {
    identical(
      result,
      state.contracts.entries().filter(row => is_affected(row.1, proposed.switches, bought)),
    )
  }

  switched = proposed.switched_products()
  var found = List<(Text, Contract)>(), line_count = 0
  for at, id in state.contracts.all().keys() {
    invariant identical(
      found,
      state.contracts.entries()[..at].filter(row => is_affected(row.1, proposed.switches, bought)),
    )

    terms = state.contracts.get(id) else panic("the id came from this table")
    is_wanted = affects(terms, switched, bought)
    prove is_wanted == is_affected(terms, proposed.switches, bought)
    if not is_wanted { continue }

    // The limit is tested as they're found, since copies of them all may not fit in memory.
    line_count += size_limits.lines_in_terms(terms)
    size_limits.check_report_lines(line_count)
    found.push((id, terms))
  }

  found
}

// Comparing the readings also catches a switch between two rivals that changes this supplier's
// share, as it does when their packs round up differently.
fn affects(terms: Contract, switched: Set<Text>, bought: Compared<Purchases>) -> Bool {
  terms.products().any(id => switched.has(id)) or terms.conditions().any(condition => {
    threshold.has_moved(condition, terms.supplier, bought.before.volumes, bought.after.volumes)
  })
}

// The trial at 100 percent can't say which these are. Packs round up differently at each step, so a
// share may move at one step and not at the last.
pub fn of_sweep(state: State, proposed: Proposal, goods: Goods) -> List<(Text, Contract)> {
  claim if succeeds {
    identical(
      result,
      state.contracts.entries().filter(row => could_be_affected(row.1, proposed.switches, goods)),
    )
  }

  switched = proposed.switched_products()
  wanted = mentioning(state, switched, categories_of(switched, goods))
  var found = List<(Text, Contract)>(), line_count = 0
  for at, id in state.contracts.all().keys() {
    invariant identical(
      found,
      state.contracts.entries()[..at]
        .filter(row => could_be_affected(row.1, proposed.switches, goods)),
    )

    terms = state.contracts.get(id) else panic("the id came from this table")
    prove wanted.has(id) == could_be_affected(terms, proposed.switches, goods)
    if not wanted.has(id) { continue }

    line_count += size_limits.lines_in_terms(terms)
    size_limits.check_sweep_lines(line_count)
    found.push((id, terms))
  }

  found
}

// The ids of the contracts that mention any of these.
fn mentioning(state: State, products: Set<Text>, categories: Set<Text>) -> Set<Text> {
  claim every id: Text {
    result.has(id)
      == (state.contracts.row(id) is some(terms)
        and ((any product in products { mentions.has_product(terms, product) })
          or any category in categories { mentions.has_category(terms, category) }))
  }

  var ids = Set<Text>()
  for product in products { ids.extend(state.contracts_with_product(product)) }
  for category in categories { ids.extend(state.contracts_with_category(category)) }
  ids
}

fn categories_of(products: Set<Text>, goods: Goods) -> Set<Text> {
  claim every category: Text {
    result.has(category) == any id in products { goods.is_in(:category(category), id) }
  }

  var categories = Set<Text>()
  for id in products { categories.add(goods.category_of(goods.product(id))) }
  categories
}
