// The demand that a trial may be missing. A forfeited rebate looks free if nobody has entered the
// demand that it's paid on, so the report says where it found none.
part proofs/missing_demand

import ./contract { Contract }
import ./purchases { Purchases }
import ./state { State }

// `hospitals` need nothing at all, and no hospital needs `items`. `by_hospital` has the items that
// a hospital has no figure for, though another needs them. An item only counts if it's in a
// category that an affected contract prices or measures. `categories` have no item, though some
// contract measures a share of them.
pub data MissingDemand {
  hospitals: List<Text>,
  items: List<Text>,
  by_hospital: Map<Text, MissingItems>,
  categories: List<Text>,
}

// `items` has those that the group needs most of, and `count` covers them all.
pub data MissingItems { count: Int, items: List<Text> }

const max_listed_items = 20

// The usable units that the whole group needs of an item, and the hospitals that have a figure.
data ItemDemand { item: Text, units: Size, entered_by: Set<Size> }

// `bought` is what the hospitals buy before any switch, and `affected` has the ids of the contracts
// that count as affected.
pub fn of(state: State, hospitals: [Text], bought: Purchases, affected: [Text]) -> MissingDemand {
  proved require bought.hospital_count == hospitals.size
  proved require every at, id in hospitals { not hospitals[..at].has(id) }

  // If another hospital needs a related item and mine has no figure for it, mine is warned about.
  claim every at, id in hospitals {
    if lacks_a_figure(at, state, bought, affected) {
      result.hospitals.has(id) or result.by_hospital.has(id)
    }
  }

  // No item that we gave a figure for is listed under my hospital.
  claim every at, id in hospitals {
    every item in result.by_hospital.get(id)?.items else [] {
      not has_figure(at, item, state, bought)
    }
  }

  claim names_empty_categories(result.categories, state)

  var missing = MissingDemand {
    hospitals: [],
    items: [],
    by_hospital: Map(),
    categories: empty_categories(state),
  }

  var needed = List<ItemDemand>()
  for item in related_items(state, affected) {
    entered = demand_for(item, state, bought)
    if entered.units > 0 { needed.push(entered) } else { missing.items.push(item) }
  }

  needed.sort_by(entered => (-entered.units, entered.item[..]))
  buying = buying_hospitals(state, bought)
  prove every entered in needed { entered.is_right(state, bought) }
  prove every item: Text {
    if is_related(item, state, affected) and is_needed(item, state, bought) {
      any entered in needed { entered.item == item }
    }
  }

  for at, id in hospitals {
    invariant every done, key in hospitals[..at] {
      if lacks_a_figure(done, state, bought, affected) {
        missing.hospitals.has(key) or missing.by_hospital.has(key)
      }
    }

    if not buying.has(at) {
      missing.hospitals.push(id)
      continue
    }

    items = missing_at(at, needed)
    if items.count > 0 { missing.by_hospital[id] = items }
  }

  missing
}

// No switch can move a share of an empty category, so this looks past the affected contracts.
fn empty_categories(state: State) -> List<Text> {
  claim names_empty_categories(result, state)

  state.categories.all().keys().filter(id => state.is_measured(id) and not state.has_item_in(id))
}

fn demand_for(item: Str, state: State, bought: Purchases) -> ItemDemand {
  claim result.item == item and result.is_right(state, bought)

  var entered = ItemDemand { item, units: 0, entered_by: Set() }
  products = state.products.all_with_key(it => it.item, item).keys()
  prove every product: Text {
    products.has(product) == (state.products.row(product)?.item == item)
  }

  for done, product in products {
    invariant every at, needs in bought.needs {
      entered.entered_by.has(at) == any id in products[..done] { needs.has(id) }
    }

    invariant every needs in bought.needs {
      every id in products[..done] { (needs.get(id) else 0) <= entered.units }
    }

    entered.add(product, bought)
  }

  entered
}

fn ItemDemand.add(edit self, product: Str, bought: Purchases) {
  claim @units >= old @units
  claim every at, needs in bought.needs {
    @entered_by.has(at) == ((old @entered_by).has(at) or needs.has(product))
      and @units >= (needs.get(product) else 0)
  }

  for order in bought.orders_of(product) {
    @units += order.needed_units
    @entered_by.add(order.hospital)
  }
}

fn missing_at(hospital: Size, needed: [ItemDemand]) -> MissingItems {
  claim result.count == needed.count(entered => not entered.entered_by.has(hospital))
  claim every item in result.items {
    any entered in needed {
      entered.item == item and not entered.entered_by.has(hospital)
    }
  }

  var missing = MissingItems { count: 0, items: [] }
  for entered in needed {
    if entered.entered_by.has(hospital) { continue }
    missing.count += 1
    if missing.items.size < max_listed_items { missing.items.push(entered.item) }
  }

  missing
}

fn buying_hospitals(state: State, bought: Purchases) -> Set<Size> {
  var buying = Set<Size>()
  for row in state.products.all() {
    for order in bought.orders_of(row.key()) {
      if order.packs > 0 { buying.add(order.hospital) }
    }
  }

  buying
}

fn related_items(state: State, affected: [Text]) -> List<Text> {
  claim every item: Text {
    if is_related(item, state, affected) { result.has(item) }
  }

  categories = categories_at_stake(state, affected)
  state.items.all().to_list().filter(row => categories.has(row.1.category)).map(row => row.0)
}

fn categories_at_stake(state: State, affected: [Text]) -> Set<Text> {
  claim every category: Text {
    if is_at_stake(category, state, affected) { result.has(category) }
  }

  var categories = Set<Text>(), products = Set<Text>()
  for id in affected {
    state.contracts.read(id, terms => add_named(terms, edit categories, edit products))
      else panic("the id came from this table")
  }

  for id in products {
    product = state.products.get(id) else panic("a product that's in use is kept")
    item = state.items.get(product.item) else panic("an item that's in use is kept")
    categories.add(item.category)
  }

  categories
}

fn add_named(terms: Contract, edit categories: Set<Text>, edit products: Set<Text>) {
  claim categories.has_all(old categories) and products.has_all(old products)
  claim every product in terms.products() { products.has(product) }
  claim every condition in terms.conditions() {
    match condition {
      :volume(volume) => every product in volume.products { products.has(product) }
      :share(share) => categories.has(share.category)
    }
  }

  for product in terms.products() { products.add(product) }
  for condition in terms.conditions() {
    match condition {
      :volume(volume) => for product in volume.products { products.add(product) }
      :share(share) => categories.add(share.category)
    }
  }
}
