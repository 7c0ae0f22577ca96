// The demand that a trial may be missing. A forfeited rebate looks free if nobody has entered the
// demand that it's paid on, so the report says where it found none.
part proofs/missing_demand

import ./contract { Contract }
import ./mentions
import ./purchases { Purchases }
import ./state { State }

// `hospitals` need nothing at all, and no hospital needs `items`. `by_hospital` has the items that
// a hospital has no figure for, though another needs them. An item only counts if it's in a
// category that an affected contract prices or measures. `categories` have no item, though some
// contract measures a share of them.
pub data MissingDemand {
  hospitals: List<Text>,
  items: List<Text>,
  by_hospital: Map<Text, MissingItems>,
  categories: List<Text>,
}

// `items` has those that the group needs most of, and `count` covers them all.
pub data MissingItems { count: Int, items: List<Text> }

pub spec fn MissingDemand.warns_of(self, hospital: Text) -> Bool {
  @hospitals.has(hospital) or @by_hospital.has(hospital)
}

// It warns of each hospital that the other does, and of each item that the other says nobody needs.
pub spec fn MissingDemand.includes(self, other: MissingDemand) -> Bool {
  (every id in other.items { @items.has(id) }) and every id: Text {
    if other.warns_of(id) { @warns_of(id) }
  }
}

// It warns of each hospital that needs nothing, or has no figure for a related item that another
// needs. It also lists each related item that nobody needs.
pub spec fn MissingDemand.warns_of_all(
  self,
  state: State,
  hospitals: [Text],
  bought: Purchases,
  affected: [Text],
) -> Bool {
  has_items = every item: Text {
    if is_unneeded(item, state, bought, affected) { @items.has(item) }
  }

  has_items and every at, id in hospitals {
    if is_incomplete(at, state, bought, affected) { @warns_of(id) }
  }
}

pub spec fn MissingDemand.warns_of_no_other(
  self,
  state: State,
  hospitals: [Text],
  bought: Purchases,
  affected: [Text],
) -> Bool {
  has_no_other_item = every item in @items { is_unneeded(item, state, bought, affected) }
  has_no_other_item and every id: Text {
    if @warns_of(id) {
      any at, key in hospitals { key == id and is_incomplete(at, state, bought, affected) }
    }
  }
}

// Of the catalog's categories, it has just those that have no item and that a contract measures.
pub spec fn lists_empty_categories(listed: [Text], state: State) -> Bool {
  every category: Text {
    has_item = any id: Text { state.items.row(id)?.category == category }
    is_measured = any id: Text {
      state.contracts.row(id) is some(terms) and mentions.has_category(terms, category)
    }

    listed.has(category)
      == (state.categories.row(category) is not none and is_measured and not has_item)
  }
}

spec fn is_incomplete(hospital: Int, state: State, bought: Purchases, affected: [Text]) -> Bool {
  not needs_anything(hospital, state, bought) or lacks_a_figure(hospital, state, bought, affected)
}

spec fn needs_anything(hospital: Int, state: State, bought: Purchases) -> Bool {
  any product: Text {
    state.products.row(product) is not none
      and (bought.needs.get(hospital)?.get(product) else 0) > 0
  }
}

spec fn is_unneeded(item: Text, state: State, bought: Purchases, affected: [Text]) -> Bool {
  is_related(item, state, affected) and not is_needed(item, state, bought)
}

// Some hospital needs a related item that this one has no figure for.
spec fn lacks_a_figure(hospital: Int, state: State, bought: Purchases, affected: [Text]) -> Bool {
  any item: Text {
    is_related(item, state, affected)
      and is_needed(item, state, bought)
      and not has_figure(hospital, item, state, bought)
  }
}

spec fn has_figure(hospital: Int, item: Text, state: State, bought: Purchases) -> Bool {
  any product: Text {
    state.products.row(product)?.item == item and bought.needs.get(hospital)?.has(product) == true
  }
}

spec fn is_needed(item: Text, state: State, bought: Purchases) -> Bool {
  any product: Text {
    state.products.row(product)?.item == item
      and any needs in bought.needs { (needs.get(product) else 0) > 0 }
  }
}

spec fn is_related(item: Text, state: State, affected: [Text]) -> Bool {
  state.items.row(item) is some(row) and is_at_stake(row.category, state, affected)
}

spec fn is_at_stake(category: Text, state: State, affected: [Text]) -> Bool {
  any id in affected {
    state.contracts.row(id) is some(terms) and prices_or_measures(terms, category, state)
  }
}

spec fn prices_or_measures(terms: Contract, category: Text, state: State) -> Bool {
  mentions.has_category(terms, category) or any product: Text {
    mentions.has_product(terms, product) and is_in(category, product, state)
  }
}

spec fn is_in(category: Text, product: Text, state: State) -> Bool {
  state.products.row(product) is some(row) and state.items.row(row.item)?.category == category
}

const max_listed_items = 20

// The usable units that the whole group needs of an item, and the hospitals that have a figure.
data ItemDemand { item: Text, units: Size, entered_by: Set<Size> }

spec fn ItemDemand.is_right(self, state: State, bought: Purchases) -> Bool {
  (@units > 0) == is_needed(@item, state, bought) and every at in 0..bought.hospital_count {
    @entered_by.has(at) == has_figure(at, @item, state, bought)
  }
}

// `bought` is what the hospitals buy before any switch, and `affected` has the ids of the contracts
// that count as affected.
pub fn of(state: State, hospitals: [Text], bought: Purchases, affected: [Text]) -> MissingDemand {
  proved require bought.hospital_count == hospitals.size
  proved require every at, id in hospitals { not hospitals[..at].has(id) }

  claim result.warns_of_all(state, hospitals, bought, affected)
  claim result.warns_of_no_other(state, hospitals, bought, affected)

  // No item that we gave a figure for is listed under my hospital.
  claim every at, id in hospitals {
    every item in result.by_hospital.get(id)?.items else [] {
      not has_figure(at, item, state, bought)
    }
  }

  claim lists_empty_categories(result.categories, state)

  (needed, unneeded) = related_demand(state, bought, affected)
  var missing = MissingDemand {
    hospitals: [],
    items: unneeded,
    by_hospital: Map(),
    categories: empty_categories(state),
  }

  buying = buying_hospitals(state, bought)

  for at, id in hospitals {
    invariant every key: Text {
      if missing.warns_of(key) { hospitals[..at].has(key) }
    }

    invariant every done, key in hospitals[..at] {
      missing.warns_of(key) == is_incomplete(done, state, bought, affected)
    }

    prove lacks_a_figure(at, state, bought, affected)
      == any entered in needed { not entered.entered_by.has(at) }
    if not buying.has(at) {
      missing.hospitals.push(id)
      continue
    }

    items = missing_at(at, needed)
    if items.count > 0 { missing.by_hospital[id] = items }
  }

  missing
}

// No switch can move a share of an empty category, so this looks past the affected contracts.
fn empty_categories(state: State) -> List<Text> {
  claim lists_empty_categories(result, state)

  state.categories.all().keys().filter(id => state.is_measured(id) and not state.has_item_in(id))
}

// The related items that some hospital needs, largest demand first, and the ids of the others.
fn related_demand(
  state: State,
  bought: Purchases,
  affected: [Text],
) -> (List<ItemDemand>, List<Text>) {
  claim every entered in result.0 {
    entered.is_right(state, bought)
      and entered.units > 0
      and is_related(entered.item, state, affected)
  }

  claim every item: Text {
    if is_related(item, state, affected) and is_needed(item, state, bought) {
      any entered in result.0 { entered.item == item }
    }
  }

  claim every item: Text {
    result.1.has(item) == is_unneeded(item, state, bought, affected)
  }

  var needed = List<ItemDemand>(), unneeded = List<Text>()
  related = related_items(state, affected)
  for at, item in related {
    invariant every entered in needed {
      entered.is_right(state, bought) and entered.units > 0 and related.has(entered.item)
    }

    invariant every id in related[..at] {
      if is_needed(id, state, bought) {
        any entered in needed { entered.item == id }
      } else {
        unneeded.has(id)
      }
    }

    entered = demand_for(item, state, bought)
    if entered.units > 0 { needed.push(entered) } else { unneeded.push(item) }
  }

  needed.sort_by(entered => (-entered.units, entered.item[..]))
  (needed, unneeded)
}

fn demand_for(item: Str, state: State, bought: Purchases) -> ItemDemand {
  claim result.item == item and result.is_right(state, bought)

  var entered = ItemDemand { item, units: 0, entered_by: Set() }
  products = state.products.all_with_key(it => it.item, item).keys()
  prove every product: Text {
    products.has(product) == (state.products.row(product)?.item == item)
  }

  for done, product in products {
    invariant every at, needs in bought.needs {
      entered.entered_by.has(at) == any id in products[..done] { needs.has(id) }
    }

    invariant every needs in bought.needs {
      every id in products[..done] { (needs.get(id) else 0) <= entered.units }
    }

    invariant if entered.units > 0 { is_needed(item, state, bought) }

    entered.add(product, bought)
  }

  entered
}

fn ItemDemand.add(edit self, product: Str, bought: Purchases) {
  claim @units >= old @units
  claim if @units > old @units {
    any needs in bought.needs { (needs.get(product) else 0) > 0 }
  }

  claim every at, needs in bought.needs {
    @entered_by.has(at) == ((old @entered_by).has(at) or needs.has(product))
      and @units >= (needs.get(product) else 0)
  }

  for order in bought.orders_of(product) {
    @units += order.needed_units
    @entered_by.add(order.hospital)
  }
}

fn missing_at(hospital: Size, needed: [ItemDemand]) -> MissingItems {
  claim result.count == needed.count(entered => not entered.entered_by.has(hospital))
  claim every item in result.items {
    any entered in needed {
      entered.item == item and not entered.entered_by.has(hospital)
    }
  }

  var missing = MissingItems { count: 0, items: [] }
  for entered in needed {
    if entered.entered_by.has(hospital) { continue }
    missing.count += 1
    if missing.items.size < max_listed_items { missing.items.push(entered.item) }
  }

  missing
}

fn buying_hospitals(state: State, bought: Purchases) -> Set<Size> {
  claim every at in 0..bought.hospital_count { result.has(at) == needs_anything(at, state, bought) }

  var buying = Set<Size>()
  products = state.products.all().keys()
  for done, product in products {
    invariant every at, needs in bought.needs {
      buying.has(at) == any id in products[..done] { (needs.get(id) else 0) > 0 }
    }

    add_buyers(edit buying, product, bought)
  }

  buying
}

fn add_buyers(edit buying: Set<Size>, product: Str, bought: Purchases) {
  claim every at, needs in bought.needs {
    buying.has(at) == ((old buying).has(at) or (needs.get(product) else 0) > 0)
  }

  orders = bought.orders_of(product)
  for done, order in orders {
    invariant every at: Size {
      buying.has(at)
        == ((old buying).has(at)
          or any earlier in orders[..done] { earlier.hospital == at and earlier.needed_units > 0 })
    }

    if order.needed_units > 0 { buying.add(order.hospital) }
  }
}

fn related_items(state: State, affected: [Text]) -> List<Text> {
  claim every item: Text { result.has(item) == is_related(item, state, affected) }

  categories = categories_at_stake(state, affected)
  state.items.all().to_list().filter(row => categories.has(row.1.category)).map(row => row.0)
}

fn categories_at_stake(state: State, affected: [Text]) -> Set<Text> {
  claim every category: Text {
    result.has(category) == is_at_stake(category, state, affected)
  }

  var categories = Set<Text>(), products = Set<Text>()
  for at, id in affected {
    invariant every key: Text {
      products.has(key) == any done in affected[..at] {
        state.contracts.row(done) is some(row) and mentions.has_product(row, key)
      }
    }

    invariant every key: Text {
      categories.has(key) == any done in affected[..at] {
        state.contracts.row(done) is some(row) and mentions.has_category(row, key)
      }
    }

    terms = state.contracts.get(id) else panic("the id came from this table")
    mentioned = mentions.of(terms)
    add_each(edit products, mentioned.products)
    add_each(edit categories, mentioned.categories)
  }

  spec measured = categories
  for id in products {
    invariant every key: Text {
      categories.has(key)
        == (measured.has(key) or any done: Text {
          products.has(done) and not _rest.has(done) and is_in(key, done, state)
        })
    }

    product = state.products.get(id) else panic("a product that's in use is kept")
    item = state.items.get(product.item) else panic("an item that's in use is kept")
    categories.add(item.category)
  }

  categories
}

fn add_each(edit ids: Set<Text>, added: [Str]) {
  claim every id: Text { ids.has(id) == ((old ids).has(id) or added.has(id)) }

  for id in added { ids.add(id) }
}
